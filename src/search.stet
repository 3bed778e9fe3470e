// Looks for good layouts. Packing shelves is too hard a problem to try every layout, so this
// repeats a random step a fixed number of times, and keeps the steps that help.
import random { Rng }
import ./draft { Draft }
import ./needs { Needs }
import ./rework

const packing_steps_per_shelf = 10_000

// Starts from empty shelves, and places only what's needed. The result is the closest that it came,
// which may still fall short.
pub fn pack(empty: Draft, needs: Needs, edit rng: Rng) -> Draft {
  var draft = empty, shortfall = needs.shortfall_mm(draft)
  var closest = empty, least_shortfall = shortfall
  for _ in 0..packing_steps_per_shelf * draft.shop.shelves.size {
    if shortfall == 0 { break }
    _ = rework.clear_some(edit draft, edit rng)
    rework.restore_staples(edit draft, needs, edit rng)

    // A tight fit may only be reached by leaving out a wider pack for a while.
    after = needs.shortfall_mm(draft)
    if after > shortfall and not rng.chance((F64(shortfall) / F64(after)).powi(8)) {
      draft.undo_changes()
      continue
    }

    draft.keep_changes()
    shortfall = after
    if shortfall < least_shortfall {
      closest = draft
      least_shortfall = shortfall
    }
  }

  closest
}

// Gives the free width to the facings that earn most.
pub fn improve(edit draft: Draft, edit rng: Rng) {
  rework.fill(edit draft, List.filled_by(draft.shop.shelves.size, shelf => shelf), 0.0, edit rng)
  draft.keep_changes()
}
