// Looks for good layouts. Packing shelves is too hard a problem to try every layout, so this
// repeats a random step a fixed number of times, and keeps the steps that help.
import random { Rng }
import ./draft { Draft }
import ./needs { Needs }
import ./restore
import ./rework
import ./sales { Money }
import ./shop { Shop }
import ./trim { Trimmer }
import ./trim_facings
import ./tuning { Effort, Packing }
import ./zones

// A shop with few shelves is searched as long as one with six, since its steps cost so little.
fn step_count(shop: Shop, per_shelf: Int) -> Int {
  if shop.shelves.is_empty() or shop.products.is_empty() { return 0 }
  per_shelf * max(shop.shelves.size, 6)
}

// Whether deals that are still short lack just one facing, and might yet get it.
fn is_worth_pursuing(draft: Draft, needs: Needs, shortfall_mm: Int) -> Bool {
  tuning.tactics(draft).pursues_near_misses
    and draft.shop.products.any(product => product.width_mm >= shortfall_mm)
    and not needs.has_overlapping_shares()
}

// Places only what's needed. The result is the closest that it came, which may still fall short.
pub fn pack(take start: Draft, needs: Needs, edit rng: Rng, packing: Packing = :usual) -> Draft {
  claim result.shop == old start.shop

  var draft = start, shortfall = needs.shortfall_mm(draft)
  var closest = draft, least_shortfall = shortfall
  required = needs.required_deals()
  tactics = tuning.tactics(draft)
  patience = step_count(draft.shop, tuning.patience_per_shelf)
  caution = packing.caution(tactics)
  for step in 0..step_count(draft.shop, packing.steps_per_shelf) {
    if shortfall == 0 { break }
    if step == patience
        and not required.is_empty()
        and not is_worth_pursuing(draft, needs, least_shortfall) {
      break
    }

    if tactics.forces_staples_in and rng.chance(0.5) {
      rework.force_staple_in(edit draft, needs, edit rng)
    }

    _ = rework.open_up(edit draft, edit rng)
    restore.all(edit draft, needs, required, edit rng)

    // Meeting one of a deal's shares can undo another, and both may only hold after a few turns.
    while not required.is_empty() and needs.shortfall_mm(draft) > 0 and rng.chance(0.1) {
      restore.all(edit draft, needs, required, edit rng)
    }

    // A tight fit may only be reached by leaving out a wider pack for a while.
    after = needs.shortfall_mm(draft)
    if after > shortfall and not rng.chance((F64(shortfall) / F64(after)).powi(caution)) {
      draft.undo_changes()
      continue
    }

    draft.keep_changes()
    shortfall = after
    if shortfall < least_shortfall {
      closest = draft
      least_shortfall = shortfall
    }
  }

  closest
}

// Places the staples on empty shelves. A miss leaves the owner with no plan, so with placing rules
// there's a second try, which starts with each group of staples on a shelf that suits it.
pub fn pack_staples(empty: Draft, needs: Needs, edit rng: Rng) -> Draft {
  claim result.shop == empty.shop

  if not tuning.tactics(empty).houses_staples { return pack(empty, needs, edit rng) }

  housed = zones.house_staples(empty, needs)
  is_solved = needs.shortfall_mm(housed) == 0
  first = pack(empty, needs, edit rng, if is_solved { :already_housed } else { :usual })
  if needs.shortfall_mm(first) == 0 { return first }
  second = pack(housed, needs, edit rng, :from_housed)
  if needs.shortfall_mm(second) < needs.shortfall_mm(first) { second } else { first }
}

// What the search compares drafts by. Of two that earn the same, it prefers the tidier one, which
// has fewer runs, and then the one with more width to spare.
type Score {
  met_deals: List<Int>,
  shortfall_mm: Int,
  earnings: Money,
  run_count: Int,
  free_mm: Int,
}

fn Score.of(draft: Draft, needs: Needs, edit trimmer: Trimmer) -> Score {
  proved require trimmer.shop == draft.shop

  met_deals = needs.met_deals(draft)
  Score {
    met_deals,
    shortfall_mm: needs.shortfall_mm(draft),
    earnings: trimmer.earnings(draft) + draft.payments(met_deals),
    run_count: draft.run_count,
    free_mm: draft.free_mm.sum(),
  }
}

fn Score.rank(self, handicap: Money = 0) -> (Int, Money, Int, Int) {
  (-@shortfall_mm, @earnings - handicap, -@run_count, @free_mm)
}

// Returns a draft that's at least as good as `start`, or nearer to having what's needed.
pub fn improve(take start: Draft, needs: Needs, effort: Effort, edit rng: Rng) -> Draft {
  claim result.shop == old start.shop
  claim if needs.are_provided(old start) { needs.are_provided(result) }

  var draft = start
  rework.fill_all(edit draft, needs, edit rng)
  _ = trim_facings.remove_needless(edit draft, needs, edit rng)
  draft.keep_changes()

  var trimmer = Trimmer(draft.shop)
  var score = Score.of(draft, needs, edit trimmer), best = draft, best_score = score
  percent = tuning.tactics(draft).effort_percent
  steps = step_count(draft.shop, effort.steps_per_shelf * percent / 100)
  first_tolerance = effort.first_tolerance(trimmer.earnings(draft), draft.run_count)
  for step in 0..steps {
    invariant if needs.are_provided(old start) {
      needs.are_provided(best) and best_score.shortfall_mm == 0
    }

    rework.step(edit draft, needs, score.met_deals, score.shortfall_mm, edit rng)
    after = Score.of(draft, needs, edit trimmer)
    tolerance = first_tolerance.mul_div(rng.below(steps - step), steps, :down)
      else panic("a fraction of an amount is in range")
    if after.rank() < score.rank(handicap: tolerance) {
      draft.undo_changes()
      continue
    }

    draft.keep_changes()
    score = after
    if score.rank() > best_score.rank() {
      best = draft
      best_score = score
    }
  }

  rework.fill_all(edit best, needs, edit rng)
  trim_facings.give_way_to_spare(edit best, needs, edit rng)
  best.keep_changes()
  best
}
