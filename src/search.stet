// Looks for good layouts. Packing shelves is too hard a problem to try every layout, so this
// repeats a random step a fixed number of times, and keeps the steps that help.
import random { Rng }
import ./draft { Draft }
import ./needs { Needs }
import ./restore
import ./rework
import ./sales { Money }
import ./shop { Shop }
import ./trim { Trimmer }
import ./trim_facings
import ./zones

// The seed is fixed, so that the same shop always gets the same plan.
pub const seed = 1

const packing_steps_per_shelf = 10_000

// There's no use in a long search for the staples if a way to place them is known.
const brief_steps_per_shelf = 500

// Deals that fit are nearly always met by then, or lack no more than one facing. So only such a
// near miss gets the rest of the steps, or each clash would take longer than the whole plan.
const patience_per_shelf = 2_000

// Placing rules make more deals clash, and each clash gets searches of its own. So that a shop
// takes at most about twice as long with them, it gets this much of the steps that improve a
// layout.
const ruled_effort_percent = 70

// How hard to search. At first a step may lose `tolerance_percent` of what the average run earns,
// since a better layout is often two or three steps away. That falls to nothing by the last step.
// A gentle search tolerates little, so it mostly leaves alone what it can't improve.
pub table Effort | steps_per_shelf: Int | tolerance_percent: Int {
  thorough       | 10_000               | 15
  gentle         | 3_000                | 3
}

fn Effort.first_tolerance(self, earnings: Money, run_count: Int) -> Money {
  earnings.abs().mul_div(@tolerance_percent, max(1, run_count) * 100, :down)
    else panic("a fraction of an amount is in range")
}

// A shop with few shelves is searched as long as one with six, since its steps cost so little.
fn step_count(shop: Shop, per_shelf: Int) -> Int {
  if shop.shelves.is_empty() or shop.products.is_empty() { return 0 }
  per_shelf * max(shop.shelves.size, 6)
}

// Placing rules often leave a deal just one facing short for good, so with them that's no sign of
// hope.
fn is_near_miss(draft: Draft, needs: Needs, shortfall_mm: Int) -> Bool {
  not draft.has_rules
    and draft.shop.products.any(product => product.width_mm >= shortfall_mm)
    and not needs.has_overlapping_shares()
}

// Places only what's needed. The result is the closest that it came, which may still fall short.
pub fn pack(
  take start: Draft,
  needs: Needs,
  edit rng: Rng,
  steps_per_shelf: Int = packing_steps_per_shelf,
  is_careful: Bool = false,
) -> Draft {
  claim result.shop == old start.shop

  var draft = start, shortfall = needs.shortfall_mm(draft)
  var closest = draft, least_shortfall = shortfall
  required = needs.required_deals()
  patience = step_count(draft.shop, patience_per_shelf)

  // The higher this is, the less often a step that leaves more missing is kept. Placing rules make
  // more dead ends, which it takes such steps to leave. But on many shelves, they can undo a layout
  // faster than the other steps mend it.
  caution = if is_careful { 20 } else if draft.has_rules { 5 } else { 8 }
  for step in 0..step_count(draft.shop, steps_per_shelf) {
    if shortfall == 0 { break }
    if step == patience
        and not required.is_empty()
        and not is_near_miss(draft, needs, least_shortfall) {
      break
    }

    if draft.has_rules and rng.chance(0.5) { rework.force_staple_in(edit draft, needs, edit rng) }
    _ = rework.open_up(edit draft, edit rng)
    restore.all(edit draft, needs, required, edit rng)

    // Meeting one of a deal's shares can undo another, and both may only hold after a few turns.
    while not required.is_empty() and needs.shortfall_mm(draft) > 0 and rng.chance(0.1) {
      restore.all(edit draft, needs, required, edit rng)
    }

    // A tight fit may only be reached by leaving out a wider pack for a while.
    after = needs.shortfall_mm(draft)
    if after > shortfall and not rng.chance((F64(shortfall) / F64(after)).powi(caution)) {
      draft.undo_changes()
      continue
    }

    draft.keep_changes()
    shortfall = after
    if shortfall < least_shortfall {
      closest = draft
      least_shortfall = shortfall
    }
  }

  closest
}

// Places the staples on empty shelves. A miss leaves the owner with no plan, so with placing rules
// there's a second try, which starts with each group of staples on a shelf that suits it.
pub fn pack_staples(empty: Draft, needs: Needs, edit rng: Rng) -> Draft {
  claim result.shop == empty.shop

  if not empty.has_rules { return pack(empty, needs, edit rng) }

  housed = zones.house_staples(empty, needs)
  is_solved = needs.shortfall_mm(housed) == 0
  first = pack(
    empty,
    needs,
    edit rng,
    if is_solved { brief_steps_per_shelf } else { packing_steps_per_shelf },
  )
  if needs.shortfall_mm(first) == 0 { return first }
  second = pack(housed, needs, edit rng, is_careful: true)
  if needs.shortfall_mm(second) < needs.shortfall_mm(first) { second } else { first }
}

// What the search compares drafts by. Of two that earn the same, it prefers the tidier one, which
// has fewer runs, and then the one with more width to spare.
type Score {
  met_deals: List<Int>,
  shortfall_mm: Int,
  earnings: Money,
  run_count: Int,
  free_mm: Int,
}

fn Score.of(draft: Draft, needs: Needs, edit trimmer: Trimmer) -> Score {
  proved require trimmer.shop == draft.shop

  met_deals = needs.met_deals(draft)
  Score {
    met_deals,
    shortfall_mm: needs.shortfall_mm(draft),
    earnings: trimmer.earnings(draft) + draft.payments(met_deals),
    run_count: draft.run_count,
    free_mm: draft.free_mm.sum(),
  }
}

fn Score.rank(self, handicap: Money = 0) -> (Int, Money, Int, Int) {
  (-@shortfall_mm, @earnings - handicap, -@run_count, @free_mm)
}

// Returns a draft that's at least as good as `start`, or nearer to having what's needed.
pub fn improve(take start: Draft, needs: Needs, effort: Effort, edit rng: Rng) -> Draft {
  claim result.shop == old start.shop
  claim if needs.are_provided(old start) { needs.are_provided(result) }

  var draft = start
  rework.fill_all(edit draft, needs, edit rng)
  _ = trim_facings.remove_needless(edit draft, needs, edit rng)
  draft.keep_changes()

  var trimmer = Trimmer(draft.shop)
  var score = Score.of(draft, needs, edit trimmer), best = draft, best_score = score
  percent = if draft.has_rules { ruled_effort_percent } else { 100 }
  steps = step_count(draft.shop, effort.steps_per_shelf * percent / 100)
  first_tolerance = effort.first_tolerance(trimmer.earnings(draft), draft.run_count)
  for step in 0..steps {
    invariant if needs.are_provided(old start) {
      needs.are_provided(best) and best_score.shortfall_mm == 0
    }

    rework.step(edit draft, needs, score.met_deals, score.shortfall_mm, edit rng)
    after = Score.of(draft, needs, edit trimmer)
    tolerance = first_tolerance.mul_div(rng.below(steps - step), steps, :down)
      else panic("a fraction of an amount is in range")
    if after.rank() < score.rank(handicap: tolerance) {
      draft.undo_changes()
      continue
    }

    draft.keep_changes()
    score = after
    if score.rank() > best_score.rank() {
      best = draft
      best_score = score
    }
  }

  rework.fill_all(edit best, needs, edit rng)
  trim_facings.give_way_to_spare(edit best, needs, edit rng)
  best.keep_changes()
  best
}
