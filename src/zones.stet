// Matches shelves with the groups of staples that placing rules keep together or apart. Where each
// group needs a shelf of a certain size, freeing one can take a long chain of moves, which a search
// by random steps seldom finds. This only steers the search.
import graph
import ./draft { Draft }
import ./needs { Needs, Staple, missing_from }
import ./positions

// Gives each group a shelf of its own, and puts there what fits of its minimums. The shelves
// are chosen to leave out the least width, so if every group can have one that holds it, it does.
pub fn house_staples(take empty: Draft, needs: Needs) -> Draft {
  claim result.shop == old empty.shop

  var draft = empty
  shelf_count = draft.slots.size

  // A staple that can stand on just one shelf may be in no group, but no group can have its space.
  for staple in needs.staples {
    shelves = positions.matching(draft.slots, slots => slots[staple.product].capacity > 0)
    if draft.group_of(staple.product) is none and shelves is [only] {
      stock_up(edit draft, only, staple)
    }
  }

  groups = needs.staples
    .filter(staple => draft.group_of(staple.product) is not none)
    .group_by(staple => draft.group_of(staple.product))
    .values()
  costs =
    groups.flat_map(group => List.filled_by(shelf_count, shelf => left_out_mm(draft, shelf, group)))

  for at, chosen in graph.min_cost_assignment(groups.size, shelf_count, costs) {
    shelf = Int(chosen else continue)
    for staple in groups[at] { stock_up(edit draft, shelf, staple) }
  }

  draft.keep_changes()
  draft
}

fn stock_up(edit draft: Draft, shelf: Int, staple: Staple) {
  while staple.missing_packs(draft) > 0 and draft.has_room(shelf, staple.product) {
    draft.adjust(shelf, staple.product, 1)
  }
}

// The width of a pack of each staple whose minimum this shelf has no room for.
fn left_out_mm(draft: Draft, shelf: Int, staples: [Staple]) -> u32 {
  var free_mm = draft.free_mm[shelf], left_mm = 0
  for staple in staples {
    width_mm = draft.shop.products[staple.product].width_mm
    if facings_needed(draft, shelf, staple.product, free_mm / width_mm) is some(facings) {
      free_mm -= facings * width_mm
    } else {
      left_mm += width_mm
    }
  }

  u32(left_mm)
}

// The facings that give a staple its minimum on this shelf alone, unless that's over `most`.
fn facings_needed(draft: Draft, shelf: Int, product: Int, most: Int) -> Int? {
  for facings in 1..=most {
    if missing_from(draft.full_stock_after(shelf, product, facings), draft.shop, product) == 0 {
      return facings
    }
  }

  none
}
