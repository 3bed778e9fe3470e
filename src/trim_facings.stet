// Keeps a trimmed staple to the facings that its minimum or a deal needs. Earnings alone wouldn't,
// since more facings can sometimes come closer to the minimum.
import random { Rng }
import ./draft { Draft, Place }
import ./needs { Needs, missing_from }
import ./rework
import ./spare

// Where a trimmed staple has a facing that its minimum could do without.
fn find(draft: Draft) -> List<Place> {
  var places = List<Place>()
  for product in draft.trimmed_staples {
    for shelf, slots in draft.slots {
      if slots[product].facings > 0
          and missing_from(draft.full_stock_after(shelf, product, -1), draft.shop, product) == 0 {
        places.push(Place { shelf, product })
      }
    }
  }

  places
}

// Removes such facings, in any order, until a deal needs each that's left. Returns whether it
// removed any.
pub fn remove_needless(edit draft: Draft, needs: Needs, edit rng: Rng) -> Bool {
  claim draft.shop == old draft.shop
  claim if needs.are_provided(old draft) { needs.are_provided(draft) }

  var has_removed = false
  while remove_one(edit draft, needs, edit rng) { has_removed = true }
  has_removed
}

fn remove_one(edit draft: Draft, needs: Needs, edit rng: Rng) -> Bool {
  claim draft.shop == old draft.shop
  claim if needs.are_provided(old draft) { needs.are_provided(draft) }

  var places = find(draft)
  rng.shuffle(edit places)
  for place in places {
    if needs.try_remove(edit draft, place.shelf, place.product) { return true }
  }

  false
}

// Spare facings of other goods may meet a deal in a trimmed staple's place. So while one has
// facings for a deal, the spare width is shared out at once, to see which are still needed.
pub fn give_way_to_spare(edit draft: Draft, needs: Needs, edit rng: Rng) {
  claim draft.shop == old draft.shop
  claim if needs.are_provided(old draft) { needs.are_provided(draft) }

  while not find(draft).is_empty() {
    draft = spare.share_out(draft, needs)
    if not remove_needless(edit draft, needs, edit rng) { return }
    rework.fill_all(edit draft, needs, edit rng)
  }
}
