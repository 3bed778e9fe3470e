// Shares out the width that's left when no further facing would sell more. The products that earn
// get it in proportion to their earnings, as nearly as whole packs allow.
part proofs/spare

import ./conditions { all_hold, holds }
import ./demand { agrees_with_layout }
import ./draft { Draft }
import ./layout { Layout }
import ./needs { Needs }
import ./rows { is_laid_out_as }
import ./sales

// `priority` is the earnings per millimeter that the product would have with one more facing.
type Claimant { product: Int, priority: F64 }

// The draft's layout, with its spare width shared out.
pub fn finish(draft: Draft, needs: Needs) -> Layout {
  proved require needs.is_for(draft.shop) and draft.shop.has_distinct_products()
  spec shop = draft.shop

  // No product earns less than in the draft's own layout, and no deal that it met is spoiled.
  claim if rows.trimmed(draft) returns before {
    every at, product in shop.products {
      if before.stock(shop, at) returns had and result.stock(shop, at) returns has {
        sales.earnings(product, has, shop.eye_level_lift_percent)
          >= sales.earnings(product, had, shop.eye_level_lift_percent)
      }
    }
  }

  claim if rows.trimmed(draft) returns before {
    every offer in shop.deals {
      if all_hold(shop, before, offer) { all_hold(shop, result, offer) }
    }
  }

  claim every deal, offer in shop.deals {
    not needs.meets(draft, deal) or all_hold(shop, result, offer)
  }

  shared = share_out(draft, needs)
  layout = rows.trimmed(shared)
  proof layouts_compare(needs, draft, shared, layout)
  prove every deal, offer in shop.deals {
    not needs.meets(shared, deal) or all_hold(shop, layout, offer)
  } by {
    deals_agree(needs, shared, layout, deal)
  }

  layout
}

// No facing is taken away, no product earns less, and one that earns nothing gets no more width.
spec fn only_adds(before: Draft, after: Draft) -> Bool {
  after.shop == before.shop
    and (every product, holding in before.holdings {
      after.holdings[product].full_earnings >= holding.full_earnings
        and after.holdings[product].full_stock.at_eye_level >= holding.full_stock.at_eye_level
        and after.holdings[product].full_stock.elsewhere >= holding.full_stock.elsewhere
        and (holding.full_earnings > 0 or after.holdings[product] == holding)
    })
    and every shelf, slots in before.slots {
      every product, slot in slots {
        after.slots[shelf][product].facings == slot.facings
          or (after.slots[shelf][product].facings > slot.facings
            and before.holdings[product].full_earnings > 0)
      }
    }
}

spec fn keeps_deals(needs: Needs, before: Draft, after: Draft) -> Bool {
  every deal, stance in needs.stances {
    if stance is not :ignored and needs.meets(before, deal) { needs.meets(after, deal) }
  }
}

pub fn share_out(take start: Draft, needs: Needs) -> Draft {
  claim only_adds(old start, result)
  claim keeps_deals(needs, old start, result)
  claim if needs.are_provided(old start) { needs.are_provided(result) }

  spec before = start
  var draft = start
  met_deals = needs.met_deals(draft)

  var queue = Heap<Claimant>()
  for product, holding in draft.holdings {
    if holding.full_earnings > 0 { queue.push(claimant(draft, product), comes_first) }
  }

  // A product that a rival's share holds back gets another turn after each facing that's added.
  var held_back = List<Claimant>()
  while queue.pop(comes_first) is some(next) {
    invariant only_adds(before, draft) and keeps_deals(needs, before, draft)
    invariant every each in queue.items() { earns(before, each) }
    invariant every each in held_back { earns(before, each) }

    shelf = pick_shelf(draft, next.product) else continue
    spec earlier = draft
    is_added = needs.try_add(edit draft, shelf, next.product, met_deals)
    proof adding_keeps_earnings(
      before,
      earlier,
      draft,
      shelf,
      next.product,
      if is_added { 1 } else { 0 },
    )
    if not is_added {
      held_back.push(next)
      continue
    }

    queue.push(claimant(draft, next.product), comes_first)
    while held_back.pop() is some(waiting) { queue.push(waiting, comes_first) }
  }

  draft.keep_changes()
  draft
}

fn claimant(draft: Draft, product: Int) -> Claimant {
  width_mm = draft.width_mm(product) + draft.shop.products[product].width_mm
  Claimant { product, priority: F64(draft.holdings[product].full_earnings) / F64(width_mm) }
}

fn comes_first(a: Claimant, b: Claimant) -> Bool {
  (a.priority, b.product) > (b.priority, a.product)
}

// Widening a run is tidier than starting one, and a new run can grow most on the emptiest shelf.
// This only decides where a facing goes, so that a product's share doesn't depend on its shelf.
fn pick_shelf(draft: Draft, product: Int) -> Int? {
  var emptiest: Int? = none, most_free_mm = 0
  for shelf, slots in draft.slots {
    if not draft.has_room(shelf, product) { continue }
    if slots[product].facings > 0 { return shelf }
    if draft.free_mm[shelf] > most_free_mm {
      emptiest = shelf
      most_free_mm = draft.free_mm[shelf]
    }
  }

  emptiest
}
