// Shares out the width that's left when no further facing would sell more. The products that earn
// get it in proportion to their earnings, as nearly as whole packs allow.
import ./draft { Draft }
import ./needs { Needs }

// `priority` is the earnings per millimeter that the product would have with one more facing.
type Claimant { product: Int, priority: F64 }

// It never lowers the earnings, or spoils a deal that the draft meets.
pub fn share_out(take start: Draft, needs: Needs) -> Draft {
  var draft = start
  met_deals = needs.met_deals(draft)

  // Widening a run is tidier than starting one on another shelf, so that's tried first.
  for may_start_run in [false, true] {
    var queue = Heap<Claimant>()
    for product, holding in draft.holdings {
      if holding.earnings > 0 { queue.push(claimant(draft, product), comes_first) }
    }

    // A product that a rival's share holds back gets another turn after each facing that's added.
    var held_back = List<Claimant>()
    while queue.pop(comes_first) is some(next) {
      shelf = pick_shelf(draft, next.product, may_start_run) else continue
      if not needs.try_add(edit draft, shelf, next.product, met_deals) {
        held_back.push(next)
        continue
      }

      queue.push(claimant(draft, next.product), comes_first)
      while held_back.pop() is some(waiting) { queue.push(waiting, comes_first) }
    }
  }

  draft.keep_changes()
  draft
}

fn claimant(draft: Draft, product: Int) -> Claimant {
  width_mm = draft.width_mm(product) + draft.shop.products[product].width_mm
  Claimant { product, priority: F64(draft.holdings[product].earnings) / F64(width_mm) }
}

fn comes_first(a: Claimant, b: Claimant) -> Bool {
  (a.priority, b.product) > (b.priority, a.product)
}

fn pick_shelf(draft: Draft, product: Int, may_start_run: Bool) -> Int? {
  var unused: Int? = none
  for shelf, slots in draft.slots {
    if not draft.has_room(shelf, product) { continue }
    if slots[product].facings > 0 { return shelf }
    if may_start_run and unused is none { unused = shelf }
  }

  unused
}
