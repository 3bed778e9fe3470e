// What a draft has to provide before earnings matter, and how far it is from that. This only steers
// the search. Whether a layout keeps the rules is decided by the layout module.
import ./draft { Draft }

pub data Staple { product: Int, minimum: Int, best_capacity: Int }

pub type Needs { pub readonly staples: List<Staple> }

// A staple that's too large for every shelf.
pub data StapleFitsNowhere { name: Text }

pub StapleFitsNowhere is Shown {
  fn text(self) -> Text { "the staple \"{@name}\" doesn't fit on any shelf" }
}

pub fn Needs.of(draft: Draft) -> Needs {
  var staples = List<Staple>()
  for at, product in draft.shop.products {
    if not product.staple { continue }
    best_capacity = draft.slots.map(slots => slots[at].capacity).filter(packs => packs > 0).max()
      else fail StapleFitsNowhere { name: product.name }
    staples.push(Staple { product: at, minimum: product.minimum(), best_capacity })
  }

  Needs { staples }
}

pub fn Staple.missing_packs(self, draft: Draft) -> Int {
  max(0, @minimum - draft.holdings[@product].stock.packs())
}

// About how much more width the staples need. It's 0 only if they all have their minimum.
pub fn Needs.shortfall_mm(self, draft: Draft) -> Int {
  @staples.sum(staple => {
    width_mm = draft.shop.products[staple.product].width_mm
    (staple.missing_packs(draft) * width_mm).ceil_div(staple.best_capacity)
  })
}
