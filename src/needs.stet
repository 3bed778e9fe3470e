// What a draft has to provide before earnings matter, and how far it is from that. This only steers
// the search. Whether a layout keeps the rules is decided by the layout module.
import ./demand { Demand, stays_met }
import ./draft { Draft }
import ./positions
import ./sales { Stock }
import ./shop { Packs, Shop }

pub data Staple { product: Int, best_capacity: Packs }

pub data Needs {
  staples: List<Staple>,
  demands: List<List<Demand>>,  // For each of the shop's deals.
  stances: List<Stance>,        // For each of the shop's deals.
}

// How a search treats a deal: it sets the payment aside, takes the deal if it pays, or has to take
// it.
pub type Stance = ignored | optional | required

// A staple that's too large for every shelf.
pub data StapleFitsNowhere { name: Text }

pub StapleFitsNowhere is Shown {
  fn text(self) -> Text { "the staple \"{@name}\" doesn't fit on any shelf" }
}

// A staple that fits on a shelf, but on none that the placing rules allow.
pub data StapleAllowedNowhere { name: Text }

pub StapleAllowedNowhere is Shown {
  fn text(self) -> Text {
    "your placing rules allow the staple \"{@name}\" on no shelf that it fits"
  }
}

// These are the demands of the shop's own deals, and the search is free to take any of them.
pub spec fn Needs.is_for(self, shop: Shop) -> Bool {
  @demands.size == shop.deals.size == @stances.size and every deal, offer in shop.deals {
    @stances[deal] is :optional
      and @demands[deal].size == offer.conditions.size
      and every at, condition in offer.conditions { @demands[deal][at].is_for(shop, condition) }
  }
}

// These are the same staples and demands as in `needs`, with just the wanted deals required.
pub spec fn Needs.asks_for(self, needs: Needs, is_wanted: [Bool]) -> Bool {
  @staples == needs.staples
    and @demands == needs.demands
    and @stances.size == is_wanted.size
    and every deal, stance in @stances { (stance is :required) == is_wanted[deal] }
}

pub spec fn Needs.meets(self, draft: Draft, deal: Int) -> Bool {
  @demands.get(deal) is some(demands) and every demand in demands { demand.is_met(draft) }
}

spec fn Staple.is_provided(self, draft: Draft) -> Bool {
  draft.holdings.get(@product) is some(holding)
    and holding.full_stock.at_eye_level + holding.full_stock.elsewhere
      >= draft.shop.products[@product].minimum(
        holding.full_stock, draft.shop.eye_level_lift_percent,
      )
}

// The draft has every staple's minimum, and meets every required deal.
pub spec fn Needs.are_provided(self, draft: Draft) -> Bool {
  (every staple in @staples { staple.is_provided(draft) })
    and every deal, stance in @stances { stance is not :required or @meets(draft, deal) }
}

pub fn Needs.of(draft: Draft) -> Needs {
  claim if succeeds { result.is_for(draft.shop) }

  var staples = List<Staple>()
  for at, product in draft.shop.products {
    if not product.staple { continue }
    if not draft.shop.has_shelf_for(product) { fail StapleFitsNowhere { name: product.name } }
    best_capacity = draft.slots.map(slots => slots[at].capacity).filter(packs => packs > 0).max()
      else fail StapleAllowedNowhere { name: product.name }
    staples.push(Staple { product: at, best_capacity })
  }

  shop = draft.shop
  demands = shop.deals.map(offer => offer.conditions.map(condition => Demand.of(shop, condition)))
  Needs { staples, demands, stances: List.filled(shop.deals.size, Stance.optional) }
}

pub fn Staple.missing_packs(self, draft: Draft) -> Int {
  claim result >= 0 and (result == 0) == @is_provided(draft)

  missing_from(draft.holdings[@product].full_stock, draft.shop, @product)
}

// Packs at eye level raise a staple's minimum, so it can take more than this many there to reach
// it.
pub fn missing_from(stock: Stock, shop: Shop, product: Int) -> Int {
  max(0, shop.products[product].minimum(stock, shop.eye_level_lift_percent) - stock.packs())
}

pub fn Needs.with_stance(self, deal: Int, stance: Stance) -> Needs {
  var changed = self
  changed.stances[deal] = stance
  changed
}

pub fn Needs.requiring(self, is_wanted: [Bool]) -> Needs {
  claim result.asks_for(self, is_wanted)

  Needs {
    ..self,
    stances: is_wanted.map(wanted => if wanted { Stance.required } else { :optional }),
  }
}

// These deals are required too.
pub fn Needs.holding(self, deals: [Int]) -> Needs {
  claim result.staples == @staples and result.demands == @demands
  claim result.stances.size == @stances.size and every deal, stance in @stances {
    result.stances[deal] == if deals.has(deal) { Stance.required } else { stance }
  }

  Needs {
    ..self,
    stances: List.filled_by(@stances.size, deal => if deals.has(deal) {
      Stance.required
    } else {
      @stances[deal]
    }),
  }
}

pub fn Needs.ignoring_deals(self) -> Needs {
  Needs { ..self, stances: List.filled(@stances.size, Stance.ignored) }
}

pub fn Needs.required_deals(self) -> List<Int> {
  claim every deal: Int { result.has(deal) == (@stances.get(deal) == :required) }

  positions.matching(@stances, stance => stance is :required)
}

// No layout meets the required deals if so, though one that shows little of the category comes
// close.
pub fn Needs.has_overlapping_shares(self) -> Bool {
  demands = @required_deals().flat_map(deal => @demands[deal])
  demands.any(demand => demands.any(other => demand.overlaps(other)))
}

// About how much more width the staples and the required deals need. It's 0 only if they have it
// all.
pub fn Needs.shortfall_mm(self, draft: Draft) -> Int {
  claim result >= 0 and (result == 0) == @are_provided(draft)

  for_staples = @staples.sum(staple => {
    width_mm = draft.shop.products[staple.product].width_mm
    (staple.missing_packs(draft) * width_mm).ceil_div(staple.best_capacity)
  })

  for_staples
    + @required_deals().sum(deal => @demands[deal].sum(demand => demand.shortfall_mm(draft)))
}

// The deals that the draft meets, apart from those that are ignored.
pub fn Needs.met_deals(self, draft: Draft) -> List<Int> {
  claim every deal, stance in @stances {
    result.has(deal) == (stance is not :ignored and @meets(draft, deal))
  }

  var met = List<Int>()
  for deal, stance in @stances {
    if stance is not :ignored and @demands[deal].all(demand => demand.shortfall_mm(draft) == 0) {
      met.push(deal)
    }
  }

  met
}

// Whether a staple's minimum, or one of these deals, may depend on this facing.
pub fn Needs.may_need(self, draft: Draft, shelf: Int, product: Int, deals: [Int]) -> Bool {
  missing_from(draft.full_stock_after(shelf, product, -1), draft.shop, product) > 0
    or deals.any(deal => @demands[deal].any(demand => demand.helpers.has(product)))
}

// Removes a facing, unless that would spoil a deal that's met, or leave more of what's needed
// missing.
pub fn Needs.try_remove(self, edit draft: Draft, shelf: Int, product: Int) -> Bool {
  claim draft.shop == old draft.shop
  claim if @are_provided(old draft) { @are_provided(draft) }

  met = @met_deals(draft)
  shortfall_mm = @shortfall_mm(draft)
  draft.adjust(shelf, product, -1)
  is_needed = @shortfall_mm(draft) > shortfall_mm
    or met.any(deal => @demands[deal].any(demand => demand.shortfall_mm(draft) > 0))
  if is_needed { draft.adjust(shelf, product, 1) }
  not is_needed
}

// Adds a facing, unless that would leave one of these deals short of its share.
pub fn Needs.try_add(self, edit draft: Draft, shelf: Int, product: Int, deals: [Int]) -> Bool {
  claim draft.differs_from(old draft, shelf, product, if result { 1 } else { 0 })
  claim every deal in deals {
    if @meets(old draft, deal) { @meets(draft, deal) }
  }

  spec before = draft
  draft.adjust(shelf, product, 1)
  spoils_share = deals.any(
    deal => @demands[deal].any(
      demand => demand.rivals.has(product) and demand.shortfall_mm(draft) > 0
    )
  )
  if spoils_share { draft.adjust(shelf, product, -1) }
  prove every demands in @demands {
    every demand in demands {
      if demand.is_met(before) and (spoils_share or not demand.rivals.has(product)) {
        demand.is_met(draft)
      }
    }
  } by {
    stays_met(demand, before, draft, shelf, product, if spoils_share { 0 } else { 1 })
  }

  not spoils_share
}
