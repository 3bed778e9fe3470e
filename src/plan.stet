// A layout that keeps the rules, with what it earns.
import ./conditions { all_hold }
import ./layout { Breach, Layout, all_fit, protects_staples }
import ./misplaced { keeps_placing }
import ./sales { Money }
import ./shop { Mistake, Shop }

pub type Plan {
  pub readonly layout: Layout,
  pub readonly earnings: List<Money>,    // The margin that each of the shop's products earns.
  pub readonly is_accepted: List<Bool>,  // For each of the shop's deals.
  pub readonly sales: Money,
  pub readonly payments: Money,
}

pub spec fn Plan.meets(self, deal: Int) -> Bool { @is_accepted.get(deal) == true }

pub spec fn Plan.is_sound(self, shop: Shop) -> Bool {
  all_fit(shop, @layout)
    and keeps_placing(shop, @layout)
    and protects_staples(shop, @layout)
    and @is_accepted.size == shop.deals.size
    and (every at, offer in shop.deals { @is_accepted[at] == all_hold(shop, @layout, offer) })
    and @payments.units == shop.deals.sum(offer => if all_hold(shop, @layout, offer) {
      offer.period_payment().units
    } else {
      0
    })
}

// The sales are those of the packs that the layout puts out, and of no others.
pub spec fn Plan.counts_its_stock(self, shop: Shop) -> Bool {
  @earnings.size == shop.products.size
    and @sales == @earnings.sum()
    and every at, product in shop.products {
      @earnings[at] == sales.earnings(product, @layout.stock(shop, at), shop.eye_level_lift_percent)
    }
}

// The layout meets every signed deal, unless it's the one that's `released`.
pub spec fn keeps_contracts(shop: Shop, layout: Layout, released: Int?) -> Bool {
  every at, offer in shop.deals {
    not offer.signed or at == released or all_hold(shop, layout, offer)
  }
}

// Values a layout, whether it's the planner's or the owner's. Fails if it breaks a rule, or if the
// shop's names have a mistake.
pub fn Plan.of(shop: Shop, layout: Layout) -> Plan fails Breach | Mistake {
  claim succeeds
    == (shop.check_names() succeeds
      and all_fit(shop, layout)
      and keeps_placing(shop, layout)
      and protects_staples(shop, layout))
  claim (fails :misplaced(_))
    == (shop.check_names() succeeds and all_fit(shop, layout) and not keeps_placing(shop, layout))
  claim if fails :misplaced(found) { found.is_true_of(shop, layout.rows) }
  claim if succeeds { result.layout == layout and result.is_sound(shop) }
  claim if succeeds { result.counts_its_stock(shop) }
  claim if succeeds { shop.has_clear_names() }

  shop.check_names()
  layout.check_rules(shop)
  earnings = List.filled_by(
    shop.products.size,
    at => sales.earnings(shop.products[at], layout.stock(shop, at), shop.eye_level_lift_percent),
  )
  is_accepted = shop.deals.map(offer => conditions.are_met(shop, layout, offer))
  var payments: Money = 0
  for at, offer in shop.deals {
    if is_accepted[at] { payments += offer.period_payment() }
  }

  Plan { layout, earnings, is_accepted, sales: earnings.sum(), payments }
}

pub fn Plan.total(self) -> Money { @sales + @payments }

// The signed deals that this plan doesn't meet.
pub fn Plan.dropped_deals(self, shop: Shop) -> List<Int> {
  proved require @is_accepted.size == shop.deals.size
  claim every deal: Int {
    result.has(deal) == (shop.deals.get(deal)?.signed == true and not @meets(deal))
  }

  shop.signed_deals().filter(deal => not @is_accepted[deal])
}

pub fn Plan.honors_signed(self, shop: Shop, released: Int? = none) -> Bool {
  proved require @is_sound(shop)
  claim result == keeps_contracts(shop, @layout, released)

  @dropped_deals(shop).all(deal => deal == released)
}

// For each of the shop's deals, whether it's accepted or is this one.
pub fn Plan.accepted_with(self, deal: Int) -> List<Bool> {
  claim result.size == @is_accepted.size
  claim every at, is_included in result { is_included == (at == deal or @meets(at)) }

  List.filled_by(@is_accepted.size, at => at == deal or @is_accepted[at])
}
