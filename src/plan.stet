// A layout that keeps the rules, with what it earns.
import ./layout { Layout, all_fit, protects_staples }
import ./sales { Money }
import ./shop { Shop }

pub type Plan {
  pub readonly layout: Layout,
  pub readonly earnings: List<Money>,  // The margin that each of the shop's products earns.
}

pub spec fn Plan.is_sound(self, shop: Shop) -> Bool {
  all_fit(shop, @layout) and protects_staples(shop, @layout)
}

// Values a layout, whether it's the planner's or the owner's. Fails if it breaks a rule.
pub fn Plan.of(shop: Shop, layout: Layout) -> Plan {
  claim succeeds == (all_fit(shop, layout) and protects_staples(shop, layout))
  claim if succeeds { result.layout == layout and result.is_sound(shop) }

  layout.check_rules(shop)
  earnings = List.filled_by(
    shop.products.size,
    at => sales.earnings(shop.products[at], layout.stock(shop, at), shop.eye_level_lift_percent),
  )
  Plan { layout, earnings }
}

pub fn Plan.sales(self) -> Money { @earnings.sum() }
