part of spare

spec fn earns(draft: Draft, claimant: Claimant) -> Bool {
  draft.holdings.get(claimant.product) is some(holding) and holding.earnings > 0
}

proof fn adding_keeps_earnings(
  start: Draft,
  before: Draft,
  after: Draft,
  shelf: Int,
  product: Int,
  facings: Int,
) {
  require only_adds(start, before), after.differs_from(before, shelf, product, facings)
  require facings >= 0, start.holdings[product].earnings > 0
  claim only_adds(start, after)

  goods = start.shop.products[product]
  lift = start.shop.eye_level_lift_percent
  sales.only_a_margin_earns(goods, start.holdings[product].full_stock, lift)
  sales.more_never_earns_less(
    goods,
    before.holdings[product].full_stock,
    after.holdings[product].full_stock,
    lift,
  )
}

pub proof fn deals_agree(needs: Needs, draft: Draft, layout: Layout, deal: Int) {
  require needs.is_for(draft.shop), draft.shop.has_distinct_products(), draft.is_laid_out_as(layout)
  require 0 <= deal < draft.shop.deals.size
  claim needs.meets(draft, deal) == all_hold(draft.shop, layout, draft.shop.deals[deal])

  prove every at, condition in draft.shop.deals[deal].conditions {
    needs.demands[deal][at].is_met(draft) == holds(draft.shop, layout, condition)
  } by {
    agrees_with_layout(needs.demands[deal][at], condition, draft, layout)
  }
}

// What's known of the two drafts holds of their layouts too.
proof fn layouts_compare(needs: Needs, start: Draft, shared: Draft, after: Layout) {
  require needs.is_for(start.shop), start.shop.has_distinct_products(), shared.is_laid_out_as(after)
  require only_adds(start, shared), keeps_deals(needs, start, shared)

  spec shop = start.shop
  claim if start.to_layout() returns before {
    every at, product in shop.products {
      if before.stock(shop, at) returns had and after.stock(shop, at) returns has {
        sales.earnings(product, has, shop.eye_level_lift_percent)
          >= sales.earnings(product, had, shop.eye_level_lift_percent)
      }
    }
  }

  claim if start.to_layout() returns before {
    every offer in shop.deals {
      if all_hold(shop, before, offer) { all_hold(shop, after, offer) }
    }
  }

  if start.to_layout() returns before {
    // Each layout has its own draft's earnings.
    prove every at, product in shop.products {
      (if before.stock(shop, at) returns had {
        sales.earnings(product, had, shop.eye_level_lift_percent) == start.holdings[at].earnings
      })
        and if after.stock(shop, at) returns has {
          sales.earnings(product, has, shop.eye_level_lift_percent) == shared.holdings[at].earnings
        }
    } by {
      stock_is_true(start, before, at)  // Once for each layout.
      stock_is_true(shared, after, at)
    }

    // Each layout meets the same deals as its own draft.
    prove every deal, offer in shop.deals {
      if all_hold(shop, before, offer) { all_hold(shop, after, offer) }
    } by {
      deals_agree(needs, start, before, deal)
      deals_agree(needs, shared, after, deal)  // Likewise for the second layout.
    }
  }
}
