part of spare

spec fn earns(draft: Draft, claimant: Claimant) -> Bool {
  draft.holdings.get(claimant.product) is some(holding) and holding.full_earnings > 0
}

proof fn adding_keeps_earnings(
  start: Draft,
  before: Draft,
  after: Draft,
  shelf: Int,
  product: Int,
  facings: Int,
) {
  require only_adds(start, before), after.differs_from(before, shelf, product, facings)
  require facings >= 0, start.holdings[product].full_earnings > 0
  claim only_adds(start, after)

  goods = start.shop.products[product]
  lift = start.shop.eye_level_lift_percent
  sales.only_a_margin_earns(goods, start.holdings[product].full_stock, lift)
  sales.more_never_earns_less(
    goods,
    before.holdings[product].full_stock,
    after.holdings[product].full_stock,
    lift,
  )
}

pub proof fn deals_agree(needs: Needs, draft: Draft, layout: Layout, deal: Int) {
  require needs.is_for(draft.shop),
    draft.shop.has_distinct_products(),
    is_laid_out_as(draft, layout)
  require 0 <= deal < draft.shop.deals.size
  claim needs.meets(draft, deal) == all_hold(draft.shop, layout, draft.shop.deals[deal])

  prove every at, condition in draft.shop.deals[deal].conditions {
    needs.demands[deal][at].is_met(draft) == holds(draft.shop, layout, condition)
  } by {
    agrees_with_layout(needs.demands[deal][at], condition, draft, layout)
  }
}

// What's known of the two drafts holds of their layouts too.
proof fn layouts_compare(needs: Needs, start: Draft, shared: Draft, after: Layout) {
  require needs.is_for(start.shop),
    start.shop.has_distinct_products(),
    is_laid_out_as(shared, after)
  require only_adds(start, shared), keeps_deals(needs, start, shared)
  require rows.trimmed(shared) == after

  spec shop = start.shop
  claim if rows.trimmed(start) returns before {
    every at, product in shop.products {
      if before.stock(shop, at) returns had and after.stock(shop, at) returns has {
        sales.earnings(product, has, shop.eye_level_lift_percent)
          >= sales.earnings(product, had, shop.eye_level_lift_percent)
      }
    }
  }

  claim if rows.trimmed(start) returns before {
    every offer in shop.deals {
      if all_hold(shop, before, offer) { all_hold(shop, after, offer) }
    }
  }

  if rows.trimmed(start) returns before {
    // A trimmed staple earns nothing, so it has the same facings in both.
    prove every at, product in shop.products {
      not product.is_trimmed() or start.facings_by_shelf(at) == shared.facings_by_shelf(at)
    } by {
      sales.only_a_margin_earns(product, start.holdings[at].full_stock, shop.eye_level_lift_percent)
    }

    // So it has the same packs too, and every other product has those of its own draft.
    prove every at, product in shop.products {
      if before.stock(shop, at) returns had and after.stock(shop, at) returns has {
        if product.is_trimmed() {
          has == had
        } else {
          had == start.holdings[at].full_stock and has == shared.holdings[at].full_stock
        }
      }
    }

    // Each layout meets the same deals as its own draft.
    prove every deal, offer in shop.deals {
      if all_hold(shop, before, offer) { all_hold(shop, after, offer) }
    } by {
      deals_agree(needs, start, before, deal)
      deals_agree(needs, shared, after, deal)  // Likewise for the second layout.
    }
  }
}
