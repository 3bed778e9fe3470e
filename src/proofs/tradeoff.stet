part of tradeoff

// Two plans' payments from the other deals differ by the deals that only one of them meets.
proof fn other_payments_differ(shop: Shop, deal: Int, a: Plan, b: Plan) {
  require 0 <= deal < shop.deals.size, a.is_sound(shop), b.is_sound(shop)
  claim payments_of(shop, only_met_by(a, b, deal)) - payments_of(shop, only_met_by(b, a, deal))
    == (a.payments.units - paid(shop, a, deal)) - (b.payments.units - paid(shop, b, deal))

  payments_by_position(shop, a)
  payments_by_position(shop, b)  // Both totals become sums over the same positions.
  first_payments_differ(shop, deal, a, b, shop.deals.size)
}

spec fn paid(shop: Shop, plan: Plan, deal: Int) -> Int {
  if plan.meets(deal) { payment_of(shop, deal) } else { 0 }
}

proof fn payments_by_position(shop: Shop, plan: Plan) {
  require plan.is_sound(shop)
  claim plan.payments.units == range_list(0, shop.deals.size).sum(at => paid(shop, plan, at))
}

proof fn first_payments_differ(shop: Shop, deal: Int, a: Plan, b: Plan, count: Int) {
  require 0 <= deal, 0 <= count

  spec deals = range_list(0, count)
  claim payments_of(shop, deals.filter(at => at != deal and a.meets(at) and not b.meets(at)))
      - payments_of(shop, deals.filter(at => at != deal and b.meets(at) and not a.meets(at)))
    == deals.sum(at => paid(shop, a, at))
      - deals.sum(at => paid(shop, b, at))
      - if deal < count { paid(shop, a, deal) - paid(shop, b, deal) } else { 0 }
}
