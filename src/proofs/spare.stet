part of spare

spec fn earns(draft: Draft, claimant: Claimant) -> Bool {
  draft.holdings.get(claimant.product) is some(holding) and holding.earnings > 0
}

proof fn adding_keeps_earnings(
  start: Draft,
  before: Draft,
  after: Draft,
  shelf: Int,
  product: Int,
  facings: Int,
) {
  require only_adds(start, before), after.differs_from(before, shelf, product, facings)
  require facings >= 0, start.holdings[product].earnings > 0
  claim only_adds(start, after)

  goods = start.shop.products[product]
  lift = start.shop.eye_level_lift_percent
  sales.only_a_margin_earns(goods, start.holdings[product].stock, lift)
  sales.more_never_earns_less(
    goods,
    before.holdings[product].stock,
    after.holdings[product].stock,
    lift,
  )
}
