// Compares the planner with a model that tries every layout of a very small shop. The model is
// written from the README's words, and calls nothing of the library's.
import random { Rng }
import ./deal { Block, Condition, Deal, EyeLevel, Goods, Share }
import ./layout { Layout, Run }
import ./misplaced { Misplaced, RuleKind }
import ./needs { StapleAllowedNowhere, StapleFitsNowhere }
import ./placing { Apart, OnlyOn, Rule, RuleGoods, Together }
import ./plan { Plan }
import ./planner { Outcome, SignedDealNotMet, StaplesDoNotFit, Verdict }
import ./printed { Printed, PrintedProduct, PrintedRun }
import ./report
import ./shop { Product, Shelf, Shop }

// Facings by shelf, and then by product.
type Grid = List<List<Int>>

// The figures are round, so that no earnings need rounding.
fn round_shop(seed: u64) -> Shop {
  var rng = random.new(seed)
  shelves = List.filled_by(2, at => Shelf {
    name: "Shelf {at}",
    width_mm: rng.between(200, 400),
    height_mm: rng.between(150, 260),
    depth_mm: rng.between(100, 300),
    eye_level: at == 0,
  })

  products = List.filled_by(4, at => Product {
    name: "Product {at}",
    category: if rng.chance(0.7) { "drinks" } else { "snacks" },
    brand: if rng.chance(0.5) { "Fizz" } else { "Leaf" },
    width_mm: rng.between(70, 190),
    height_mm: rng.between(80, 200),
    depth_mm: rng.between(60, 120),
    max_stack: rng.between(1, 2),
    margin: shop.Margin(rng.between(-1, 6)),
    sold_per_day: shop.Rate(rng.between(0, 5)),
    restock_days: rng.between(1, 2),
    staple: rng.chance(0.25),
  })

  deals = List.filled_by(rng.below(4), at => Deal {
    name: "Deal {at}",
    distributor: "Acme",
    payment: deal.Payment(rng.between(0, 300)),
    conditions: List.filled_by(
      rng.between(1, 2),
      _ => random_condition(products[rng.below(4)], edit rng),
    ),
  })

  Shop { shelves, products, deals, eye_level_lift_percent: [0, 25, 100][rng.below(3)] }
}

// The figures use all their decimals, in a currency with small numbers or one with large numbers.
fn uneven_shop(seed: u64) -> Shop {
  var store = round_shop(seed), rng = random.new(~seed)
  currency = [1, 100_000][rng.below(2)]
  store.eye_level_lift_percent = rng.between(0, 100)
  for edit product in store.products {
    product.margin = shop.Margin.units(rng.between(-10_000 * currency, 60_000 * currency))
    product.restock_days = rng.between(1, 14)
    product.sold_per_day = shop.Rate.units(rng.below(8_000 / product.restock_days))
  }

  for edit offer in store.deals {
    offer.payment = deal.Payment.units(rng.below(10_000 * currency))
  }

  store
}

// Any of the shelves may be at eye level, goods may have no brand, a staple may have the owner's
// own minimum, and a deal may pay at any interval. More shelves are narrower, so that every layout
// can still be tried.
fn varied_shop(seed: u64) -> Shop {
  var rng = random.new(seed)
  shelf_count = rng.between(1, 4)
  widest_mm = [700, 380, 270, 210][shelf_count - 1]
  shelves = List.filled_by(shelf_count, at => Shelf {
    name: "Shelf {at}",
    width_mm: rng.between(widest_mm / 2, widest_mm),
    height_mm: rng.between(150, 260),
    depth_mm: rng.between(100, 300),
    eye_level: rng.chance(0.4),
  })

  products = List.filled_by(rng.between(1, 6), at => varied_product(at, edit rng))
  deals = List.filled_by(rng.below(5), at => varied_deal(at, products, edit rng))
  Shop { shelves, products, deals, eye_level_lift_percent: max(0, rng.between(-25, 100)) }
}

fn varied_product(at: Int, edit rng: Rng) -> Product {
  staple = rng.chance(0.25)
  restock_days = rng.between(1, 14)
  Product {
    name: "Product {at}",
    category: if rng.chance(0.7) { "drinks" } else { "snacks" },
    brand: if rng.chance(0.3) { none } else if rng.chance(0.6) { "Fizz" } else { "Leaf" },
    width_mm: rng.between(70, 190),
    height_mm: rng.between(60, 200),
    depth_mm: rng.between(60, 120),
    max_stack: rng.between(1, 3),
    margin: shop.Margin.units(rng.between(-10_000, 60_000)),
    sold_per_day: shop.Rate.units(max(0, rng.between(-500, 8_000)) / restock_days),
    restock_days,
    staple,
    minimum_packs: if staple and rng.chance(0.5) { rng.between(1, 8) } else { none },
  }
}

// It pays up to 100.00 in 30 days, which is about what a facing earns.
fn varied_deal(at: Int, products: [Product], edit rng: Rng) -> Deal {
  every_days = [1, 7, 14, 30, 31, 90, 365][rng.below(7)]
  Deal {
    name: "Deal {at}",
    distributor: "Acme",
    payment: deal.Payment.units(rng.below(10_000) * every_days / 30),
    every_days,
    conditions: List.filled_by(
      [1, 1, 2, 3][rng.below(4)],
      _ => random_condition(products[rng.below(products.size)], edit rng),
    ),
  }
}

fn random_condition(product: Product, edit rng: Rng) -> Condition {
  goods = match rng.below(3) {
    kind if kind == 0 or product.brand is none => Goods { product: product.name }
    1 => Goods { brand: product.brand }
    else => Goods { brand: product.brand, category: product.category }
  }

  match rng.below(3) {
    0 => :eye_level(EyeLevel { goods, facings: rng.between(1, 2) })
    1 => :block(Block { goods, facings: rng.between(1, 3), eye_level: rng.chance(0.3) })
    else => :share(Share { goods, category: product.category, percent: rng.between(20, 100) })
  }
}

// Any of the placing rules may be there, or all of them.
fn ruled_shop(seed: u64) -> Shop {
  var store = varied_shop(seed), rng = random.new(~seed)
  has_fridge = rng.chance(0.4)
  for edit shelf in store.shelves { shelf.chilled = has_fridge and rng.chance(0.4) }
  for edit product in store.products {
    if has_fridge and rng.chance(0.6) {
      product.storage = if rng.chance(0.3) { :chilled } else { :either }
    }

    if rng.chance(0.2) { product.max_shelves = rng.between(1, 3) }
  }

  if rng.chance(0.4) { store.max_shelves = rng.between(1, 2) }
  for _ in 0..rng.below(5) {
    if random_rule(store, edit rng) is some(rule) { store.placing.push(rule) }
  }

  store
}

// One or two of the products are staples that are sold at a loss, with the owner's own minimum.
// Their facings hold more packs than the others', and may be needed for deals.
fn loss_shop(seed: u64) -> Shop {
  var rng = random.new(seed ^ 3)
  var store = if rng.chance(0.3) { ruled_shop(seed) } else { varied_shop(seed) }
  for _ in 0..2 {
    edit product = store.products[rng.below(store.products.size)]
    product = Product {
      ..product,
      height_mm: rng.between(50, 120),
      depth_mm: rng.between(50, 100),
      margin: shop.Margin.units(-rng.between(1, 10_000)),
      staple: true,
      minimum_packs: rng.between(1, 14),
    }
  }

  store
}

// Up to five deals, of which about half are signed. Most could be met alone, or few of these shops
// would have a plan.
fn signed_shop(seed: u64) -> Shop {
  var rng = random.new(seed ^ 1)
  var store = if rng.chance(0.3) { ruled_shop(seed) } else { varied_shop(seed) }
  grids = every_grid(store)
  store.deals = List.filled_by(rng.between(1, 5), at => varied_deal(at, store.products, edit rng))
  can_be_met = store.deals.map(
    offer => grids.any(
      grid => meets(store, grid, offer) and Worth.of(store, grid).sales is not none
    )
  )
  for at, edit offer in store.deals {
    offer.signed = rng.chance(if can_be_met[at] { 0.6 } else { 0.05 })
  }

  store
}

fn random_rule(store: Shop, edit rng: Rng) -> Rule? {
  goods = random_rule_goods(store, edit rng)
  match rng.below(3) {
    0 => {
      shelves = rng.sample(store.shelves, rng.between(1, store.shelves.size))
      :only_on(OnlyOn { goods, shelves: shelves.map(shelf => shelf.name) })
    }
    1 => :together(Together { goods, max_shelves: rng.between(1, 2) })
    else => {
      from = List
        .filled_by(3, _ => random_rule_goods(store, edit rng))
        .filter(
          others => not store.products.any(
            product => is_in(goods, product) and is_in(others, product)
          )
        )
      if from.is_empty() { none } else { :apart(Apart { goods, from }) }
    }
  }
}

fn random_rule_goods(store: Shop, edit rng: Rng) -> RuleGoods {
  product = store.products[rng.below(store.products.size)]
  match rng.below(4) {
    0 => RuleGoods { category: product.category }
    kind if kind == 1 or product.brand is none => RuleGoods { product: product.name }
    2 => RuleGoods { brand: product.brand }
    else => RuleGoods { brand: product.brand, category: product.category }
  }
}

fn packs_per_facing(shelf: Shelf, product: Product) -> Int {
  min(shelf.height_mm / product.height_mm, product.max_stack) * (shelf.depth_mm / product.depth_mm)
}

fn every_row(shelf: Shelf, products: [Product], width_mm: Int) -> List<List<Int>> {
  last = products.last() else return [[]]
  most = if packs_per_facing(shelf, last) > 0 { width_mm / last.width_mm } else { 0 }
  var rows = List<List<Int>>()
  for facings in 0..=most {
    for row in every_row(shelf, products[..products.size - 1], width_mm - facings * last.width_mm) {
      rows.push(row + [facings])
    }
  }

  rows
}

fn every_grid(store: Shop) -> List<Grid> {
  var grids: List<Grid> = [[]]
  for shelf in store.shelves {
    rows = every_row(shelf, store.products, shelf.width_mm)
    grids = grids.flat_map(grid => rows.map(row => grid + [row]))
  }

  grids
}

// The owner's own minimum, if the product is a staple that's sold at a loss.
fn minimum_at_a_loss(product: Product) -> Int? {
  if product.staple and product.margin < 0 { try product.minimum_packs } else { none }
}

// The product's packs if every facing were full.
fn room_for(store: Shop, grid: Grid, product: Int) -> Int {
  var packs = 0
  for at, shelf in store.shelves {
    packs += grid[at][product] * packs_per_facing(shelf, store.products[product])
  }

  packs
}

// How high and how deep a product's run is on each shelf, and the packs in them all.
type Stocking { packs: Int = 0, highs: List<Int> = [], deeps: List<Int> = [] }

// Facings are full, except that a staple that's sold at a loss gets the fewest packs that reach the
// owner's minimum, in the lowest runs.
fn stocking_of(store: Shop, grid: Grid, at: Int) -> Stocking {
  product = store.products[at]
  minimum = minimum_at_a_loss(product)
  is_cut = minimum is some(packs) and room_for(store, grid, at) >= packs
  var ways: List<Stocking> = [Stocking {}]
  for level, shelf in store.shelves {
    facings = grid[level][at]
    most_high = min(shelf.height_mm / product.height_mm, product.max_stack)
    most_deep = shelf.depth_mm / product.depth_mm
    var shapes: List<(Int, Int)> = [(most_high, most_deep)]
    if is_cut and facings > 0 {
      shapes = List.filled_by(most_high * most_deep, n => (1 + n / most_deep, 1 + n % most_deep))
    }

    ways = ways.flat_map(way => shapes.map(((high, deep)) => Stocking {
      packs: way.packs + facings * high * deep,
      highs: way.highs + [high],
      deeps: way.deeps + [deep],
    }))
  }

  ways
      .filter(way => not is_cut or way.packs >= (minimum else 0))
      .min_by(way => (way.packs, way.highs, way.deeps))
    else panic("full facings are one way")
}

// Whether a staple that's sold at a loss has a facing that neither its minimum nor a deal needs.
fn has_needless_facing(store: Shop, grid: Grid) -> Bool {
  for at, product in store.products {
    minimum = minimum_at_a_loss(product) else continue
    for shelf, row in grid {
      if row[at] == 0 { continue }
      var fewer = copy grid
      fewer[shelf][at] -= 1
      if room_for(store, fewer, at) >= minimum and not spoils_a_deal(store, grid, fewer) {
        return true
      }
    }
  }

  false
}

fn spoils_a_deal(store: Shop, before: Grid, after: Grid) -> Bool {
  store.deals.any(offer => meets(store, before, offer) and not meets(store, after, offer))
}

// A product's packs on the shelves that are at eye level, or on those that aren't.
fn packs_on(store: Shop, grid: Grid, product: Int, eye_level: Bool) -> Int {
  stocking = if minimum_at_a_loss(store.products[product]) is none {
    none
  } else {
    some(stocking_of(store, grid, product))
  }

  var packs = 0
  for at, shelf in store.shelves {
    if shelf.eye_level != eye_level { continue }
    packs += grid[at][product] * match stocking {
      some(runs) => runs.highs[at] * runs.deeps[at]
      none => packs_per_facing(shelf, store.products[product])
    }
  }

  packs
}

// A product's margin in cents over 30 days. Only the last division leaves a remainder.
fn earned_by(store: Shop, grid: Grid, at: Int) -> Int {
  product = store.products[at]
  speed = 100 + store.eye_level_lift_percent

  // A tick is the time in which eye level sells 1/100,000 of a pack.
  ticks = product.restock_days * product.sold_per_day.units * speed
  fast_ticks = min(ticks, packs_on(store, grid, at, eye_level: true) * 100_000)

  pack = 100_000 * speed
  elsewhere = packs_on(store, grid, at, eye_level: false)
  sold = fast_ticks * speed + min(elsewhere * pack, (ticks - fast_ticks) * 100)
  Int(i128(sold) * 30 * product.margin.units * 100 / (pack * product.restock_days * 10_000))
}

// The fewest packs that a staple may have in all, with as many at eye level as it has here.
fn minimum_of(store: Shop, grid: Grid, at: Int) -> Int {
  staple = store.products[at]
  if staple.minimum_packs is some(minimum) { return minimum }

  speed = 100 + store.eye_level_lift_percent
  ticks = staple.restock_days * staple.sold_per_day.units * speed
  fast_ticks = min(ticks, packs_on(store, grid, at, eye_level: true) * 100_000)
  wanted = fast_ticks * speed + (ticks - fast_ticks) * 100
  max(1, wanted.ceil_div(100_000 * speed))
}

// The margin in cents over 30 days, or none if a staple is short or has a needless facing.
fn sales_of(store: Shop, grid: Grid) -> Int? {
  if has_needless_facing(store, grid) { return none }

  var total = 0
  for at, product in store.products {
    if product.staple and room_for(store, grid, at) < minimum_of(store, grid, at) { return none }
    total += earned_by(store, grid, at)
  }

  total
}

fn is_one_of(goods: Goods, product: Product) -> Bool {
  (goods.product is none or goods.product == product.name)
    and (goods.brand is none or goods.brand == product.brand)
    and (goods.category is none or goods.category == product.category)
}

// Adds up `each_facing` over the facings of one row.
fn total_over(store: Shop, row: [Int], each_facing: fn(Product) -> Int) -> Int {
  var total = 0
  for at, product in store.products { total += row[at] * each_facing(product) }
  total
}

// The goods' facings on each shelf that counts.
fn facings_of(store: Shop, grid: Grid, goods: Goods, needs_eye_level: Bool) -> List<Int> {
  var facings = List<Int>()
  for at, shelf in store.shelves {
    if needs_eye_level and not shelf.eye_level { continue }
    facings.push(total_over(store, grid[at], product => if is_one_of(goods, product) {
      1
    } else {
      0
    }))
  }

  facings
}

fn width_of(store: Shop, grid: Grid, counts: fn(Product) -> Bool) -> Int {
  grid.sum(row => total_over(store, row, product => if counts(product) {
    product.width_mm
  } else {
    0
  }))
}

fn meets(store: Shop, grid: Grid, offer: Deal) -> Bool {
  offer.conditions.all(condition => match condition {
    :eye_level(wanted) => facings_of(store, grid, wanted.goods, true).sum() >= wanted.facings
    :block(wanted) =>
      facings_of(store, grid, wanted.goods, wanted.eye_level).any(count => count >= wanted.facings)
    :share(wanted) => {
      whole = width_of(store, grid, product => product.category == wanted.category)
      theirs = width_of(
        store,
        grid,
        product => product.category == wanted.category and is_one_of(wanted.goods, product),
      )
      whole > 0 and theirs * 100 >= whole * wanted.percent
    }
  })
}

fn is_in(goods: RuleGoods, product: Product) -> Bool {
  (goods.product is none or goods.product == product.name)
    and (goods.brand is none or goods.brand == product.brand)
    and (goods.category is none or goods.category == product.category)
}

fn has_any(store: Shop, row: [Int], goods: RuleGoods) -> Bool {
  total_over(store, row, product => if is_in(goods, product) { 1 } else { 0 }) > 0
}

// The kinds of placing rule that the product breaks by standing on this shelf.
fn broken_at(store: Shop, grid: Grid, shelf: Int, at: Int) -> List<RuleKind> {
  product = store.products[at]
  var kinds = List<RuleKind>()
  if product.storage == (if store.shelves[shelf].chilled { :ambient } else { :chilled }) {
    kinds.push(:storage)
  }

  limit = product.max_shelves else store.max_shelves else grid.size
  if grid.count(row => row[at] > 0) > limit { kinds.push(:max_shelves) }
  for rule in store.placing {
    match rule {
      :only_on(only) => if is_in(only.goods, product)
          and not only.shelves.has(store.shelves[shelf].name) {
        kinds.push(:only_on)
      }
      :apart(apart) => if is_in(apart.goods, product)
          and apart.from.any(others => has_any(store, grid[shelf], others)) {
        kinds.push(:apart)
      }
      :together(kept) => if is_in(kept.goods, product)
          and grid.count(row => has_any(store, row, kept.goods)) > kept.max_shelves {
        kinds.push(:together)
      }
    }
  }

  kinds
}

fn breaches(store: Shop, grid: Grid) -> List<Misplaced> {
  var found = List<Misplaced>()
  for shelf, row in grid {
    for product, facings in row {
      if facings == 0 { continue }
      for rule in broken_at(store, grid, shelf, product) { found.push(Misplaced { rule, product }) }
    }
  }

  found
}

// What one layout earns in cents over 30 days. `sales` is none if a staple is short or has a
// needless facing, or a placing rule is broken, and `payments` has none for each deal that isn't
// met.
type Worth { keeps_placing: Bool, sales: Int?, payments: List<Int?> }

fn Worth.of(store: Shop, grid: Grid) -> Worth {
  keeps_placing = breaches(store, grid).is_empty()
  Worth {
    keeps_placing,
    sales: if keeps_placing { sales_of(store, grid) } else { none },
    payments: store.deals.map(offer => if meets(store, grid, offer) {
      offer.payment.units * 30 / offer.every_days
    } else {
      none
    }),
  }
}

fn Worth.total(self) -> Int? { (try @sales) + @payments.sum(payment => payment else 0) }

fn Worth.total_apart_from(self, deal: Int) -> Int? { (try @total()) - (@payments[deal] else 0) }

// Whether it meets every signed deal, apart from the one that's released.
fn Worth.honors(self, store: Shop, released: Int? = none) -> Bool {
  for deal, offer in store.deals {
    if offer.signed and deal != released and @payments[deal] is none { return false }
  }

  true
}

fn grid_of(store: Shop, layout: Layout) -> Grid {
  layout.rows.map(
    row => List.filled_by(
      store.products.size,
      product => row.filter(run => run.product == product).sum(run => Int(run.facings)),
    )
  )
}

fn check(store: Shop) {
  worths = every_grid(store).map(grid => Worth.of(store, grid))
  best = worths.filter(worth => worth.honors(store)).filter_map(worth => worth.total()).max()
  outcome = planner.plan(store) catch e {
    expect best is none
    if worths.any(worth => worth.sales is not none) {
      expect e is SignedDealNotMet(stuck) and is_truly_stuck(store, worths, stuck)
    } else {
      expect e is StaplesDoNotFit(_) | StapleFitsNowhere(_) | StapleAllowedNowhere(_)
    }

    return
  }

  expect outcome.plan.total().units == best
  planned = Worth.of(store, grid_of(store, outcome.plan.layout))
  expect planned.total() == best and planned.honors(store)
  for deal, verdict in outcome.verdicts {
    expect (verdict is :accepted(_) | :signed(_)) == (planned.payments[deal] is not none)
    expect (verdict is :signed(_)) == store.deals[deal].signed
    check_cost(store, worths, deal, verdict)
  }

  check_printed(store, outcome)
  check_spare_width(store, outcome)
}

// A facing that a product with earnings could still have would break a placing rule or spoil a
// deal.
fn check_spare_width(store: Shop, outcome: Outcome) {
  grid = grid_of(store, outcome.plan.layout)
  for at, shelf in store.shelves {
    free_mm = shelf.width_mm - total_over(store, grid[at], product => product.width_mm)
    for position, product in store.products {
      if product.width_mm > free_mm or packs_per_facing(shelf, product) == 0 { continue }
      if earned_by(store, grid, position) <= 0 { continue }
      var wider = copy grid
      wider[at][position] += 1
      expect not breaches(store, wider).is_empty() or spoils_a_deal(store, grid, wider)
    }
  }
}

fn is_truly_stuck(store: Shop, worths: [Worth], stuck: SignedDealNotMet) -> Bool {
  deal =
    store.deals.find_where(offer => offer.signed and offer.name == stuck.name) else return false
  meeting = worths.filter(worth => worth.payments[deal] is not none)
  first_ones = Shop { ..store, deals: copy store.deals[..deal + 1] }
  fits = worths.filter(worth => worth.sales is not none)
  expect not fits.any(worth => worth.honors(first_ones))
  expect fits.any(worth => worth.honors(first_ones, released: deal))
  stuck.obstacle
    == if meeting.any(worth => worth.sales is not none) {
      :other_signed_deals
    } else if meeting.any(worth => worth.keeps_placing) {
      :staples
    } else if meeting.is_empty() {
      :shelves
    } else {
      :placing_rules
    }
}

fn check_cost(store: Shop, worths: [Worth], deal: Int, verdict: Verdict) {
  meeting = worths.filter(worth => worth.payments[deal] is not none)
  has_plan = meeting.any(worth => worth.sales is not none)
  best_with = meeting
    .filter(worth => worth.honors(store))
    .filter_map(worth => worth.total_apart_from(deal))
    .max()
  best_without = worths
      .filter(worth => worth.honors(store, released: deal))
      .filter_map(worth => worth.total_apart_from(deal))
      .max()
    else panic("it has a plan")
  match verdict {
    :accepted(found) | :costs_too_much(found) | :signed(found) =>
      expect best_with == best_without - found.cost().units
    :against_signed_deals => expect best_with is none and has_plan
    :needs_staple_space => expect not has_plan and meeting.any(worth => worth.keeps_placing)
    :against_placing_rules =>
      expect not meeting.is_empty() and not meeting.any(worth => worth.keeps_placing)
    :does_not_fit => expect meeting.is_empty()
  }
}

// The printed shelves can be stocked as they stand, and every printed figure follows from them.
fn check_printed(store: Shop, outcome: Outcome) {
  printed = Printed.read(report.text(store, outcome))
  expect printed.shelves.size == store.shelves.size
  grid = printed.shelves.map(
    row => store.products.map(
      product => row.filter(run => run.name == product.name).sum(run => run.facings)
    )
  )
  for at, row in printed.shelves { check_printed_row(store, grid, at, row) }

  worth = Worth.of(store, grid)
  expect grid == grid_of(store, outcome.plan.layout)
  expect printed.total == worth.total() and printed.sales == worth.sales
  expect printed.payments == printed.total - printed.sales
  expect printed.products == List.filled_by(store.products.size, at => PrintedProduct {
    name: store.products[at].name,
    packs: packs_on(store, grid, at, eye_level: true) + packs_on(store, grid, at, eye_level: false),
    earnings: earned_by(store, grid, at),
    minimum: if store.products[at].staple { minimum_of(store, grid, at) } else { none },
  })

  expect printed.deals.size == store.deals.size
  for at, offer in store.deals {
    shown = printed.deals[at]
    expect (shown.heading != "DECLINE") == meets(store, grid, offer)
    expect (shown.heading == "SIGNED") == offer.signed
    expect shown.payment == offer.payment.units * 30 / offer.every_days
    if outcome.verdicts[at] is :accepted(found) | :costs_too_much(found) | :signed(found) {
      cost = found.cost().units
      expect shown.cost == cost and shown.parts.sum() == cost and shown.gain == shown.payment - cost
    } else {
      expect shown.cost is none and shown.gain is none and shown.parts.is_empty()
    }
  }
}

fn check_printed_row(store: Shop, grid: Grid, level: Int, row: [PrintedRun]) {
  shelf = store.shelves[level]
  var edge_mm = 0
  for run in row {
    at = store.products.find_where(each => each.name == run.name) else panic("it's sold here")
    product = store.products[at]
    expect run.from_mm == edge_mm
    edge_mm += run.facings * product.width_mm
    expect run.to_mm == edge_mm and edge_mm <= shelf.width_mm
    expect run.high * product.height_mm <= shelf.height_mm and run.high <= product.max_stack
    expect run.deep * product.depth_mm <= shelf.depth_mm
    stocking = stocking_of(store, grid, at)
    expect run.high == stocking.highs[level] and run.deep == stocking.deeps[level]
  }
}

test "no layout of a small shop earns more, and each deal is given its true cost" (seed: u64) {
  set_time_limit(120s)
  check(round_shop(seed))
}

test "uneven figures give the true total and costs, to the hundredth" (seed: u64) {
  set_time_limit(120s)
  check(uneven_shop(seed))
}

test "so do other shelves, unbranded goods, the owner's minimums and other intervals" (seed: u64) {
  set_time_limit(120s)
  check(varied_shop(seed))
}

test "so do shops with placing rules, whose deals are blamed on the right thing" (seed: u64) {
  set_time_limit(120s)
  check(ruled_shop(seed))
}

test "so do shops with signed deals, which only go without a plan if they have none" (seed: u64) {
  set_time_limit(120s)
  check(signed_shop(seed))
}

test "so do shops with staples sold at a loss, which get no needless facing or pack" (seed: u64) {
  set_time_limit(120s)
  check(loss_shop(seed))
}

fn layout_of(store: Shop, grid: Grid) -> Layout {
  Layout {
    rows: grid.map(
      row => List
        .filled_by(row.size, at => Size(at))
        .filter(product => row[product] > 0)
        .map(product => Run { product, facings: row[product], high: 1, deep: 1 })
    ),
  }
}

test "the owner's layout is refused just if it breaks a placing rule, which is named" (seed: u64) {
  var store = ruled_shop(seed), rng = random.new(seed)
  for edit product in store.products {
    product = Product { ..product, staple: false, minimum_packs: none }
  }

  grid = store.shelves.map(shelf => {
    rows = every_row(shelf, store.products, shelf.width_mm)
    rows[rng.below(rows.size)]
  })

  broken = breaches(store, grid)
  _ = Plan.of(store, layout_of(store, grid)) catch :misplaced(found) {
    expect broken.has(found)
    return
  }

  expect broken.is_empty()
}

// These shops were found when every staple's minimum came from its usual rate, so each is also
// tried with that minimum as the owner's own.
fn check_found(seed: u64) {
  var store = round_shop(seed)
  check(store)
  for edit product in store.products {
    if not product.staple { continue }
    product.minimum_packs = max(1, product.sold_per_day.units * product.restock_days / 1000)
  }

  check(store)
}

test "a block that only fits with the brand's narrowest pack is found" {
  check_found(2560441743380599369)
}

test "another deal's payment doesn't hide a cheaper way to meet a share" {
  check_found(10023845052619918836)
}

test "two shares that leave little of a category to spare are met together" {
  check_found(6475306491805931607)
}

fn with_random_rule(take store: Shop, edit rng: Rng) -> Shop {
  var changed = store
  at = rng.below(changed.products.size)
  match rng.below(6) {
    0 if changed.products[at].max_shelves is none and changed.max_shelves is none =>
      changed.products[at].max_shelves = rng.between(1, 3)
    1 if changed.products[at].storage is :either => changed.products[at].storage = if rng.chance(
      0.5
    ) {
      :chilled
    } else {
      :ambient
    }
    else => if random_rule(changed, edit rng) is some(rule) {
      changed.placing.insert(rng.between(0, changed.placing.size), rule)
    }
  }

  changed
}

fn answer_for(store: Shop) -> Text {
  report.text(store, planner.plan(store) catch e { return "{e}" })
}

// Some packs are made taller or wider, so that their sizes rule out more. A rule is added if no
// layout that fits would break it.
test "rules that forbid only what sizes rule out leave the report as it is" (seed: u64) {
  set_time_limit(120s)
  var rng = random.new(seed ^ 2)
  var store = if rng.chance(0.5) { ruled_shop(seed) } else { varied_shop(seed) }
  for edit product in store.products {
    if rng.chance(0.4) { product.height_mm = rng.between(180, 250) }
    if rng.chance(0.3) { product.width_mm = rng.between(150, 250) }
  }

  grids = every_grid(store)
  var stricter = copy store
  for _ in 0..10 {
    changed = with_random_rule(stricter, edit rng)
    if grids.all(grid => breaches(changed, grid) == breaches(store, grid)) { stricter = changed }
  }

  expect answer_for(stricter) == answer_for(store)
}
