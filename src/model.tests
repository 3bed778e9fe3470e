// Compares the planner with a model that tries every layout of a very small shop. The model is
// written from the README's words, and calls nothing of the library's.
import random { Rng }
import ./deal { Block, Condition, Deal, EyeLevel, Goods, Share }
import ./planner
import ./shop { Product, Shelf, Shop }

// Facings by shelf, and then by product.
type Grid = List<List<Int>>

// The figures are round, so that no earnings need rounding.
fn round_shop(seed: u64) -> Shop {
  var rng = random.new(seed)
  shelves = List.filled_by(2, at => Shelf {
    name: "Shelf {at}",
    width_mm: rng.between(200, 400),
    height_mm: rng.between(150, 260),
    depth_mm: rng.between(100, 300),
    eye_level: at == 0,
  })

  products = List.filled_by(4, at => Product {
    name: "Product {at}",
    category: if rng.chance(0.7) { "drinks" } else { "snacks" },
    brand: if rng.chance(0.5) { "Fizz" } else { "Leaf" },
    width_mm: rng.between(70, 190),
    height_mm: rng.between(80, 200),
    depth_mm: rng.between(60, 120),
    max_stack: rng.between(1, 2),
    margin: shop.Margin(rng.between(-1, 6)),
    sold_per_day: shop.Rate(rng.between(0, 5)),
    restock_days: rng.between(1, 2),
    staple: rng.chance(0.25),
  })

  deals = List.filled_by(rng.below(4), at => Deal {
    name: "Deal {at}",
    distributor: "Acme",
    payment: deal.Payment(rng.between(0, 300)),
    conditions: List.filled_by(
      rng.between(1, 2),
      _ => random_condition(products[rng.below(4)], edit rng),
    ),
  })

  Shop { shelves, products, deals, eye_level_lift_percent: [0, 25, 100][rng.below(3)] }
}

// The figures use all their decimals, in a currency with small numbers or one with large numbers.
fn uneven_shop(seed: u64) -> Shop {
  var store = round_shop(seed), rng = random.new(~seed)
  currency = [1, 100_000][rng.below(2)]
  store.eye_level_lift_percent = rng.between(0, 100)
  for edit product in store.products {
    product.margin = shop.Margin.units(rng.between(-10_000 * currency, 60_000 * currency))
    product.restock_days = rng.between(1, 14)
    product.sold_per_day = shop.Rate.units(rng.below(8_000 / product.restock_days))
  }

  for edit offer in store.deals {
    offer.payment = deal.Payment.units(rng.below(10_000 * currency))
  }

  store
}

fn random_condition(product: Product, edit rng: Rng) -> Condition {
  goods = match rng.below(3) {
    0 => Goods { product: product.name }
    1 => Goods { brand: product.brand }
    else => Goods { brand: product.brand, category: product.category }
  }

  match rng.below(3) {
    0 => :eye_level(EyeLevel { goods, facings: rng.between(1, 2) })
    1 => :block(Block { goods, facings: rng.between(1, 3), eye_level: rng.chance(0.3) })
    else => :share(Share { goods, category: product.category, percent: rng.between(20, 100) })
  }
}

fn packs_per_facing(shelf: Shelf, product: Product) -> Int {
  min(shelf.height_mm / product.height_mm, product.max_stack) * (shelf.depth_mm / product.depth_mm)
}

fn every_row(shelf: Shelf, products: [Product], width_mm: Int) -> List<List<Int>> {
  last = products.last() else return [[]]
  most = if packs_per_facing(shelf, last) > 0 { width_mm / last.width_mm } else { 0 }
  var rows = List<List<Int>>()
  for facings in 0..=most {
    for row in every_row(shelf, products[..products.size - 1], width_mm - facings * last.width_mm) {
      rows.push(row + [facings])
    }
  }

  rows
}

fn every_grid(store: Shop) -> List<Grid> {
  rows = store.shelves.map(shelf => every_row(shelf, store.products, shelf.width_mm))
  var grids = List<Grid>()
  for top in rows[0] {
    for bottom in rows[1] { grids.push([top, bottom]) }
  }

  grids
}

fn packs_on(store: Shop, grid: Grid, shelf: Int, product: Int) -> Int {
  grid[shelf][product] * packs_per_facing(store.shelves[shelf], store.products[product])
}

// A product's margin in cents over 30 days. Only the last division leaves a remainder.
fn earned_by(store: Shop, grid: Grid, at: Int) -> Int {
  product = store.products[at]
  speed = 100 + store.eye_level_lift_percent

  // A tick is the time in which eye level sells 1/100,000 of a pack.
  ticks = product.restock_days * product.sold_per_day.units * speed
  fast_ticks = min(ticks, packs_on(store, grid, 0, at) * 100_000)

  pack = 100_000 * speed
  sold = fast_ticks * speed + min(packs_on(store, grid, 1, at) * pack, (ticks - fast_ticks) * 100)
  Int(i128(sold) * 30 * product.margin.units * 100 / (pack * product.restock_days * 10_000))
}

// The margin in cents over 30 days, or none if a staple wouldn't last until it's restocked.
fn sales_of(store: Shop, grid: Grid) -> Int? {
  var total = 0
  for at, product in store.products {
    packs = packs_on(store, grid, 0, at) + packs_on(store, grid, 1, at)
    runs_out = packs == 0 or packs * 1000 < product.sold_per_day.units * product.restock_days
    if product.staple and runs_out { return none }
    total += earned_by(store, grid, at)
  }

  total
}

fn is_one_of(goods: Goods, product: Product) -> Bool {
  (goods.product is none or goods.product == product.name)
    and (goods.brand is none or goods.brand == product.brand)
    and (goods.category is none or goods.category == product.category)
}

// Adds up `each_facing` over the facings of one row.
fn total_over(store: Shop, row: [Int], each_facing: fn(Product) -> Int) -> Int {
  [0, 1, 2, 3].sum(at => row[at] * each_facing(store.products[at]))
}

fn facings_of(store: Shop, row: [Int], goods: Goods) -> Int {
  total_over(store, row, product => if is_one_of(goods, product) { 1 } else { 0 })
}

fn width_of(store: Shop, grid: Grid, counts: fn(Product) -> Bool) -> Int {
  grid.sum(row => total_over(store, row, product => if counts(product) {
    product.width_mm
  } else {
    0
  }))
}

fn meets(store: Shop, grid: Grid, offer: Deal) -> Bool {
  offer.conditions.all(condition => match condition {
    :eye_level(wanted) => facings_of(store, grid[0], wanted.goods) >= wanted.facings
    :block(wanted) => facings_of(store, grid[0], wanted.goods) >= wanted.facings
      or (not wanted.eye_level and facings_of(store, grid[1], wanted.goods) >= wanted.facings)
    :share(wanted) => {
      whole = width_of(store, grid, product => product.category == wanted.category)
      theirs = width_of(
        store,
        grid,
        product => product.category == wanted.category and is_one_of(wanted.goods, product),
      )
      whole > 0 and theirs * 100 >= whole * wanted.percent
    }
  })
}

fn total_of(store: Shop, grid: Grid) -> Int? {
  payments =
    store.deals.filter(offer => meets(store, grid, offer)).sum(offer => offer.payment.units)
  (try sales_of(store, grid)) + payments
}

fn check_total(store: Shop) {
  best = every_grid(store).filter_map(grid => total_of(store, grid)).max()
  planned: Int? = planner.plan(store).plan.total().units catch _ { none }
  expect planned == best
}

fn check_costs(store: Shop) {
  outcome = planner.plan(store) catch _ { return }  // check_total covers these refusals.
  grids = every_grid(store)
  for at, offer in store.deals {
    others = Shop { ..store, deals: store.deals.filter(each => each.name != offer.name) }
    meeting = grids.filter(grid => meets(store, grid, offer))
    best_with = meeting.filter_map(grid => total_of(others, grid)).max()
    best_without =
      grids.filter_map(grid => total_of(others, grid)).max() else panic("it has a plan")
    match outcome.verdicts[at] {
      :accepted(found) | :costs_too_much(found) =>
        expect best_with == best_without - found.cost().units
      :needs_staple_space => expect best_with is none and not meeting.is_empty()
      :does_not_fit => expect meeting.is_empty()
    }
  }
}

test "no layout of a small shop earns more than the plan" (seed: u64) {
  check_total(round_shop(seed))
}

test "each deal of a small shop is given its true cost" (seed: u64) {
  check_costs(round_shop(seed))
}

test "uneven figures give the true total and costs, to the hundredth" (seed: u64) {
  set_time_limit(120s)
  check_total(uneven_shop(seed))
  check_costs(uneven_shop(seed))
}

test "a block that only fits with the brand's narrowest pack is found" {
  check_costs(round_shop(2560441743380599369))
}

test "another deal's payment doesn't hide a cheaper way to meet a share" {
  check_costs(round_shop(10023845052619918836))
}

test "two shares that leave little of a category to spare are met together" {
  check_costs(round_shop(6475306491805931607))
}
