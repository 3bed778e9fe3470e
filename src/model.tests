// Compares the planner with a model that tries every layout of a very small shop. The model is
// written from the README's words, and calls nothing of the library's.
import random { Rng }
import ./planner
import ./shop { Product, Shelf, Shop }

// Facings by shelf, and then by product.
type Grid = List<List<Int>>

// The figures are round, so that no earnings need rounding.
fn random_shop(edit rng: Rng) -> Shop {
  shelves = List.filled_by(2, at => Shelf {
    name: "Shelf {at}",
    width_mm: rng.between(200, 400),
    height_mm: rng.between(150, 260),
    depth_mm: rng.between(100, 300),
    eye_level: at == 0,
  })

  products = List.filled_by(4, at => Product {
    name: "Product {at}",
    category: if rng.chance(0.7) { "drinks" } else { "snacks" },
    width_mm: rng.between(70, 190),
    height_mm: rng.between(80, 200),
    depth_mm: rng.between(60, 120),
    max_stack: rng.between(1, 2),
    margin: shop.Margin(rng.between(-1, 6)),
    sold_per_day: shop.Rate(rng.between(0, 5)),
    restock_days: rng.between(1, 2),
    staple: rng.chance(0.25),
  })

  Shop { shelves, products, eye_level_lift_percent: [0, 25, 100][rng.below(3)] }
}

fn packs_per_facing(shelf: Shelf, product: Product) -> Int {
  min(shelf.height_mm / product.height_mm, product.max_stack) * (shelf.depth_mm / product.depth_mm)
}

fn every_row(shelf: Shelf, products: [Product], width_mm: Int) -> List<List<Int>> {
  last = products.last() else return [[]]
  most = if packs_per_facing(shelf, last) > 0 { width_mm / last.width_mm } else { 0 }
  var rows = List<List<Int>>()
  for facings in 0..=most {
    for row in every_row(shelf, products[..products.size - 1], width_mm - facings * last.width_mm) {
      rows.push(row + [facings])
    }
  }

  rows
}

fn every_grid(store: Shop) -> List<Grid> {
  rows = store.shelves.map(shelf => every_row(shelf, store.products, shelf.width_mm))
  var grids = List<Grid>()
  for top in rows[0] {
    for bottom in rows[1] { grids.push([top, bottom]) }
  }

  grids
}

fn packs_on(store: Shop, grid: Grid, shelf: Int, product: Int) -> F64 {
  F64(grid[shelf][product] * packs_per_facing(store.shelves[shelf], store.products[product]))
}

// The margin in cents over 30 days, or none if a staple wouldn't last until it's restocked.
fn sales_of(store: Shop, grid: Grid) -> Int? {
  var total = 0.0
  for at, product in store.products {
    high = packs_on(store, grid, 0, at)
    low = packs_on(store, grid, 1, at)
    days = F64(product.restock_days)
    rate = F64(product.sold_per_day)
    if product.staple and (high + low == 0.0 or high + low < rate * days) { return none }
    if rate == 0.0 { continue }

    fast_rate = rate * (1.0 + F64(store.eye_level_lift_percent) / 100.0)
    fast_days = min(days, high / fast_rate)
    sold = fast_rate * fast_days + min(low, rate * (days - fast_days))
    total += sold * F64(product.margin) * 30.0 / days
  }

  (total * 100.0).round().to_int()
}

test "no layout of a small shop earns more than the plan" (seed: u64) {
  var rng = random.new(seed)
  store = random_shop(edit rng)
  best = every_grid(store).filter_map(grid => sales_of(store, grid)).max()
  planned: Int? = planner.plan(store).sales.units catch _ { none }
  expect planned == best
}
