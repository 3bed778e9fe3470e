// A model that lists every layout of a very small shop, and says what each is worth. It's written
// from the README's words, and calls nothing of the library's.
import ./deal { Deal, Goods }
import ./misplaced { Misplaced, RuleKind }
import ./placing { RuleGoods }
import ./shop { Product, Shelf, Shop }

// Facings by shelf, and then by product.
pub type Grid = List<List<Int>>

pub fn packs_per_facing(shelf: Shelf, product: Product) -> Int {
  min(shelf.height_mm / product.height_mm, product.max_stack) * (shelf.depth_mm / product.depth_mm)
}

pub fn every_row(shelf: Shelf, products: [Product], width_mm: Int) -> List<List<Int>> {
  last = products.last() else return [[]]
  most = if packs_per_facing(shelf, last) > 0 { width_mm / last.width_mm } else { 0 }
  var rows = List<List<Int>>()
  for facings in 0..=most {
    for row in every_row(shelf, products[..products.size - 1], width_mm - facings * last.width_mm) {
      rows.push(row + [facings])
    }
  }

  rows
}

pub fn every_grid(store: Shop) -> List<Grid> {
  var grids: List<Grid> = [[]]
  for shelf in store.shelves {
    rows = every_row(shelf, store.products, shelf.width_mm)
    grids = grids.flat_map(grid => rows.map(row => grid + [row]))
  }

  grids
}

// The owner's own minimum, if the product is a staple that's sold at a loss.
fn minimum_at_a_loss(product: Product) -> Int? {
  if product.staple and product.margin < 0 { try product.minimum_packs } else { none }
}

// The product's packs if every facing were full.
fn room_for(store: Shop, grid: Grid, product: Int) -> Int {
  var packs = 0
  for at, shelf in store.shelves {
    packs += grid[at][product] * packs_per_facing(shelf, store.products[product])
  }

  packs
}

// How high and how deep a product's run is on each shelf, and the packs in them all.
pub data Stocking { packs: Int = 0, highs: List<Int> = [], deeps: List<Int> = [] }

// Facings are full, except that a staple that's sold at a loss gets the fewest packs that reach the
// owner's minimum, in the lowest runs.
pub fn stocking_of(store: Shop, grid: Grid, at: Int) -> Stocking {
  product = store.products[at]
  minimum = minimum_at_a_loss(product)
  is_cut = minimum is some(packs) and room_for(store, grid, at) >= packs
  var ways: List<Stocking> = [Stocking {}]
  for level, shelf in store.shelves {
    facings = grid[level][at]
    most_high = min(shelf.height_mm / product.height_mm, product.max_stack)
    most_deep = shelf.depth_mm / product.depth_mm
    var shapes: List<(Int, Int)> = [(most_high, most_deep)]
    if is_cut and facings > 0 {
      shapes = List.filled_by(most_high * most_deep, n => (1 + n / most_deep, 1 + n % most_deep))
    }

    ways = ways.flat_map(way => shapes.map(((high, deep)) => Stocking {
      packs: way.packs + facings * high * deep,
      highs: way.highs + [high],
      deeps: way.deeps + [deep],
    }))
  }

  ways
      .filter(way => not is_cut or way.packs >= (minimum else 0))
      .min_by(way => (way.packs, way.highs, way.deeps))
    else panic("full facings are one way")
}

// Whether a staple that's sold at a loss has a facing that neither its minimum nor a deal needs.
fn has_needless_facing(store: Shop, grid: Grid) -> Bool {
  for at, product in store.products {
    minimum = minimum_at_a_loss(product) else continue
    for shelf, row in grid {
      if row[at] == 0 { continue }
      var fewer = copy grid
      fewer[shelf][at] -= 1
      if room_for(store, fewer, at) >= minimum and not spoils_a_deal(store, grid, fewer) {
        return true
      }
    }
  }

  false
}

pub fn spoils_a_deal(store: Shop, before: Grid, after: Grid) -> Bool {
  store.deals.any(offer => meets(store, before, offer) and not meets(store, after, offer))
}

// A product's packs on the shelves that are at eye level, or on those that aren't.
pub fn packs_on(store: Shop, grid: Grid, product: Int, eye_level: Bool) -> Int {
  stocking = if minimum_at_a_loss(store.products[product]) is none {
    none
  } else {
    some(stocking_of(store, grid, product))
  }

  var packs = 0
  for at, shelf in store.shelves {
    if shelf.eye_level != eye_level { continue }
    packs += grid[at][product] * match stocking {
      some(runs) => runs.highs[at] * runs.deeps[at]
      none => packs_per_facing(shelf, store.products[product])
    }
  }

  packs
}

// A product's margin in cents over 30 days. Only the last division leaves a remainder.
pub fn earned_by(store: Shop, grid: Grid, at: Int) -> Int {
  product = store.products[at]
  speed = 100 + store.eye_level_lift_percent

  // A tick is the time in which eye level sells 1/100,000 of a pack.
  ticks = product.restock_days * product.sold_per_day.units * speed
  fast_ticks = min(ticks, packs_on(store, grid, at, eye_level: true) * 100_000)

  pack = 100_000 * speed
  elsewhere = packs_on(store, grid, at, eye_level: false)
  sold = fast_ticks * speed + min(elsewhere * pack, (ticks - fast_ticks) * 100)
  Int(i128(sold) * 30 * product.margin.units * 100 / (pack * product.restock_days * 10_000))
}

// The fewest packs that a staple may have in all, with as many at eye level as it has here.
pub fn minimum_of(store: Shop, grid: Grid, at: Int) -> Int {
  staple = store.products[at]
  if staple.minimum_packs is some(minimum) { return minimum }

  speed = 100 + store.eye_level_lift_percent
  ticks = staple.restock_days * staple.sold_per_day.units * speed
  fast_ticks = min(ticks, packs_on(store, grid, at, eye_level: true) * 100_000)
  wanted = fast_ticks * speed + (ticks - fast_ticks) * 100
  max(1, wanted.ceil_div(100_000 * speed))
}

// The margin in cents over 30 days, or none if a staple is short or has a needless facing.
fn sales_of(store: Shop, grid: Grid) -> Int? {
  if has_needless_facing(store, grid) { return none }

  var total = 0
  for at, product in store.products {
    if product.staple and room_for(store, grid, at) < minimum_of(store, grid, at) { return none }
    total += earned_by(store, grid, at)
  }

  total
}

fn is_one_of(goods: Goods, product: Product) -> Bool {
  (goods.product is none or goods.product == product.name)
    and (goods.brand is none or goods.brand == product.brand)
    and (goods.category is none or goods.category == product.category)
}

// Adds up `each_facing` over the facings of one row.
pub fn total_over(store: Shop, row: [Int], each_facing: fn(Product) -> Int) -> Int {
  var total = 0
  for at, product in store.products { total += row[at] * each_facing(product) }
  total
}

// The goods' facings on each shelf that counts.
fn facings_of(store: Shop, grid: Grid, goods: Goods, needs_eye_level: Bool) -> List<Int> {
  var facings = List<Int>()
  for at, shelf in store.shelves {
    if needs_eye_level and not shelf.eye_level { continue }
    facings.push(total_over(store, grid[at], product => if is_one_of(goods, product) {
      1
    } else {
      0
    }))
  }

  facings
}

fn width_of(store: Shop, grid: Grid, counts: fn(Product) -> Bool) -> Int {
  grid.sum(row => total_over(store, row, product => if counts(product) {
    product.width_mm
  } else {
    0
  }))
}

pub fn meets(store: Shop, grid: Grid, offer: Deal) -> Bool {
  offer.conditions.all(condition => match condition {
    :eye_level(wanted) => facings_of(store, grid, wanted.goods, true).sum() >= wanted.facings
    :block(wanted) =>
      facings_of(store, grid, wanted.goods, wanted.eye_level).any(count => count >= wanted.facings)
    :share(wanted) => {
      whole = width_of(store, grid, product => product.category == wanted.category)
      theirs = width_of(
        store,
        grid,
        product => product.category == wanted.category and is_one_of(wanted.goods, product),
      )
      whole > 0 and theirs * 100 >= whole * wanted.percent
    }
  })
}

pub fn is_in(goods: RuleGoods, product: Product) -> Bool {
  (goods.product is none or goods.product == product.name)
    and (goods.brand is none or goods.brand == product.brand)
    and (goods.category is none or goods.category == product.category)
}

fn has_any(store: Shop, row: [Int], goods: RuleGoods) -> Bool {
  total_over(store, row, product => if is_in(goods, product) { 1 } else { 0 }) > 0
}

// The kinds of placing rule that the product breaks by standing on this shelf.
fn broken_at(store: Shop, grid: Grid, shelf: Int, at: Int) -> List<RuleKind> {
  product = store.products[at]
  var kinds = List<RuleKind>()
  if product.storage == (if store.shelves[shelf].chilled { :ambient } else { :chilled }) {
    kinds.push(:storage)
  }

  limit = product.max_shelves else store.max_shelves else grid.size
  if grid.count(row => row[at] > 0) > limit { kinds.push(:max_shelves) }
  for rule in store.placing {
    match rule {
      :only_on(only) => if is_in(only.goods, product)
          and not only.shelves.has(store.shelves[shelf].name) {
        kinds.push(:only_on)
      }
      :apart(apart) => if is_in(apart.goods, product)
          and apart.from.any(others => has_any(store, grid[shelf], others)) {
        kinds.push(:apart)
      }
      :together(kept) => if is_in(kept.goods, product)
          and grid.count(row => has_any(store, row, kept.goods)) > kept.max_shelves {
        kinds.push(:together)
      }
    }
  }

  kinds
}

pub fn breaches(store: Shop, grid: Grid) -> List<Misplaced> {
  var found = List<Misplaced>()
  for shelf, row in grid {
    for product, facings in row {
      if facings == 0 { continue }
      for rule in broken_at(store, grid, shelf, product) { found.push(Misplaced { rule, product }) }
    }
  }

  found
}

// What one layout earns in cents over 30 days. `sales` is none if a staple is short or has a
// needless facing, or a placing rule is broken, and `payments` has none for each deal that isn't
// met.
pub data Worth { keeps_placing: Bool, sales: Int?, payments: List<Int?> }

pub fn Worth.of(store: Shop, grid: Grid) -> Worth {
  keeps_placing = breaches(store, grid).is_empty()
  Worth {
    keeps_placing,
    sales: if keeps_placing { sales_of(store, grid) } else { none },
    payments: store.deals.map(offer => if meets(store, grid, offer) {
      offer.payment.units * 30 / offer.every_days
    } else {
      none
    }),
  }
}

pub fn Worth.total(self) -> Int? { (try @sales) + @payments.sum(payment => payment else 0) }

pub fn Worth.total_apart_from(self, deal: Int) -> Int? { (try @total()) - (@payments[deal] else 0) }

// Whether it meets every signed deal, apart from the one that's released.
pub fn Worth.honors(self, store: Shop, released: Int? = none) -> Bool {
  for deal, offer in store.deals {
    if offer.signed and deal != released and @payments[deal] is none { return false }
  }

  true
}
