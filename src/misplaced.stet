// Whether a layout keeps the owner's placing rules. The spec functions say what each rule means.
import ./layout { Layout, Run, all_fit }
import ./placing { Apart, OnlyOn, Rule, RuleGoods, Together }
import ./shop { Product, Shelf, Shop }

pub type RuleKind = storage | max_shelves | only_on | apart | together

// A product that stands where a rule of this kind doesn't let it. `product` is its position in the
// shop's list.
pub data Misplaced { rule: RuleKind, product: Int }

spec fn is_stored_rightly(shop: Shop, shelf: Shelf, at: Int) -> Bool {
  shop.products.get(at) is some(product) and match product.storage {
    :ambient => not shelf.chilled
    :chilled => shelf.chilled
    :either => true
  }
}

spec fn keeps_storage(shop: Shop, rows: [List<Run>]) -> Bool {
  every at, shelf in shop.shelves {
    rows.get(at) is some(row) and every run in row { is_stored_rightly(shop, shelf, run.product) }
  }
}

spec fn stands_in(row: [Run], product: Int) -> Bool {
  any run in row { run.product == product }
}

spec fn keeps_limit(shop: Shop, rows: [List<Run>], at: Int, product: Product) -> Bool {
  shelf_count = rows.count(row => stands_in(row, at))
  match product.max_shelves {
    some(own) => shelf_count <= own
    none => if shop.max_shelves is some(limit) { shelf_count <= limit } else { true }
  }
}

spec fn is_one_of(shop: Shop, goods: RuleGoods, at: Int) -> Bool {
  shop.products.get(at) is some(product)
    and (goods.product is none or goods.product == product.name)
    and (goods.brand is none or goods.brand == product.brand)
    and (goods.category is none or goods.category == product.category)
}

spec fn holds_any(shop: Shop, row: [Run], goods: RuleGoods) -> Bool {
  any run in row { is_one_of(shop, goods, run.product) }
}

spec fn keeps_rule(shop: Shop, rows: [List<Run>], rule: Rule) -> Bool {
  match rule {
    :only_on(only) => every at, shelf in shop.shelves {
      rows.get(at) is some(row)
        and (only.shelves.has(shelf.name) or not holds_any(shop, row, only.goods))
    }
    :apart(apart) => every row in rows {
      every others in apart.from {
        not (holds_any(shop, row, apart.goods) and holds_any(shop, row, others))
      }
    }
    :together(together) =>
      rows.count(row => holds_any(shop, row, together.goods)) <= together.max_shelves
  }
}

pub spec fn keeps_placing(shop: Shop, layout: Layout) -> Bool {
  keeps_storage(shop, layout.rows)
    and (every at, product in shop.products { keeps_limit(shop, layout.rows, at, product) })
    and every rule in shop.placing { keeps_rule(shop, layout.rows, rule) }
}

// The rule is of this kind, and is broken where this one of its goods stands.
spec fn Misplaced.breaks(self, shop: Shop, rows: [List<Run>], rule: Rule) -> Bool {
  match rule {
    :only_on(only) => @rule is :only_on
      and is_one_of(shop, only.goods, @product)
      and any at, shelf in shop.shelves {
        rows.get(at) is some(row) and stands_in(row, @product) and not only.shelves.has(shelf.name)
      }
    :apart(apart) => @rule is :apart
      and is_one_of(shop, apart.goods, @product)
      and any row in rows {
        stands_in(row, @product) and any others in apart.from { holds_any(shop, row, others) }
      }
    :together(together) => @rule is :together
      and is_one_of(shop, together.goods, @product)
      and not keeps_rule(shop, rows, rule)
      and any row in rows { stands_in(row, @product) }
  }
}

// The product does break a rule of this kind.
pub spec fn Misplaced.is_true_of(self, shop: Shop, rows: [List<Run>]) -> Bool {
  match @rule {
    :storage => any at, shelf in shop.shelves {
      rows.get(at) is some(row)
        and stands_in(row, @product)
        and not is_stored_rightly(shop, shelf, @product)
    }
    :max_shelves => shop.products.get(@product) is some(product)
      and not keeps_limit(shop, rows, @product, product)
    :only_on | :apart | :together => any rule in shop.placing { @breaks(shop, rows, rule) }
  }
}

// The first breach of a placing rule, if there's one.
pub fn find(shop: Shop, layout: Layout) -> Misplaced? {
  proved require all_fit(shop, layout)
  claim (result is none) == keeps_placing(shop, layout)
  claim if result is some(found) { found.is_true_of(shop, layout.rows) }

  rows = layout.rows
  if wrongly_stored(shop, rows) is some(product) { return Misplaced { rule: :storage, product } }
  if over_its_limit(shop, rows) is some(product) {
    return Misplaced { rule: :max_shelves, product }
  }

  for rule in shop.placing {
    if breach_of(shop, rows, rule) is some(found) { return found }
  }

  none
}

fn breach_of(shop: Shop, rows: [List<Run>], rule: Rule) -> Misplaced? {
  proved require rows.size == shop.shelves.size
  claim (result is none) == keeps_rule(shop, rows, rule)
  claim if result is some(found) { found.breaks(shop, rows, rule) }

  match rule {
    :only_on(only) => Misplaced { rule: :only_on, product: try on_other_shelf(shop, rows, only) }
    :apart(apart) => Misplaced { rule: :apart, product: try beside_others(shop, rows, apart) }
    :together(together) => Misplaced {
      rule: :together,
      product: try on_extra_shelf(shop, rows, together),
    }
  }
}

fn wrongly_stored(shop: Shop, rows: [List<Run>]) -> Int? {
  for at, shelf in shop.shelves {
    for run in rows[at] {
      if not placing.suits(shop.products[run.product].storage, shelf.chilled) { return run.product }
    }
  }

  none
}

fn over_its_limit(shop: Shop, rows: [List<Run>]) -> Int? {
  for at, product in shop.products {
    limit = placing.shelf_limit(shop, product) else continue
    if rows.count(row => row.any(run => run.product == at)) > limit { return at }
  }

  none
}

fn on_other_shelf(shop: Shop, rows: [List<Run>], only: OnlyOn) -> Int? {
  for at, shelf in shop.shelves {
    product = first_of(shop, rows[at], only.goods) else continue
    if not only.shelves.has(shelf.name) { return product }
  }

  none
}

fn beside_others(shop: Shop, rows: [List<Run>], apart: Apart) -> Int? {
  for row in rows {
    product = first_of(shop, row, apart.goods) else continue
    if apart.from.any(others => first_of(shop, row, others) is not none) { return product }
  }

  none
}

// One of the goods on the first shelf that's one too many.
fn on_extra_shelf(shop: Shop, rows: [List<Run>], together: Together) -> Int? {
  var shelf_count = 0
  for row in rows {
    product = first_of(shop, row, together.goods) else continue
    shelf_count += 1
    if shelf_count > together.max_shelves { return product }
  }

  none
}

// The first product in the row that's one of the goods.
fn first_of(shop: Shop, row: [Run], goods: RuleGoods) -> Int? {
  claim (result is not none) == holds_any(shop, row, goods)
  claim if result is some(product) { is_one_of(shop, goods, product) and stands_in(row, product) }

  for run in row {
    if goods.includes(shop.products[run.product]) { return run.product }
  }

  none
}
