// Draws shops that are so small that the model can try their every layout.
import random { Rng }
import ./deal { Block, Condition, Deal, EyeLevel, Goods, Share }
import ./model { Worth, every_grid, is_in, meets }
import ./placing { Apart, OnlyOn, Rule, RuleGoods, Together }
import ./shop { Product, Shelf, Shop }

// The figures are round, so that no earnings need rounding.
pub fn round_shop(seed: u64) -> Shop {
  var rng = random.new(seed)
  shelves = List.filled_by(2, at => Shelf {
    name: "Shelf {at}",
    width_mm: rng.between(200, 400),
    height_mm: rng.between(150, 260),
    depth_mm: rng.between(100, 300),
    eye_level: at == 0,
  })

  products = List.filled_by(4, at => Product {
    name: "Product {at}",
    category: if rng.chance(0.7) { "drinks" } else { "snacks" },
    brand: if rng.chance(0.5) { "Fizz" } else { "Leaf" },
    width_mm: rng.between(70, 190),
    height_mm: rng.between(80, 200),
    depth_mm: rng.between(60, 120),
    max_stack: rng.between(1, 2),
    margin: shop.Margin(rng.between(-1, 6)),
    sold_per_day: shop.Rate(rng.between(0, 5)),
    restock_days: rng.between(1, 2),
    staple: rng.chance(0.25),
  })

  deals = List.filled_by(rng.below(4), at => Deal {
    name: "Deal {at}",
    distributor: "Acme",
    payment: deal.Payment(rng.between(0, 300)),
    conditions: List.filled_by(
      rng.between(1, 2),
      _ => random_condition(products[rng.below(4)], edit rng),
    ),
  })

  Shop { shelves, products, deals, eye_level_lift_percent: [0, 25, 100][rng.below(3)] }
}

// The figures use all their decimals, in a currency with small numbers or one with large numbers.
pub fn uneven_shop(seed: u64) -> Shop {
  var store = round_shop(seed), rng = random.new(~seed)
  currency = [1, 100_000][rng.below(2)]
  store.eye_level_lift_percent = rng.between(0, 100)
  for edit product in store.products {
    product.margin = shop.Margin.units(rng.between(-10_000 * currency, 60_000 * currency))
    product.restock_days = rng.between(1, 14)
    product.sold_per_day = shop.Rate.units(rng.below(8_000 / product.restock_days))
  }

  for edit offer in store.deals {
    offer.payment = deal.Payment.units(rng.below(10_000 * currency))
  }

  store
}

// Any of the shelves may be at eye level, goods may have no brand, a staple may have the owner's
// own minimum, and a deal may pay at any interval. More shelves are narrower, so that every layout
// can still be tried.
pub fn varied_shop(seed: u64) -> Shop {
  var rng = random.new(seed)
  shelf_count = rng.between(1, 4)
  widest_mm = [700, 380, 270, 210][shelf_count - 1]
  shelves = List.filled_by(shelf_count, at => Shelf {
    name: "Shelf {at}",
    width_mm: rng.between(widest_mm / 2, widest_mm),
    height_mm: rng.between(150, 260),
    depth_mm: rng.between(100, 300),
    eye_level: rng.chance(0.4),
  })

  products = List.filled_by(rng.between(1, 6), at => varied_product(at, edit rng))
  deals = List.filled_by(rng.below(5), at => varied_deal(at, products, edit rng))
  Shop { shelves, products, deals, eye_level_lift_percent: max(0, rng.between(-25, 100)) }
}

fn varied_product(at: Int, edit rng: Rng) -> Product {
  staple = rng.chance(0.25)
  restock_days = rng.between(1, 14)
  Product {
    name: "Product {at}",
    category: if rng.chance(0.7) { "drinks" } else { "snacks" },
    brand: if rng.chance(0.3) { none } else if rng.chance(0.6) { "Fizz" } else { "Leaf" },
    width_mm: rng.between(70, 190),
    height_mm: rng.between(60, 200),
    depth_mm: rng.between(60, 120),
    max_stack: rng.between(1, 3),
    margin: shop.Margin.units(rng.between(-10_000, 60_000)),
    sold_per_day: shop.Rate.units(max(0, rng.between(-500, 8_000)) / restock_days),
    restock_days,
    staple,
    minimum_packs: if staple and rng.chance(0.5) { rng.between(1, 8) } else { none },
  }
}

// It pays up to 100.00 in 30 days, which is about what a facing earns.
fn varied_deal(at: Int, products: [Product], edit rng: Rng) -> Deal {
  every_days = [1, 7, 14, 30, 31, 90, 365][rng.below(7)]
  Deal {
    name: "Deal {at}",
    distributor: "Acme",
    payment: deal.Payment.units(rng.below(10_000) * every_days / 30),
    every_days,
    conditions: List.filled_by(
      [1, 1, 2, 3][rng.below(4)],
      _ => random_condition(products[rng.below(products.size)], edit rng),
    ),
  }
}

fn random_condition(product: Product, edit rng: Rng) -> Condition {
  goods = match rng.below(3) {
    kind if kind == 0 or product.brand is none => Goods { product: product.name }
    1 => Goods { brand: product.brand }
    else => Goods { brand: product.brand, category: product.category }
  }

  match rng.below(3) {
    0 => :eye_level(EyeLevel { goods, facings: rng.between(1, 2) })
    1 => :block(Block { goods, facings: rng.between(1, 3), eye_level: rng.chance(0.3) })
    else => :share(Share { goods, category: product.category, percent: rng.between(20, 100) })
  }
}

// Any of the placing rules may be there, or all of them.
pub fn ruled_shop(seed: u64) -> Shop {
  var store = varied_shop(seed), rng = random.new(~seed)
  has_fridge = rng.chance(0.4)
  for edit shelf in store.shelves { shelf.chilled = has_fridge and rng.chance(0.4) }
  for edit product in store.products {
    if has_fridge and rng.chance(0.6) {
      product.storage = if rng.chance(0.3) { :chilled } else { :either }
    }

    if rng.chance(0.2) { product.max_shelves = rng.between(1, 3) }
  }

  if rng.chance(0.4) { store.max_shelves = rng.between(1, 2) }
  for _ in 0..rng.below(5) {
    if random_rule(store, edit rng) is some(rule) { store.placing.push(rule) }
  }

  store
}

// One or two of the products are staples that are sold at a loss, with the owner's own minimum.
// Their facings hold more packs than the others', and may be needed for deals.
pub fn loss_shop(seed: u64) -> Shop {
  var rng = random.new(seed ^ 3)
  var store = if rng.chance(0.3) { ruled_shop(seed) } else { varied_shop(seed) }
  for _ in 0..2 {
    edit product = store.products[rng.below(store.products.size)]
    product = Product {
      ..product,
      height_mm: rng.between(50, 120),
      depth_mm: rng.between(50, 100),
      margin: shop.Margin.units(-rng.between(1, 10_000)),
      staple: true,
      minimum_packs: rng.between(1, 14),
    }
  }

  store
}

// Up to five deals, of which about half are signed. Most could be met alone, or few of these shops
// would have a plan.
pub fn signed_shop(seed: u64) -> Shop {
  var rng = random.new(seed ^ 1)
  var store = if rng.chance(0.3) { ruled_shop(seed) } else { varied_shop(seed) }
  grids = every_grid(store)
  store.deals = List.filled_by(rng.between(1, 5), at => varied_deal(at, store.products, edit rng))
  can_be_met = store.deals.map(
    offer => grids.any(
      grid => meets(store, grid, offer) and Worth.of(store, grid).sales is not none
    )
  )
  for at, edit offer in store.deals {
    offer.signed = rng.chance(if can_be_met[at] { 0.6 } else { 0.05 })
  }

  store
}

fn random_rule(store: Shop, edit rng: Rng) -> Rule? {
  goods = random_rule_goods(store, edit rng)
  match rng.below(3) {
    0 => {
      shelves = rng.sample(store.shelves, rng.between(1, store.shelves.size))
      :only_on(OnlyOn { goods, shelves: shelves.map(shelf => shelf.name) })
    }
    1 => :together(Together { goods, max_shelves: rng.between(1, 2) })
    else => {
      from = List
        .filled_by(3, _ => random_rule_goods(store, edit rng))
        .filter(
          others => not store.products.any(
            product => is_in(goods, product) and is_in(others, product)
          )
        )
      if from.is_empty() { none } else { :apart(Apart { goods, from }) }
    }
  }
}

fn random_rule_goods(store: Shop, edit rng: Rng) -> RuleGoods {
  product = store.products[rng.below(store.products.size)]
  match rng.below(4) {
    0 => RuleGoods { category: product.category }
    kind if kind == 1 or product.brand is none => RuleGoods { product: product.name }
    2 => RuleGoods { brand: product.brand }
    else => RuleGoods { brand: product.brand, category: product.category }
  }
}

pub fn with_random_rule(take store: Shop, edit rng: Rng) -> Shop {
  var changed = store
  at = rng.below(changed.products.size)
  match rng.below(6) {
    0 if changed.products[at].max_shelves is none and changed.max_shelves is none =>
      changed.products[at].max_shelves = rng.between(1, 3)
    1 if changed.products[at].storage is :either => changed.products[at].storage = if rng.chance(
      0.5
    ) {
      :chilled
    } else {
      :ambient
    }
    else => if random_rule(changed, edit rng) is some(rule) {
      changed.placing.insert(rng.between(0, changed.placing.size), rule)
    }
  }

  changed
}
