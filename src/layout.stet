// Where the packs stand, and the rules that any layout has to keep.
import ./misplaced { Misplaced, keeps_placing }
import ./sales { Stock }
import ./shop { Count, Product, Shelf, Shop }

// Packs of one product that stand side by side. `product` is its position in the shop's list. A
// facing is one pack's width of shelf, and holds `high` times `deep` packs.
pub data Run { product: Size, facings: Count, high: Count, deep: Count }

// One row for each of the shop's shelves. A row's runs stand left to right, with no gaps.
pub data Layout { rows: List<List<Run>> }

pub type Breach =
  | wrong_shelf_count
  | does_not_fit(shelf: Int)
  | misplaced(Misplaced)
  | staple_is_short(product: Int)

pub fn Run.packs(self) -> Int { @facings * @high * @deep }

pub fn Run.width_mm(self, shop: Shop) -> Int { @facings * shop.products[@product].width_mm }

pub spec fn fits(shop: Shop, shelf: Shelf, row: [Run]) -> Bool {
  (every run in row {
    shop.products.get(run.product) is some(pack)
      and run.high * pack.height_mm <= shelf.height_mm
      and run.deep * pack.depth_mm <= shelf.depth_mm
      and run.high <= pack.max_stack
  })
    and row.sum(run => run.facings * (shop.products.get(run.product)?.width_mm else 0))
      <= shelf.width_mm
}

pub spec fn all_fit(shop: Shop, layout: Layout) -> Bool {
  layout.rows.size == shop.shelves.size
    and every at, shelf in shop.shelves { fits(shop, shelf, layout.rows[at]) }
}

pub spec fn packs_of(product: Int, rows: [List<Run>]) -> Int {
  rows.sum(row => row.sum(run => if run.product == product {
    run.facings * run.high * run.deep
  } else {
    0
  }))
}

pub spec fn packs_at_eye_level(shop: Shop, product: Int, rows: [List<Run>]) -> Int {
  range_list(0, rows.size).sum(at => if shop.shelves.get(at)?.eye_level == true {
    packs_of(product, [rows[at]])
  } else {
    0
  })
}

// The days that the packs at eye level take to sell at their faster rate, and the days that the
// rest then take at the usual one, add up to the restocking interval or more. Both sides are
// multiplied by the faster rate.
spec fn lasts(product: Product, at_eye_level: Int, elsewhere: Int, lift: Int) -> Bool {
  (at_eye_level * 100 + elsewhere * (100 + lift)) * 1000
    >= product.restock_days * product.sold_per_day.units * (100 + lift)
}

spec fn is_protected(staple: Product, packs: Int, at_eye_level: Int, lift: Int) -> Bool {
  match staple.minimum_packs {
    some(owners) => packs >= owners
    none => packs > 0 and lasts(staple, at_eye_level, packs - at_eye_level, lift)
  }
}

// Each staple has the packs that the owner asked for, or else doesn't run out before it's
// restocked.
pub spec fn protects_staples(shop: Shop, layout: Layout) -> Bool {
  every at, product in shop.products {
    not product.staple
      or is_protected(
        product,
        packs_of(at, layout.rows),
        packs_at_eye_level(shop, at, layout.rows),
        shop.eye_level_lift_percent,
      )
  }
}

fn row_fits(shop: Shop, shelf: Shelf, row: [Run]) -> Bool {
  claim result == fits(shop, shelf, row)

  row.all(
    run => shop.products.get(run.product) is some(pack)
      and run.high <= min(pack.max_stack, shelf.height_mm / pack.height_mm)
      and run.deep <= shelf.depth_mm / pack.depth_mm
  ) and row.sum(run => run.width_mm(shop)) <= shelf.width_mm
}

pub fn Layout.stock(self, shop: Shop, product: Int) -> Stock {
  require @rows.size == shop.shelves.size
  claim result.at_eye_level + result.elsewhere == packs_of(product, @rows)
  claim result.at_eye_level == packs_at_eye_level(shop, product, @rows)

  var stock = Stock {}
  for at, row in @rows {
    packs = row.sum(run => if run.product == product { run.packs() } else { 0 })
    if shop.shelves[at].eye_level { stock.at_eye_level += packs } else { stock.elsewhere += packs }
  }

  stock
}

// Fails with the first rule that the layout breaks.
pub fn Layout.check_rules(self, shop: Shop) fails Breach {
  spec may_stand = all_fit(shop, self) and keeps_placing(shop, self)
  claim succeeds == (may_stand and protects_staples(shop, self))
  claim (fails :misplaced(_)) == (all_fit(shop, self) and not keeps_placing(shop, self))
  claim if fails :misplaced(found) { found.is_true_of(shop, @rows) }
  claim (fails :staple_is_short(_)) == (may_stand and not protects_staples(shop, self))

  if @rows.size != shop.shelves.size { fail Breach.wrong_shelf_count }
  for at, shelf in shop.shelves {
    if not row_fits(shop, shelf, @rows[at]) { fail Breach.does_not_fit(at) }
  }

  if misplaced.find(shop, self) is some(found) { fail Breach.misplaced(found) }
  for at, product in shop.products {
    stock = @stock(shop, at)
    if stock.packs() < product.minimum(stock, shop.eye_level_lift_percent) {
      fail Breach.staple_is_short(at)
    }
  }
}
