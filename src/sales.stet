// How much a product sells and earns, given the packs that are put out for it.
//
// Shelves are filled once in each restocking interval. Customers buy at a steady rate until the
// packs run out. They buy faster while there are packs at eye level, and take those first.
import ./shop { Lift, Product }

pub type Money = Decimal(2)

// Earnings and payments are all compared over this many days.
pub const period_days = 30

// The packs of one product that are put out at each restocking.
pub data Stock { at_eye_level: Size = 0, elsewhere: Size = 0 }

pub fn Stock.packs(self) -> Int { @at_eye_level + @elsewhere }

// Sales are counted in parts of a pack, so small that a rate's thousandths can be multiplied or
// divided by the speed at eye level, `100 + lift` percent, with nothing left over.
fn parts_per_pack(lift: Lift) -> Int { 1000 * 100 * (100 + lift) }

// What customers want between two restockings, in parts of a pack.
fn wanted_per_interval(product: Product, stock: Stock, lift: Lift) -> Int {
  // Selling from eye level first comes to the usual sales plus the extra ones.
  claim result == exact_demand(product, stock, lift)

  speed = 100 + lift
  thousandths = product.sold_per_day.units * product.restock_days
  lifted_demand = thousandths * speed * speed
  if i128(stock.at_eye_level) * parts_per_pack(lift) >= lifted_demand { return lifted_demand }

  // Eye level sells out partway through the interval, and the usual rate applies to the rest of it.
  // Each pack there took as long to sell as `100 / speed` packs usually do.
  remaining_demand = thousandths * 100 * speed - stock.at_eye_level * 1000 * 100 * 100
  stock.at_eye_level * parts_per_pack(lift) + remaining_demand
}

// The exact sales between two restockings, in parts of a pack.
fn sold_per_interval(product: Product, stock: Stock, lift: Lift) -> Int {
  spec pack = parts_per_pack(lift)
  spec usual = product.sold_per_day.units * product.restock_days * pack / 1000
  spec stocked = (stock.at_eye_level + stock.elsewhere) * pack

  // Nothing is sold that isn't there, or that nobody wants.
  claim 0 <= result <= stocked
  claim result * 100 <= usual * (100 + lift)
  claim if stock.at_eye_level == 0 { result <= usual }

  // No usual sale is lost while there's a pack to sell.
  claim result >= min(usual, stocked)

  wanted = wanted_per_interval(product, stock, lift)
  Int(min(i128(wanted), i128(stock.packs()) * parts_per_pack(lift)))
}

// The packs that customers want between two restockings, times `100_000 * (100 + lift)`, which
// leaves no fraction. They're the usual sales and the extra ones. Of every `100 + lift` packs that
// sell from eye level, `lift` are extra.
pub spec fn exact_demand(product: Product, stock: Stock, lift: Lift) -> Int {
  wanted = product.sold_per_day.units * product.restock_days
  usual = wanted * 100 * (100 + lift)
  extra = min(stock.at_eye_level * 100_000, wanted * (100 + lift)) * lift
  usual + extra
}

// What's wanted sells, as far as the stock goes.
spec fn exact_sales(product: Product, stock: Stock, lift: Lift) -> Int {
  min(
    exact_demand(product, stock, lift),
    (stock.at_eye_level + stock.elsewhere) * 100_000 * (100 + lift),
  )
}

// What customers want between two restockings, rounded up to whole packs.
pub fn packs_wanted(product: Product, stock: Stock, lift: Lift) -> Int {
  spec pack = 100_000 * (100 + lift)
  claim (result - 1) * pack < exact_demand(product, stock, lift) <= result * pack

  wanted_per_interval(product, stock, lift).ceil_div(parts_per_pack(lift))
}

// Whether `amount` is `numerator / denominator`, rounded toward zero to a hundredth.
spec fn is_rounded_from(amount: Money, numerator: Int, denominator: Int) -> Bool {
  if numerator >= 0 {
    amount.units * denominator <= numerator * 100 < (amount.units + 1) * denominator
  } else {
    (amount.units - 1) * denominator < numerator * 100 <= amount.units * denominator
  }
}

// The margin that a product earns in one period, rounded once, toward zero.
pub fn earnings(product: Product, stock: Stock, lift: Lift) -> Money {
  // It's the exact sales of 30 days times the margin, and only that product is rounded.
  claim is_rounded_from(
    result,
    exact_sales(product, stock, lift) * 30 * product.margin.units,
    100_000 * (100 + lift) * product.restock_days * 10_000,
  )
  claim never panics
  claim if stock.packs() == 0 { result == 0 }

  sold = sold_per_interval(product, stock, lift)

  // A margin is in ten-thousandths, and money is in hundredths.
  earned = i128(sold * period_days) * product.margin.units
  Money.units(Int(earned / (parts_per_pack(lift) * product.restock_days * 100)))
}

// More packs never earn less, unless they're sold at a loss. Nor do the same packs at eye level.
pub proof fn more_never_earns_less(product: Product, fewer: Stock, more: Stock, lift: Lift) {
  require product.margin >= 0
  require fewer.at_eye_level <= more.at_eye_level
  require fewer.at_eye_level + fewer.elsewhere <= more.at_eye_level + more.elsewhere
  claim earnings(product, fewer, lift) <= earnings(product, more, lift)
}

pub proof fn only_a_margin_earns(product: Product, stock: Stock, lift: Lift) {
  claim if earnings(product, stock, lift) > 0 { product.margin > 0 }
}
