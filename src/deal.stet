// A distributor's offer: money for a display that meets all of its conditions.
import json { Json }
import ./sales { Money, period_days }
import ./shop { Count, Days, Name, Product }

pub type Payment = Money where 0 <= it <= 1_000_000_000
pub type Percent = Int where 1 <= it <= 100
pub type Conditions = List<Condition> where it.size > 0, "needs at least one condition"

// The packs that count toward a condition: one product, a brand, or a brand within one category.
pub data Goods { product: Name? = none, brand: Name? = none, category: Name? = none }
  where if product is none { brand is not none } else { brand is none and category is none },
    "needs a product, a brand, or a brand and a category"

pub type Condition = eye_level(EyeLevel) | block(Block) | share(Share)

// At least this many facings on shelves at eye level.
pub data EyeLevel { goods: Goods, facings: Count }

// At least this many facings side by side on one shelf, with nothing else between them.
pub data Block { goods: Goods, facings: Count, eye_level: Bool = false }

// At least this much of the width that a category's packs take up.
pub data Share { goods: Goods, category: Name, percent: Percent }

pub Condition is Json { tag = :member("type") }

pub data Deal {
  name: Name,
  distributor: Name,
  payment: Payment,
  every_days: Days = period_days,
  conditions: Conditions,
  signed: Bool = false,  // The owner is bound by it, so every plan has to meet it.
}

// The payment over the period that earnings are counted for.
pub fn Deal.period_payment(self) -> Money {
  // It's rounded down, so a deal is never credited with more than it pays.
  claim result >= 0
  claim result.units * @every_days <= @payment.units * 30 < (result.units + 1) * @every_days

  Money.units(@payment.units * period_days / @every_days)
}

pub fn Goods.includes(self, product: Product) -> Bool {
  if @product is some(name) { return product.name == name }
  product.brand == @brand and (@category is none or @category == product.category)
}

pub fn Condition.goods(self) -> Goods {
  match self {
    :eye_level(wanted) => wanted.goods
    :block(wanted) => wanted.goods
    :share(wanted) => wanted.goods
  }
}

// Whether this product's packs count toward the condition.
pub fn Condition.is_helped_by(self, product: Product) -> Bool {
  match self {
    :eye_level(wanted) => wanted.goods.includes(product)
    :block(wanted) => wanted.goods.includes(product)
    :share(wanted) => wanted.goods.includes(product) and product.category == wanted.category
  }
}
