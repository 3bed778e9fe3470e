// What the owner enters. The ranges are far beyond any shop's, and are there so that no sum or
// product can overflow.
part names

import json { Json }
import unicode
import ./deal { Condition, Deal }
import ./placing { Rule, RuleGoods, Storage }
import ./positions
import ./sales { Stock, exact_demand }

pub type Name = Text where not it.is_blank(), "can't be blank"
pub type Millimeters = Int where 1 <= it <= 10_000
pub type Count = Int where 1 <= it <= 10_000
pub type Days = Int where 1 <= it <= 3_660
pub type Packs = Int where 1 <= it <= 100_000_000
pub type Lift = Int where 0 <= it <= 100
pub type Rate = Decimal(3) where 0 <= it <= 10_000

// A margin is negative for a product that's sold at a loss.
pub type Margin = Decimal(4) where -1_000_000 <= it <= 1_000_000

pub const max_entries = 100_000

pub data Shelf {
  name: Name,
  width_mm: Millimeters,
  height_mm: Millimeters,
  depth_mm: Millimeters,
  eye_level: Bool = false,
  chilled: Bool = false,
}

pub data Product {
  name: Name,
  category: Name,
  brand: Name? = none,
  width_mm: Millimeters,
  height_mm: Millimeters,
  depth_mm: Millimeters,
  max_stack: Count = 1,  // How many packs may stand on top of each other.
  margin: Margin,
  sold_per_day: Rate,
  restock_days: Days,
  staple: Bool = false,
  minimum_packs: Packs? = none,
  storage: Storage = :ambient,
  max_shelves: Count? = none,  // Replaces the shop's limit, whether it's higher or lower.
} where staple or minimum_packs is none, "only a staple can have minimum_packs"

pub data Shop {
  shelves: List<Shelf>,
  products: List<Product>,
  deals: List<Deal> = [],
  eye_level_lift_percent: Lift = 0,  // How much faster a product sells from eye level.
  max_shelves: Count? = none,        // The most shelves that any one product may stand on.
  placing: List<Rule> = [],
}
  where max(max(shelves.size, products.size), max(deals.size, placing.size)) <= max_entries,
    "a list has over 100,000 entries"

pub Shop is Json

// Unknown fields are refused, since a misspelled "staple" would leave a staple unprotected.
pub fn Shop.from_json(source: [u8]) -> Shop fails json.Error { json.decode_strict<Shop>(source) }

pub fn Shelf.packs_high(self, product: Product) -> Int {
  min(product.max_stack, @height_mm / product.height_mm)
}

pub fn Shelf.packs_deep(self, product: Product) -> Int { @depth_mm / product.depth_mm }

// The packs that one facing of the product holds here, or 0 if it doesn't fit.
pub fn Shelf.capacity(self, product: Product) -> Int {
  if product.width_mm > @width_mm { 0 } else { @packs_high(product) * @packs_deep(product) }
}

// Whether any shelf is large enough for the product, whatever the placing rules say.
pub fn Shop.has_shelf_for(self, product: Product) -> Bool {
  @shelves.any(shelf => shelf.capacity(product) > 0)
}

// The positions of the deals that the owner has signed.
pub fn Shop.signed_deals(self) -> List<Int> {
  claim every deal: Int { result.has(deal) == (@deals.get(deal)?.signed == true) }

  positions.matching(@deals, offer => offer.signed)
}

// For each of the shop's deals, whether it's signed or is this one.
pub fn Shop.signed_with(self, deal: Int) -> List<Bool> {
  claim result.size == @deals.size
  claim every at, is_included in result { is_included == (at == deal or @deals[at].signed) }

  List.filled_by(@deals.size, at => at == deal or @deals[at].signed)
}

// The same shop, with every deal as an open offer.
pub fn Shop.with_nothing_signed(self) -> Shop {
  Shop { ..self, deals: @deals.map(offer => Deal { ..offer, signed: false }) }
}

// The fewest packs of this product that a plan may put out in all, if it has as many at eye level
// as `stock` does.
pub fn Product.minimum(self, stock: Stock, lift: Lift) -> Int {
  claim (result > 0) == @staple and result >= 0
  claim if @minimum_packs is some(packs) { result == packs }

  // Otherwise a staple has all that customers want until it's restocked, and no pack more.
  spec pack = 100_000 * (100 + lift)
  claim if @staple and @minimum_packs is none {
    result * pack >= exact_demand(self, stock, lift)
      and (result == 1 or (result - 1) * pack < exact_demand(self, stock, lift))
  }

  if not @staple { return 0 }
  @minimum_packs else max(1, sales.packs_wanted(self, stock, lift))
}

// Whether it's a staple that's sold at a loss, and has the owner's own minimum. Every other product
// has full facings.
pub fn Product.is_trimmed(self) -> Bool { @minimum_packs is not none and @margin < 0 }
