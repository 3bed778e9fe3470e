// What the owner enters. The ranges are far beyond any shop's, and are there so that no sum or
// product can overflow.
import json { Json }
import unicode
import ./deal { Deal }
import ./placing { Rule, Storage }
import ./positions
import ./sales { Stock, exact_demand }
import ./spelling

pub type Name = Text where not it.is_blank(), "can't be blank"
pub type Millimeters = Int where 1 <= it <= 10_000
pub type Count = Int where 1 <= it <= 10_000
pub type Days = Int where 1 <= it <= 3_660
pub type Packs = Int where 1 <= it <= 100_000_000
pub type Lift = Int where 0 <= it <= 100
pub type Rate = Decimal(3) where 0 <= it <= 10_000

// A margin is negative for a product that's sold at a loss.
pub type Margin = Decimal(4) where -1_000_000 <= it <= 1_000_000

pub const max_entries = 100_000

pub data Shelf {
  name: Name,
  width_mm: Millimeters,
  height_mm: Millimeters,
  depth_mm: Millimeters,
  eye_level: Bool = false,
  chilled: Bool = false,
}

pub data Product {
  name: Name,
  category: Name,
  brand: Name? = none,
  width_mm: Millimeters,
  height_mm: Millimeters,
  depth_mm: Millimeters,
  max_stack: Count = 1,  // How many packs may stand on top of each other.
  margin: Margin,
  sold_per_day: Rate,
  restock_days: Days,
  staple: Bool = false,
  minimum_packs: Packs? = none,
  storage: Storage = :ambient,
  max_shelves: Count? = none,  // Replaces the shop's limit, whether it's higher or lower.
} where staple or minimum_packs is none, "only a staple can have minimum_packs"

pub data Shop {
  shelves: List<Shelf>,
  products: List<Product>,
  deals: List<Deal> = [],
  eye_level_lift_percent: Lift = 0,  // How much faster a product sells from eye level.
  max_shelves: Count? = none,        // The most shelves that any one product may stand on.
  placing: List<Rule> = [],
}
  where max(max(shelves.size, products.size), max(deals.size, placing.size)) <= max_entries,
    "a list has over 100,000 entries"

pub Shop is Json

// A slip in the shop's names, which would make the plan wrong or ambiguous. A `path` says
// where in the placing rules it is, as in `placing[0].goods`.
pub type Mistake =
  | repeated_name(Text)
  | two_spellings(Text, Text)
  | unknown_goods(deal: Text)
  | unknown_rule_goods(path: Text)
  | unknown_shelf(path: Text, name: Text)
  | on_both_sides(path: Text, product: Text)

pub Mistake is Shown {
  fn text(self) -> Text {
    match self {
      :repeated_name(name) => "the name \"{name}\" is used twice"
      :two_spellings(first, second) =>
        "\"{spelling.with_codes(first)}\" is also spelled \"{spelling.with_codes(second)}\""
      :unknown_goods(name) => "a condition of the deal \"{name}\" matches none of the products"
      :unknown_rule_goods(path) => "\"{path}\": matches none of the products"
      :unknown_shelf(path, name) => "\"{path}\": no shelf is named \"{name}\""
      :on_both_sides(path, name) => "\"{path}\": \"{name}\" is on both sides of the rule"
    }
  }
}

// Unknown fields are refused, since a misspelled "staple" would leave a staple unprotected.
pub fn Shop.from_json(source: [u8]) -> Shop fails json.Error { json.decode_strict<Shop>(source) }

pub fn Shelf.packs_high(self, product: Product) -> Int {
  min(product.max_stack, @height_mm / product.height_mm)
}

pub fn Shelf.packs_deep(self, product: Product) -> Int { @depth_mm / product.depth_mm }

// The packs that one facing of the product holds here, or 0 if it doesn't fit.
pub fn Shelf.capacity(self, product: Product) -> Int {
  if product.width_mm > @width_mm { 0 } else { @packs_high(product) * @packs_deep(product) }
}

// Whether any shelf is large enough for the product, whatever the placing rules say.
pub fn Shop.has_shelf_for(self, product: Product) -> Bool {
  @shelves.any(shelf => shelf.capacity(product) > 0)
}

// The positions of the deals that the owner has signed.
pub fn Shop.signed_deals(self) -> List<Int> {
  claim every deal: Int { result.has(deal) == (@deals.get(deal)?.signed == true) }

  positions.matching(@deals, offer => offer.signed)
}

// For each of the shop's deals, whether it's signed or is this one.
pub fn Shop.signed_with(self, deal: Int) -> List<Bool> {
  claim result.size == @deals.size
  claim every at, is_included in result { is_included == (at == deal or @deals[at].signed) }

  List.filled_by(@deals.size, at => at == deal or @deals[at].signed)
}

// The same shop, with every deal as an open offer.
pub fn Shop.with_nothing_signed(self) -> Shop {
  Shop { ..self, deals: @deals.map(offer => Deal { ..offer, signed: false }) }
}

// The fewest packs of this product that a plan may put out in all, if it has as many at eye level
// as `stock` does.
pub fn Product.minimum(self, stock: Stock, lift: Lift) -> Int {
  claim (result > 0) == @staple and result >= 0
  claim if @minimum_packs is some(packs) { result == packs }

  // Otherwise a staple has all that customers want until it's restocked, and no pack more.
  spec pack = 100_000 * (100 + lift)
  claim if @staple and @minimum_packs is none {
    result * pack >= exact_demand(self, stock, lift)
      and (result == 1 or (result - 1) * pack < exact_demand(self, stock, lift))
  }

  if not @staple { return 0 }
  @minimum_packs else max(1, sales.packs_wanted(self, stock, lift))
}

// Whether it's a staple that's sold at a loss, and has the owner's own minimum. Every other product
// has full facings.
pub fn Product.is_trimmed(self) -> Bool { @minimum_packs is not none and @margin < 0 }

pub spec fn Shop.has_distinct_products(self) -> Bool {
  every later in 0..@products.size {
    every at in 0..later { @products[at].name != @products[later].name }
  }
}

spec fn has_one_spelling(labels: [Name]) -> Bool {
  every first in labels {
    every second in labels {
      spelling.key(first) != spelling.key(second) or first == second
    }
  }
}

// A deal can't count the wrong goods, or overlook a rival, through a slip in a name.
pub spec fn Shop.has_clear_names(self) -> Bool {
  @has_distinct_products()
    and has_one_spelling(@products.map(product => product.category))
    and has_one_spelling(@products.filter_map(product => product.brand))
}

pub fn Shop.check_names(self) fails Mistake {
  claim if succeeds { @has_clear_names() }

  check_distinct(@shelves.map(shelf => shelf.name))
  check_distinct(@products.map(product => product.name))
  check_spelling(@products.map(product => product.category))
  check_spelling(@products.filter_map(product => product.brand))
  check_distinct(@deals.map(offer => offer.name))
  for offer in @deals {
    for condition in offer.conditions {
      if not @products.any(product => condition.is_helped_by(product)) {
        @check_unseen_slips(condition.goods().brand, condition.goods().category)
        if condition is :share(wanted) { @check_unseen_slips(none, wanted.category) }
        fail Mistake.unknown_goods(offer.name)
      }
    }
  }

  placing.check_names(self)
}

// A deal or a rule that misspells a brand or a category matches no product, and is refused for
// that. But if the slip can't be seen, the owner has to be shown it.
pub fn Shop.check_unseen_slips(self, brand: Name?, category: Name?) fails Mistake {
  for product in @products {
    for (known, named) in [(product.brand, brand), (some(product.category), category)] {
      if known is some(first)
          and named is some(second)
          and first != second
          and spelling.has_unseen(first + second)
          and spelling.key(first) == spelling.key(second) {
        fail Mistake.two_spellings(first, second)
      }
    }
  }
}

fn check_distinct(names: [Name]) {
  claim if succeeds {
    every later in 0..names.size {
      every at in 0..later { names[at] != names[later] }
    }
  }

  var seen = Set<Text>()
  for name in names {
    if not seen.add(unicode.name_key(name)) { fail Mistake.repeated_name(name) }
  }
}

// "Drinks" beside "drinks" would split a category in two, and overstate a brand's share of it.
fn check_spelling(labels: [Name]) {
  claim if succeeds { has_one_spelling(labels) }

  var spellings = Map<Text, Text>()
  for at, label in labels {
    invariant every earlier in 0..at {
      spellings.get(spelling.key(labels[earlier])) == labels[earlier]
    }

    first = spellings.get_or_insert(spelling.key(label), label)
    if first != label { fail Mistake.two_spellings(first, label) }
  }
}
