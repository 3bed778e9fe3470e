// The owner's rules on where goods may stand.
import json { Json }
import ./shop { Count, Name, Product, Shelf, Shop, max_entries }

// Whether a product stands only on shelves that aren't chilled, only on those that are, or on both.
pub type Storage = ambient | chilled | either

// The products that a rule is about. They're named as in a deal, or by a category alone.
pub data RuleGoods { product: Name? = none, brand: Name? = none, category: Name? = none }
  where (product is none) == (brand is not none or category is not none),
    "needs a product, a brand, a category, or a brand and a category"

pub type ShelfNames = List<Name> where 1 <= it.size <= max_entries, "needs 1 to 100,000 shelves"
pub type GoodsList = List<RuleGoods> where 1 <= it.size <= max_entries, "needs 1 to 100,000 goods"

pub type Rule = only_on(OnlyOn) | apart(Apart) | together(Together)

// The goods stand on no other shelf.
pub data OnlyOn { goods: RuleGoods, shelves: ShelfNames }

// No shelf holds both the goods and any of the others.
pub data Apart { goods: RuleGoods, from: GoodsList }

// At most this many shelves hold any of the goods, which needn't be side by side.
pub data Together { goods: RuleGoods, max_shelves: Count }

pub Rule is Json { tag = :member("type") }

pub fn RuleGoods.includes(self, product: Product) -> Bool {
  if @product is some(name) { return product.name == name }
  (@brand is none or @brand == product.brand)
    and (@category is none or @category == product.category)
}

pub table suits(storage: Storage, is_chilled: Bool) -> Bool {
  :ambient | true  => false
  :chilled | false => false
  _        | _     => true
}

// Whether the rules let the product stand on this shelf, if nothing else stands anywhere.
pub fn allows(shop: Shop, shelf: Shelf, product: Product) -> Bool {
  suits(product.storage, shelf.chilled)
    and not shop.placing.any(
      rule => rule is :only_on(only)
        and only.goods.includes(product)
        and not only.shelves.has(shelf.name)
    )
}

// The most shelves that the product may stand on, if there's a limit.
pub fn shelf_limit(shop: Shop, product: Product) -> Count? {
  product.max_shelves else shop.max_shelves
}

// The same shop, where any product may stand wherever it fits.
pub fn without_rules(shop: Shop) -> Shop {
  claim result.placing.is_empty() and every product in result.products {
    shelf_limit(result, product) is none
      and every shelf in result.shelves { allows(result, shelf, product) }
  }

  Shop {
    ..shop,
    shelves: shop.shelves.map(shelf => Shelf { ..shelf, chilled: false }),
    products: shop.products.map(product => Product {
      ..product,
      storage: :ambient,
      max_shelves: none,
    }),
    max_shelves: none,
    placing: [],
  }
}
