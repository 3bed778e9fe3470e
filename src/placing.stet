// The owner's rules on where goods may stand.
import ./shop { Product, Shelf, Shop }

// Whether a product stands only on shelves that aren't chilled, only on those that are, or on both.
pub type Storage = ambient | chilled | either

pub table suits(storage: Storage, is_chilled: Bool) -> Bool {
  :ambient | true  => false
  :chilled | false => false
  _        | _     => true
}

// Whether the rules let the product stand on this shelf, if nothing else stands anywhere.
pub fn allows(_shop: Shop, shelf: Shelf, product: Product) -> Bool {
  suits(product.storage, shelf.chilled)
}
