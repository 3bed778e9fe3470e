part of draft

proof fn one_shelf_changes(
  shop: Shop,
  before: [List<Slot>],
  after: [List<Slot>],
  shelf: Int,
  product: Int,
) {
  require 0 <= shelf < before.size == after.size
  require every at in 0..before.size { at == shelf or before[at] == after[at] }

  spec added = packs_in(after, shelf, product) - packs_in(before, shelf, product)
  claim every eye_level: Bool {
    packs_at(shop, after, product, eye_level)
      == packs_at(shop, before, product, eye_level)
        + if is_eye_level(shop, shelf) == eye_level { added } else { 0 }
  }
}
