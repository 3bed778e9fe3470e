// A layout that's being worked on. It keeps the totals that a search asks for after each change,
// and can take changes back. It counts every facing as full. The trim module knows what's really
// put out, and the rows module makes the finished layout.
part proofs/draft

import random { Rng }
import ./conditions { is_eye_level }
import ./layout { Layout }
import ./occupancy { Occupancy }
import ./placing
import ./positions
import ./sales { Money, Stock }
import ./shop { Product, Shelf, Shop }

// One product on one shelf, by their positions in the shop's lists.
pub data Place { shelf: Int, product: Int }

// What stands in a place. `capacity` is the packs in a full facing, or 0 if the product doesn't fit
// or may never stand there.
pub data Slot { capacity: Int, facings: Int = 0 }

// One product's totals over all the shelves.
pub data Holding { facings: Int = 0, full_stock: Stock = Stock {}, full_earnings: Money = 0 }

type Change { shelf: Int, product: Int, facings: Int }

pub type Draft {
  pub readonly shop: Frozen<Shop>,
  pub readonly slots: List<List<Slot>>,  // By shelf, and then by product.
  pub readonly free_mm: List<Int>,
  pub readonly holdings: List<Holding>,
  pub readonly full_earnings: Money = 0,
  pub readonly run_count: Int = 0,
  pub readonly has_rules: Bool,  // Whether a placing rule could ever keep a product off a shelf.
  pub readonly trimmed_staples: List<Int>,
  occupancy: Occupancy,
  journal: List<Change> = [],
}
  claim @slots.size == @shop.shelves.size and @holdings.size == @shop.products.size
  claim every shelf, slots in @slots {
    slots.size == @shop.products.size and every product, slot in slots {
      slot.capacity == allowed_capacity(@shop, @shop.shelves[shelf], @shop.products[product])
        and (slot.facings == 0 or (slot.facings > 0 and slot.capacity > 0))
    }
  }

  // The totals are never out of date.
  claim every product, holding in @holdings {
    holding.facings == @slots.sum(slots => slots.get(product)?.facings else 0)
      and holding.full_stock.at_eye_level == packs_at(@shop, @slots, product, true)
      and holding.full_stock.elsewhere == packs_at(@shop, @slots, product, false)
  }
  claim every product, holding in @holdings {
    holding.full_earnings
      == sales.earnings(@shop.products[product], holding.full_stock, @shop.eye_level_lift_percent)
  }
  claim @full_earnings.units == @holdings.sum(holding => holding.full_earnings.units)
  claim @trimmed_staples == range_list(0, @holdings.size)
    .filter(at => @shop.products.get(at) is some(product) and product.is_trimmed())
  claim every method { @shop == old @shop }

// A product's packs on the shelves that are at eye level, or on those that aren't.
spec fn packs_at(shop: Shop, slots: [List<Slot>], product: Int, eye_level: Bool) -> Int {
  range_list(0, slots.size)
    .sum(at => if is_eye_level(shop, at) == eye_level { packs_in(slots, at, product) } else { 0 })
}

pub spec fn packs_in(slots: [List<Slot>], shelf: Int, product: Int) -> Int {
  if slots.get(shelf)?.get(product) is some(slot) { slot.facings * slot.capacity } else { 0 }
}

fn allowed_capacity(shop: Shop, shelf: Shelf, product: Product) -> Int {
  if placing.allows(shop, shelf, product) { shelf.capacity(product) } else { 0 }
}

pub fn Draft.empty(shop: Shop) -> Draft {
  slots = shop.shelves.map(shelf => shop.products.map(product => Slot {
    capacity: allowed_capacity(shop, shelf, product),
  }))

  occupancy = Occupancy(shop, slots)
  Draft {
    shop: Frozen.of(shop),
    slots,
    free_mm: shop.shelves.map(shelf => Int(shelf.width_mm)),
    holdings: List.filled(shop.products.size, Holding {}),
    has_rules: occupancy.has_groups()
      or shop.shelves.any(
        shelf => shop.products.any(
          product => shelf.capacity(product) > 0 and not placing.allows(shop, shelf, product)
        )
      ),
    trimmed_staples: positions.matching(shop.products, product => product.is_trimmed()),
    occupancy,
  }
}

// As much of the layout as the shop's placing rules allow, which is all of it if it keeps them.
pub fn Draft.allowed_part(shop: Shop, layout: Layout) -> Draft {
  claim result.shop == shop

  var draft = Draft.empty(shop)
  for shelf, row in layout.rows {
    for run in row {
      draft.adjust(shelf, run.product, min(run.facings, draft.room_for(shelf, run.product)))
    }
  }

  draft.keep_changes()
  draft
}

// Whether the product could join this shelf, and keep the placing rules, if there were free width.
pub fn Draft.admits(self, shelf: Int, product: Int) -> Bool {
  @slots[shelf][product].capacity > 0 and (not @has_rules or @occupancy.admits(shelf, product))
}

pub fn Draft.has_room(self, shelf: Int, product: Int) -> Bool {
  @shop.products[product].width_mm <= @free_mm[shelf] and @admits(shelf, product)
}

// How many more facings of the product this shelf could take.
pub fn Draft.room_for(self, shelf: Int, product: Int) -> Int {
  if @has_room(shelf, product) { @free_mm[shelf] / @shop.products[product].width_mm } else { 0 }
}

// The products that have a facing on this shelf.
pub fn Draft.products_on(self, shelf: Int) -> List<Int> {
  claim every product in result {
    @slots[shelf].get(product) is some(slot) and slot.facings > 0
  }

  claim every product, slot in @slots[shelf] {
    result.count(each => each == product) == if slot.facings > 0 { 1 } else { 0 }
  }

  var products = List<Int>()
  for product, slot in @slots[shelf] {
    invariant every at, other in @slots[shelf] {
      products.count(each => each == at) == if at < product and other.facings > 0 { 1 } else { 0 }
    }

    if slot.facings > 0 { products.push(product) }
  }

  products
}

// The packs in the product's full facings, if it had this many more on the shelf.
pub fn Draft.full_stock_after(self, shelf: Int, product: Int, facings: Int) -> Stock {
  packs = facings * @slots[shelf][product].capacity
  var stock = @holdings[product].full_stock
  if @shop.shelves[shelf].eye_level {
    stock.at_eye_level += packs
  } else {
    stock.elsewhere += packs
  }

  stock
}

// A trimmed staple puts out about its minimum however many facings it has, so they count as
// nothing.
fn Draft.change_in_earnings(self, shelf: Int, product: Int, facings: Int) -> Money {
  goods = @shop.products[product]
  if goods.is_trimmed() { return 0 }
  sales.earnings(goods, @full_stock_after(shelf, product, facings), @shop.eye_level_lift_percent)
    - @holdings[product].full_earnings
}

// What one more facing would add to the earnings.
pub fn Draft.gain(self, shelf: Int, product: Int) -> Money {
  @change_in_earnings(shelf, product, 1)
}

// What one facing fewer would take from the earnings.
pub fn Draft.loss(self, shelf: Int, product: Int) -> Money {
  -@change_in_earnings(shelf, product, -1)
}

// What these deals pay.
pub fn Draft.payments(self, deals: [Int]) -> Money {
  deals.sum(deal => @shop.deals[deal].period_payment())
}

// The product's facings on each shelf.
pub fn Draft.facings_by_shelf(self, product: Int) -> List<Int> {
  proved require 0 <= product < @holdings.size
  claim never panics

  @slots.map(slots => slots[product].facings)
}

// Whether the product has just these facings on each shelf. It's quicker than listing them.
pub fn Draft.has_facings(self, product: Int, facings: [Int]) -> Bool {
  proved require 0 <= product < @holdings.size
  claim result == (facings == @facings_by_shelf(product))

  if facings.size != @slots.size { return false }
  for shelf, slots in @slots {
    if slots[product].facings != facings[shelf] { return false }
  }

  true
}

// The width that a product takes up over all the shelves.
pub fn Draft.width_mm(self, product: Int) -> Int {
  @holdings[product].facings * @shop.products[product].width_mm
}

// The only difference is this many more facings of one product on one shelf.
pub spec fn Draft.differs_from(
  self,
  before: Draft,
  shelf: Int,
  product: Int,
  facings: Int,
) -> Bool {
  @shop == before.shop
    and 0 <= shelf < @slots.size
    and 0 <= product < @holdings.size
    and (every at, slots in @slots {
      every other, slot in slots {
        slot.facings
          == before.slots[at][other].facings
            + if at == shelf and other == product { facings } else { 0 }
      }
    })
    and (every other, holding in @holdings {
      other == product or holding == before.holdings[other]
    })
    and @holdings[product].facings == before.holdings[product].facings + facings
    and @holdings[product].full_stock.at_eye_level
      == before.holdings[product].full_stock.at_eye_level
        + (if @shop.shelves[shelf].eye_level {
          facings * @slots[shelf][product].capacity
        } else {
          0
        })
    and @holdings[product].full_stock.elsewhere
      == before.holdings[product].full_stock.elsewhere
        + (if @shop.shelves[shelf].eye_level {
          0
        } else {
          facings * @slots[shelf][product].capacity
        })
}

// Adds facings, or removes them if the number is negative.
pub fn Draft.adjust(edit self, shelf: Int, product: Int, facings: Int) {
  claim @differs_from(old self, shelf, product, facings)

  @apply(shelf, product, facings)
  @journal.push(Change { shelf, product, facings })
}

pub fn Draft.remove_product(edit self, product: Int) {
  for shelf in 0..@slots.size {
    facings = @slots[shelf][product].facings
    if facings > 0 { @adjust(shelf, product, -facings) }
  }
}

// Products with the same answer are those that a placing rule keeps together, or apart from others.
pub fn Draft.group_of(self, product: Int) -> Int? { @occupancy.tightest_group(product) }

// Takes away whatever the placing rules say can't stay if this product is to join the shelf.
pub fn Draft.make_way(edit self, shelf: Int, product: Int, edit rng: Rng) {
  while @occupancy.blocker(shelf, product, edit rng) is some(found) {
    for other in found.products {
      facings = @slots[found.shelf][other].facings
      if facings > 0 { @adjust(found.shelf, other, -facings) }
    }
  }
}

fn Draft.apply(edit self, shelf: Int, product: Int, facings: Int) {
  require @slots[shelf][product].facings + facings >= 0
  require facings == 0 or @slots[shelf][product].capacity > 0

  spec before = @slots
  goods = @shop.products[product]
  full_stock = @full_stock_after(shelf, product, facings)
  full_earnings = sales.earnings(goods, full_stock, @shop.eye_level_lift_percent)
  @full_earnings += full_earnings - @holdings[product].full_earnings
  @holdings[product] = Holding {
    facings: @holdings[product].facings + facings,
    full_stock,
    full_earnings,
  }

  @free_mm[shelf] -= facings * goods.width_mm

  had = @slots[shelf][product].facings
  @slots[shelf][product].facings = had + facings
  new_runs = (had + facings).sign() - had.sign()
  @run_count += new_runs
  if @has_rules and new_runs != 0 { @occupancy.count_run(shelf, product, new_runs) }
  prove every other in 0..@holdings.size {
    packs_at(@shop, @slots, other, true) == @holdings[other].full_stock.at_eye_level
      and packs_at(@shop, @slots, other, false) == @holdings[other].full_stock.elsewhere
  } by {
    one_shelf_changes(@shop, before, @slots, shelf, other)
  }
}

// The shelves that were changed since changes were last kept.
pub fn Draft.changed_shelves(self) -> List<Int> {
  var shelves = List<Int>()
  for change in @journal { shelves.push_unique(change.shelf) }
  shelves
}

pub fn Draft.keep_changes(edit self) { @journal.clear() }

// Takes back every change since they were last kept.
pub fn Draft.undo_changes(edit self) {
  while @journal.pop() is some(change) { @apply(change.shelf, change.product, -change.facings) }
}
