// Tracks the placing rules that depend on what else is on the shelves. This only steers the search.
// Whether a layout keeps the rules is decided by the misplaced module.
import random { Rng }
import ./draft { Slot }
import ./placing { RuleGoods }
import ./positions
import ./shop { Shop }

// The products that some rules' goods have, and what all those rules ask of them.
data Group { products: List<Int>, max_shelves: Int, apart_from: List<Int> = [] }

// Where goods could stand, if nothing else stood anywhere. Many rules may name the same goods.
type Reach { shop: read Shop, slots: [List<Slot>], known: Map<RuleGoods, List<Int?>> = Map() }

// For each shelf, the width of the narrowest of the goods that may stand there.
fn Reach.narrowest_mm(edit self, goods: RuleGoods) -> List<Int?> {
  if @known.get(goods) is some(widths) { return widths }

  products = positions.matching(@shop.products, product => goods.includes(product))
  widths = @slots.map(
    slots => products
      .filter(at => slots[at].capacity > 0)
      .map(at => Int(@shop.products[at].width_mm))
      .min()
  )
  @known[goods] = widths
  widths
}

fn Reach.shelf_count(edit self, goods: RuleGoods) -> Int {
  @narrowest_mm(goods).count(width_mm => width_mm is not none)
}

// Whether any shelf could hold one of the goods beside one of the others.
fn Reach.could_meet(edit self, goods: RuleGoods, others: RuleGoods) -> Bool {
  ours = @narrowest_mm(goods)
  theirs = @narrowest_mm(others)
  for at, shelf in @shop.shelves {
    if ours[at] is some(left) and theirs[at] is some(right) and left + right <= shelf.width_mm {
      return true
    }
  }

  false
}

// Rules about the same goods share a group, so however many rules there are, a product is in at
// most four groups.
type Groups {
  all: List<Group> = [],
  by_goods: Map<RuleGoods, Int> = Map(),
  by_product: List<List<Int>>,
}

// A rule that could never keep a product off a shelf is left out, since even that would change the
// search's random steps. `slots` says where each product may stand.
fn Groups.of(shop: Shop, slots: [List<Slot>]) -> Groups {
  var groups = Groups { by_product: List.filled(shop.products.size, List<Int>()) }
  var reach = Reach { shop, slots }
  for product in shop.products {
    if placing.shelf_limit(shop, product) is some(limit) {
      groups.limit(edit reach, RuleGoods { product: product.name }, limit)
    }
  }

  for rule in shop.placing {
    match rule {
      :only_on(_) => {}
      :apart(apart) => for others in apart.from { groups.separate(edit reach, apart.goods, others) }
      :together(together) => groups.limit(edit reach, together.goods, together.max_shelves)
    }
  }

  groups
}

fn Groups.limit(edit self, edit reach: Reach, goods: RuleGoods, max_shelves: Int) {
  if max_shelves >= reach.shelf_count(goods) { return }
  group = @find_or_add(reach.shop, goods)
  @all[group].max_shelves = min(@all[group].max_shelves, max_shelves)
}

fn Groups.separate(edit self, edit reach: Reach, goods: RuleGoods, others: RuleGoods) {
  if not reach.could_meet(goods, others) { return }
  first = @find_or_add(reach.shop, goods)
  second = @find_or_add(reach.shop, others)
  @all[first].apart_from.push_unique(second)
  @all[second].apart_from.push_unique(first)
}

fn Groups.find_or_add(edit self, shop: Shop, goods: RuleGoods) -> Int {
  if @by_goods.get(goods) is some(known) { return known }

  group = @all.size
  products = positions.matching(shop.products, product => goods.includes(product))
  for product in products { @by_product[product].push(group) }
  @all.push(Group { products, max_shelves: shop.shelves.size })
  @by_goods[goods] = group
  group
}

pub type Occupancy {
  groups: Frozen<Groups>,
  runs: List<List<Int>>,     // By shelf, and then by group.
  clashes: List<List<Int>>,  // Likewise, the groups there that it has to be apart from.
  shelf_counts: List<Int>,   // By group, the shelves that have a run of it.
}

// Every shelf starts empty.
pub fn Occupancy.new(shop: Shop, slots: [List<Slot>]) -> Occupancy {
  groups = Groups.of(shop, slots)
  zeros = List.filled(groups.all.size, 0)
  Occupancy {
    groups: Frozen.of(groups),
    runs: List.filled(shop.shelves.size, zeros),
    clashes: List.filled(shop.shelves.size, zeros),
    shelf_counts: zeros,
  }
}

// Whether the product may join what's on this shelf.
pub fn Occupancy.admits(self, shelf: Int, product: Int) -> Bool {
  @groups.by_product[product].all(
    group => @clashes[shelf][group] == 0 and not @is_at_limit(shelf, group)
  )
}

// Without groups, nothing that stands on the shelves can keep a product off one.
pub fn Occupancy.has_groups(self) -> Bool { not @groups.all.is_empty() }

// Of the product's groups, the one that's held to the fewest shelves. One that it shares with other
// products comes first.
pub fn Occupancy.tightest_group(self, product: Int) -> Int? {
  @groups.by_product[product].min_by(
    group => (@groups.all[group].products.size == 1, @groups.all[group].max_shelves)
  )
}

// Products that would all have to leave a shelf. Some of them may not be on it.
pub data Blocker { shelf: Int, products: List<Int> }

// Something that keeps the product off this shelf: goods there that it has to be apart from, or its
// own kind on one of the shelves that they already take up.
pub fn Occupancy.blocker(self, shelf: Int, product: Int, edit rng: Rng) -> Blocker? {
  for group in @groups.by_product[product] {
    if @groups.all[group].apart_from.first_where(other => @runs[shelf][other] > 0) is some(other) {
      return Blocker { shelf, products: @groups.all[other].products }
    }

    if @is_at_limit(shelf, group) {
      taken = positions.matching(@runs, runs => runs[group] > 0)
      return Blocker { shelf: taken[rng.below(taken.size)], products: @groups.all[group].products }
    }
  }

  none
}

// Whether this shelf would be one too many for the group.
fn Occupancy.is_at_limit(self, shelf: Int, group: Int) -> Bool {
  @runs[shelf][group] == 0 and @shelf_counts[group] >= @groups.all[group].max_shelves
}

// `change` is 1 if the product starts a run on this shelf, and -1 if its run there is gone.
pub fn Occupancy.count_run(edit self, shelf: Int, product: Int, change: Int) {
  for group in @groups.by_product[product] {
    was_there = @runs[shelf][group] > 0
    @runs[shelf][group] += change
    if was_there == (@runs[shelf][group] > 0) { continue }
    @shelf_counts[group] += change
    for other in @groups.all[group].apart_from { @clashes[shelf][other] += change }
  }
}
