// One step of the search: take some packs off a few shelves, put back what's needed, and fill the
// gaps by earnings. The choices are partly random, so that repeated steps try different layouts.
import random { Rng }
import ./draft { Draft }
import ./needs { Needs, Staple }

const max_shelves_cleared = 3

// A facing that could be added. `worth` is its earnings per millimeter, times the random `bias`.
type Candidate { shelf: Int, product: Int, bias: F64, worth: F64 }

pub fn step(edit draft: Draft, needs: Needs, edit rng: Rng) {
  var opened = clear_some(edit draft, edit rng)
  if rng.chance(0.4) { force_in(edit draft, edit opened, edit rng) }
  restore_staples(edit draft, needs, edit rng)
  fill(edit draft, opened, 0.5 * rng.float(), edit rng)
}

// Clears part of a few shelves, and returns them.
pub fn clear_some(edit draft: Draft, edit rng: Rng) -> List<Int> {
  var shelves = List<Int>()
  for _ in 0..rng.between(1, max_shelves_cleared) {
    shelves.push_unique(rng.below(draft.shop.shelves.size))
  }

  for shelf in shelves {
    portion = if rng.chance(0.05) { 1.0 } else { rng.float() * 0.6 }
    for product in draft.products_on(shelf) {
      if not rng.chance(portion) { continue }
      facings = draft.slots[shelf][product].facings
      draft.adjust(
        shelf,
        product,
        if rng.chance(0.7) { -facings } else { -rng.between(1, facings) },
      )
    }
  }

  shelves
}

// Puts a random product on the first open shelf whatever it earns, which filling by earnings would
// never try. It may be moved from its other shelves, which are then open too.
fn force_in(edit draft: Draft, edit opened: List<Int>, edit rng: Rng) {
  target = opened[0]
  product = rng.below(draft.shop.products.size)
  if draft.slots[target][product].capacity == 0 { return }

  var facings = rng.between(1, 2)
  if rng.chance(0.5) {
    facings = max(1, draft.holdings[product].facings)
    for shelf in 0..draft.shop.shelves.size {
      if draft.slots[shelf][product].facings == 0 { continue }
      draft.adjust(shelf, product, -draft.slots[shelf][product].facings)
      opened.push_unique(shelf)
    }
  }

  while draft.room_for(target, product) < facings {
    other = rng.choice(draft.products_on(target)) else break
    draft.adjust(target, other, -rng.between(1, draft.slots[target][other].facings))
  }

  draft.adjust(target, product, min(facings, draft.room_for(target, product)))
}

// Gives free width to the staples that are short, as far as it goes.
pub fn restore_staples(edit draft: Draft, needs: Needs, edit rng: Rng) {
  var short = needs.staples.filter(staple => staple.missing_packs(draft) > 0)
  rng.shuffle(edit short)
  for staple in short { restore_staple(edit draft, staple, edit rng) }
}

fn restore_staple(edit draft: Draft, staple: Staple, edit rng: Rng) {
  product = staple.product
  while staple.missing_packs(draft) > 0 {
    missing = staple.missing_packs(draft)
    shelf = pick_shelf(draft, product, missing, edit rng) else return
    wanted = missing.ceil_div(draft.slots[shelf][product].capacity)
    facings = min(wanted, draft.room_for(shelf, product))
    draft.adjust(shelf, product, if rng.chance(0.8) { facings } else { rng.between(1, facings) })
  }
}

// A shelf with room for the product. One where a facing holds more of the missing packs is
// likelier.
fn pick_shelf(draft: Draft, product: Int, missing: Int, edit rng: Rng) -> Int? {
  var best: Int? = none, best_score = 0.0
  for shelf, slots in draft.slots {
    if not draft.has_room(shelf, product) { continue }
    score = F64(min(slots[product].capacity, missing)) * (0.1 + rng.float())
    if score > best_score {
      best = shelf
      best_score = score
    }
  }

  best
}

pub fn fill_all(edit draft: Draft, edit rng: Rng) {
  fill(edit draft, List.filled_by(draft.shop.shelves.size, shelf => shelf), 0.0, edit rng)
}

// Adds facings to these shelves while any adds earnings, the most per millimeter first. `noise` is
// how far chance may raise a facing in that order, as a fraction of its worth.
fn fill(edit draft: Draft, shelves: [Int], noise: F64, edit rng: Rng) {
  var candidates = List<Candidate>()
  for shelf in shelves {
    for product in 0..draft.shop.products.size {
      worth = worth_of(draft, shelf, product) else continue
      bias = 1.0 + noise * rng.float()
      candidates.push(Candidate { shelf, product, bias, worth: worth * bias })
    }
  }

  // A facing's worth only falls as others are added, so it's brought up to date when it comes
  // first.
  var queue = Heap.of(candidates, is_worth_more)
  while queue.pop(is_worth_more) is some(next) {
    worth = next.bias * (worth_of(draft, next.shelf, next.product) else continue)
    if worth >= next.worth { draft.adjust(next.shelf, next.product, 1) }
    queue.push(Candidate { ..next, worth }, is_worth_more)
  }
}

fn is_worth_more(a: Candidate, b: Candidate) -> Bool { a.worth > b.worth }

// One more facing's earnings per millimeter, if there's room for it and it earns anything.
fn worth_of(draft: Draft, shelf: Int, product: Int) -> F64? {
  if not draft.has_room(shelf, product) { return none }
  gain = draft.gain(shelf, product)
  if gain > 0 { F64(gain) / F64(draft.shop.products[product].width_mm) } else { none }
}
