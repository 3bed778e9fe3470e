// One step of the search: take some packs off a few shelves, put back what's needed, and fill the
// gaps by earnings. The choices are partly random, so that repeated steps try different layouts.
import random { Rng }
import ./draft { Draft }
import ./needs { Needs }
import ./positions
import ./restore
import ./trim_facings
import ./tuning

const max_shelves_cleared = 3

// A facing that could be added. `worth` is its earnings per millimeter, times the random `bias`.
type Candidate { shelf: Int, product: Int, bias: F64, worth: F64 }

// Packs that are on their way to another shelf.
type Move { product: Int, to: Int, packs: Int }

// `met` is the deals that the draft meets before the step, and `shortfall_mm` is what it then
// lacks.
pub fn step(edit draft: Draft, needs: Needs, met: [Int], shortfall_mm: Int, edit rng: Rng) {
  pursued = pick_deals(needs, met, edit rng)
  var opened = open_up(edit draft, edit rng)
  if rng.chance(0.4) { force_in(edit draft, opened[0], edit rng) }
  if rng.chance(0.02) and rng.choice(pursued) is some(deal) {
    uproot(edit draft, needs, deal, edit rng)
  }

  restore.all(edit draft, needs, pursued, edit rng)
  _ = trim_facings.remove_needless(edit draft, needs, edit rng)

  if tuning.tactics(draft).drops_short_steps_early and needs.shortfall_mm(draft) > shortfall_mm {
    return
  }

  for shelf in draft.changed_shelves() { opened.push_unique(shelf) }
  fill(edit draft, opened, needs, pursued, 0.5 * rng.float(), edit rng)
  _ = trim_facings.remove_needless(edit draft, needs, edit rng)
}

// A step usually keeps the deals that are met. Now and then it lets one go, or goes after another.
fn pick_deals(needs: Needs, met: [Int], edit rng: Rng) -> List<Int> {
  var pursued = copy met
  rng.shuffle(edit pursued)
  if rng.chance(0.1) { _ = pursued.pop() }
  if not needs.stances.is_empty() and rng.chance(0.05) {
    deal = rng.below(needs.stances.size)
    if needs.stances[deal] is :optional { pursued.push_unique(deal) }
  }

  // A required deal goes last, so that no other pushes it out again.
  pursued.filter(deal => needs.stances[deal] is not :required) + needs.required_deals()
}

// Takes the goods of one of a deal's conditions off the shelves, so that they can move as a whole.
fn uproot(edit draft: Draft, needs: Needs, deal: Int, edit rng: Rng) {
  demands = needs.demands[deal]
  for product in demands[rng.below(demands.size)].helpers { draft.remove_product(product) }
}

// Loosens a few shelves for a step to work on, and returns them.
pub fn open_up(edit draft: Draft, edit rng: Rng) -> List<Int> {
  if tuning.tactics(draft).swaps_shelves and draft.slots.size > 1 and rng.chance(0.1) {
    swap_shelves(edit draft, edit rng)
  } else {
    clear_some(edit draft, edit rng)
  }
}

// Clears part of a few shelves, and returns them.
fn clear_some(edit draft: Draft, edit rng: Rng) -> List<Int> {
  var shelves = List<Int>()
  for _ in 0..rng.between(1, max_shelves_cleared) {
    shelves.push_unique(rng.below(draft.shop.shelves.size))
  }

  for shelf in shelves {
    portion = if rng.chance(0.05) { 1.0 } else { rng.float() * 0.6 }
    for product in draft.products_on(shelf) {
      if not rng.chance(portion) { continue }
      facings = draft.slots[shelf][product].facings
      draft.adjust(
        shelf,
        product,
        if rng.chance(0.7) { -facings } else { -rng.between(1, facings) },
      )
    }
  }

  shelves
}

// Puts a random product on this shelf whatever it earns, which filling by earnings would never try.
fn force_in(edit draft: Draft, target: Int, edit rng: Rng) {
  product = rng.below(draft.shop.products.size)
  if draft.slots[target][product].capacity == 0 { return }

  var facings = rng.between(1, 2)
  if rng.chance(0.5) {
    facings = max(1, draft.holdings[product].facings)
    draft.remove_product(product)
  }

  push_in(edit draft, target, product, facings, edit rng)
}

// Adds these facings, or as many as the shelf can hold, in place of whatever is in their way.
fn push_in(edit draft: Draft, target: Int, product: Int, facings: Int, edit rng: Rng) {
  draft.make_way(target, product, edit rng)
  while draft.room_for(target, product) < facings {
    other = rng.choice(draft.products_on(target)) else break
    draft.adjust(target, other, -rng.between(1, draft.slots[target][other].facings))
  }

  draft.adjust(target, product, min(facings, draft.room_for(target, product)))
}

// Gives a staple that's short its whole minimum on any shelf where it may stand, in place of
// whatever is in its way.
pub fn force_staple_in(edit draft: Draft, needs: Needs, edit rng: Rng) {
  staple = rng.choice(needs.staples.filter(each => each.missing_packs(draft) > 0)) else return
  target = rng.below(draft.slots.size)
  capacity = draft.slots[target][staple.product].capacity
  if capacity == 0 { return }

  if rng.chance(0.5) { draft.remove_product(staple.product) }
  draft.make_way(target, staple.product, edit rng)
  push_in(
    edit draft,
    target,
    staple.product,
    staple.missing_packs(draft).ceil_div(capacity),
    edit rng,
  )
}

// Exchanges the goods of two shelves, as far as they fit, and returns the shelves.
fn swap_shelves(edit draft: Draft, edit rng: Rng) -> List<Int> {
  first = rng.below(draft.slots.size)
  second = (first + rng.between(1, draft.slots.size - 1)) % draft.slots.size
  var moves = List<Move>()
  for (from, to) in [(first, second), (second, first)] {
    for product in draft.products_on(from) {
      slot = draft.slots[from][product]
      moves.push(Move { product, to, packs: slot.facings * slot.capacity })
      draft.adjust(from, product, -slot.facings)
    }
  }

  rng.shuffle(edit moves)
  for move in moves {
    room = draft.room_for(move.to, move.product)
    if room == 0 { continue }
    facings = move.packs.ceil_div(draft.slots[move.to][move.product].capacity)
    draft.adjust(move.to, move.product, min(facings, room))
  }

  [first, second]
}

pub fn fill_all(edit draft: Draft, needs: Needs, edit rng: Rng) {
  claim draft.shop == old draft.shop
  claim if needs.are_provided(old draft) { needs.are_provided(draft) }

  fill(edit draft, positions.all(draft.slots), needs, needs.met_deals(draft), 0.0, edit rng)
}

// Adds facings to these shelves while any adds earnings, the most per millimeter first. `noise` is
// how far chance may raise a facing in that order, as a fraction of its worth.
fn fill(
  edit draft: Draft,
  shelves: [Int],
  needs: Needs,
  pursued: [Int],
  noise: F64,
  edit rng: Rng,
) {
  claim only_gains(needs, pursued, old draft, draft)

  var candidates = List<Candidate>()
  for shelf in shelves {
    for product in 0..draft.shop.products.size {
      worth = worth_of(draft, shelf, product) else continue
      bias = 1.0 + noise * rng.float()
      candidates.push(Candidate { shelf, product, bias, worth: worth * bias })
    }
  }

  // A facing's worth only falls as others are added, so it's brought up to date when it comes
  // first.
  var queue = Heap.of(candidates, is_worth_more)
  while queue.pop(is_worth_more) is some(next) {
    if not draft.has_room(next.shelf, next.product) {
      // Most of the queue won't fit either, and it's quicker to drop those all at once.
      queue.retain(other => draft.has_room(other.shelf, other.product), is_worth_more)
      continue
    }

    worth = next.bias * (worth_of(draft, next.shelf, next.product) else continue)
    if worth >= next.worth and not needs.try_add(edit draft, next.shelf, next.product, pursued) {
      continue
    }

    queue.push(Candidate { ..next, worth }, is_worth_more)
  }
}

// No product has fewer packs, and each of these deals that was met still is.
spec fn only_gains(needs: Needs, deals: [Int], before: Draft, after: Draft) -> Bool {
  after.shop == before.shop
    and (every at, holding in before.holdings {
      after.holdings[at].full_stock.at_eye_level >= holding.full_stock.at_eye_level
        and after.holdings[at].full_stock.elsewhere >= holding.full_stock.elsewhere
    })
    and every deal in deals { not needs.meets(before, deal) or needs.meets(after, deal) }
}

fn is_worth_more(a: Candidate, b: Candidate) -> Bool { a.worth > b.worth }

// One more facing's earnings per millimeter, if there's room for it and it earns anything.
fn worth_of(draft: Draft, shelf: Int, product: Int) -> F64? {
  if not draft.has_room(shelf, product) { return none }
  gain = draft.gain(shelf, product)
  if gain > 0 { F64(gain) / F64(draft.shop.products[product].width_mm) } else { none }
}
