// One step of the search: take some packs off a few shelves, put back what's needed, and fill the
// gaps by earnings. The choices are partly random, so that repeated steps try different layouts.
import random { Rng }
import ./draft { Draft }
import ./needs { Needs }
import ./restore

const max_shelves_cleared = 3

// A facing that could be added. `worth` is its earnings per millimeter, times the random `bias`.
type Candidate { shelf: Int, product: Int, bias: F64, worth: F64 }

// `met` is the deals that the draft meets before the step.
pub fn step(edit draft: Draft, needs: Needs, met: [Int], edit rng: Rng) {
  pursued = pick_deals(needs, met, edit rng)
  var opened = clear_some(edit draft, edit rng)
  if rng.chance(0.4) { force_in(edit draft, opened[0], edit rng) }
  if rng.chance(0.02) and rng.choice(pursued) is some(deal) {
    uproot(edit draft, needs, deal, edit rng)
  }

  restore.all(edit draft, needs, pursued, edit rng)
  for shelf in draft.changed_shelves() { opened.push_unique(shelf) }
  fill(edit draft, opened, needs, pursued, 0.5 * rng.float(), edit rng)
}

// A step usually keeps the deals that are met. Now and then it lets one go, or goes after another.
fn pick_deals(needs: Needs, met: [Int], edit rng: Rng) -> List<Int> {
  var pursued = copy met
  rng.shuffle(edit pursued)
  if rng.chance(0.1) { _ = pursued.pop() }
  if not needs.stances.is_empty() and rng.chance(0.05) {
    deal = rng.below(needs.stances.size)
    if needs.stances[deal] is :optional { pursued.push_unique(deal) }
  }

  // A required deal goes last, so that no other pushes it out again.
  pursued.filter(deal => needs.stances[deal] is not :required) + needs.required_deals()
}

// Takes the goods of one of a deal's conditions off the shelves, so that they can move as a whole.
fn uproot(edit draft: Draft, needs: Needs, deal: Int, edit rng: Rng) {
  demands = needs.demands[deal]
  for product in demands[rng.below(demands.size)].helpers { draft.remove_product(product) }
}

// Clears part of a few shelves, and returns them.
pub fn clear_some(edit draft: Draft, edit rng: Rng) -> List<Int> {
  var shelves = List<Int>()
  for _ in 0..rng.between(1, max_shelves_cleared) {
    shelves.push_unique(rng.below(draft.shop.shelves.size))
  }

  for shelf in shelves {
    portion = if rng.chance(0.05) { 1.0 } else { rng.float() * 0.6 }
    for product in draft.products_on(shelf) {
      if not rng.chance(portion) { continue }
      facings = draft.slots[shelf][product].facings
      draft.adjust(
        shelf,
        product,
        if rng.chance(0.7) { -facings } else { -rng.between(1, facings) },
      )
    }
  }

  shelves
}

// Puts a random product on this shelf whatever it earns, which filling by earnings would never try.
fn force_in(edit draft: Draft, target: Int, edit rng: Rng) {
  product = rng.below(draft.shop.products.size)
  if draft.slots[target][product].capacity == 0 { return }

  var facings = rng.between(1, 2)
  if rng.chance(0.5) {
    facings = max(1, draft.holdings[product].facings)
    draft.remove_product(product)
  }

  while draft.room_for(target, product) < facings {
    other = rng.choice(draft.products_on(target)) else break
    draft.adjust(target, other, -rng.between(1, draft.slots[target][other].facings))
  }

  draft.adjust(target, product, min(facings, draft.room_for(target, product)))
}

pub fn fill_all(edit draft: Draft, needs: Needs, edit rng: Rng) {
  claim draft.shop == old draft.shop
  claim if needs.are_provided(old draft) { needs.are_provided(draft) }

  shelves = List.filled_by(draft.shop.shelves.size, shelf => shelf)
  fill(edit draft, shelves, needs, needs.met_deals(draft), 0.0, edit rng)
}

// Adds facings to these shelves while any adds earnings, the most per millimeter first. `noise` is
// how far chance may raise a facing in that order, as a fraction of its worth.
fn fill(
  edit draft: Draft,
  shelves: [Int],
  needs: Needs,
  pursued: [Int],
  noise: F64,
  edit rng: Rng,
) {
  claim only_gains(needs, pursued, old draft, draft)

  var candidates = List<Candidate>()
  for shelf in shelves {
    for product in 0..draft.shop.products.size {
      worth = worth_of(draft, shelf, product) else continue
      bias = 1.0 + noise * rng.float()
      candidates.push(Candidate { shelf, product, bias, worth: worth * bias })
    }
  }

  // A facing's worth only falls as others are added, so it's brought up to date when it comes
  // first.
  var queue = Heap.of(candidates, is_worth_more)
  while queue.pop(is_worth_more) is some(next) {
    if not draft.has_room(next.shelf, next.product) {
      // Most of the queue won't fit either, and it's quicker to drop those all at once.
      queue.retain(other => draft.has_room(other.shelf, other.product), is_worth_more)
      continue
    }

    worth = next.bias * (worth_of(draft, next.shelf, next.product) else continue)
    if worth >= next.worth and not needs.try_add(edit draft, next.shelf, next.product, pursued) {
      continue
    }

    queue.push(Candidate { ..next, worth }, is_worth_more)
  }
}

// No product has fewer packs, and each of these deals that was met still is.
spec fn only_gains(needs: Needs, deals: [Int], before: Draft, after: Draft) -> Bool {
  after.shop == before.shop
    and (every at, holding in before.holdings {
      after.holdings[at].stock.at_eye_level >= holding.stock.at_eye_level
        and after.holdings[at].stock.elsewhere >= holding.stock.elsewhere
    })
    and every deal in deals { not needs.meets(before, deal) or needs.meets(after, deal) }
}

fn is_worth_more(a: Candidate, b: Candidate) -> Bool { a.worth > b.worth }

// One more facing's earnings per millimeter, if there's room for it and it earns anything.
fn worth_of(draft: Draft, shelf: Int, product: Int) -> F64? {
  if not draft.has_room(shelf, product) { return none }
  gain = draft.gain(shelf, product)
  if gain > 0 { F64(gain) / F64(draft.shop.products[product].width_mm) } else { none }
}
