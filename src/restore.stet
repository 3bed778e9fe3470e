// Puts facings into a draft for the staples and the deals that need them.
import random { Rng }
import ./demand { Demand }
import ./draft { Draft, Place }
import ./needs { Needs, Staple }
import ./positions
import ./sales { Money }
import ./shares { Contest }
import ./tuning

// How often settling a category's shares starts with none of it on the shelves. Most steps keep the
// goods that have a share, so that they stay close to the layout that they start from.
const start_over_chance = 0.2

// How often it first gives those goods all the facings that would sell. That can earn more, but the
// widths at which the shares then hold may no longer fit.
const stock_up_chance = 0.2

// Puts back what the staples and these deals lack. Deals may push other goods out, even a staple
// that then finds no other room, so the caller has to judge the result.
pub fn all(edit draft: Draft, needs: Needs, pursued: [Int], edit rng: Rng) {
  if rng.chance(0.5) { staples(edit draft, needs, edit rng) }
  for deal in pursued {
    for demand in needs.demands[deal] {
      if demand.shortfall_mm(draft) > 0 { meet(edit draft, demand, needs, pursued, edit rng) }
    }
  }

  for contest in shares.unsettled(draft, needs, pursued) {
    settle(edit draft, contest, needs, pursued, edit rng)
  }

  staples(edit draft, needs, edit rng)
}

// Gives free width to the staples that are short, as far as it goes.
pub fn staples(edit draft: Draft, needs: Needs, edit rng: Rng) {
  var short = needs.staples.filter(staple => staple.missing_packs(draft) > 0)
  rng.shuffle(edit short)
  for staple in short { restore_staple(edit draft, staple, edit rng) }
}

fn restore_staple(edit draft: Draft, staple: Staple, edit rng: Rng) {
  product = staple.product
  while staple.missing_packs(draft) > 0 {
    missing = staple.missing_packs(draft)
    shelf = pick_shelf(draft, product, missing, edit rng) else return
    wanted = missing.ceil_div(draft.slots[shelf][product].capacity)
    facings = min(wanted, draft.room_for(shelf, product))
    draft.adjust(shelf, product, if rng.chance(0.8) { facings } else { rng.between(1, facings) })
  }
}

// A shelf with room for the product. One where a facing holds more of the missing packs is
// likelier.
fn pick_shelf(draft: Draft, product: Int, missing: Int, edit rng: Rng) -> Int? {
  var best: Int? = none, best_score = 0.0
  for shelf, slots in draft.slots {
    if not draft.has_room(shelf, product) { continue }
    score = F64(min(slots[product].capacity, missing)) * (0.1 + rng.float())
    if score > best_score {
      best = shelf
      best_score = score
    }
  }

  best
}

fn meet(edit draft: Draft, demand: Demand, needs: Needs, pursued: [Int], edit rng: Rng) {
  var shelves = pick_shelves(draft, demand, edit rng)
  helpers = pick_helpers(demand, edit rng)
  if tuning.tactics(draft).makes_way_for_deals {
    shelves = open_shelves(edit draft, shelves, helpers, edit rng)
  }

  // A share can be raised by adding the goods or by removing their rivals. Each step mixes the two
  // in its own proportion.
  removal_chance = if demand.rivals.is_empty() { 0.0 } else { rng.float() }
  while demand.shortfall_mm(draft) > 0 {
    removes_rival = rng.chance(removal_chance)
      and demand.rivals.any(product => draft.holdings[product].facings > 0)
    if not removes_rival and best_addition(draft, shelves, helpers, edit rng) is some(place) {
      draft.adjust(place.shelf, place.product, 1)
      continue
    }

    place = cheapest(
      draft,
      if removes_rival { demand.shelves[..] } else { shelves[..] },
      product => if removes_rival { demand.rivals.has(product) } else { not helpers.has(product) },
      needs,
      pursued,
      edit rng,
    ) else return
    draft.adjust(place.shelf, place.product, -1)
  }
}

// Meets several shares of one category at once, in place of other categories' goods if need be.
fn settle(edit draft: Draft, contest: Contest, needs: Needs, pursued: [Int], edit rng: Rng) {
  thin_out(edit draft, contest, edit rng)

  // Once the shares hold, there may be no adding one facing without spoiling them. So the staples
  // come first, and now and then the facings that would sell more.
  staples(edit draft, needs, edit rng)
  if rng.chance(stock_up_chance) { stock_up(edit draft, contest, edit rng) }

  missing = contest.missing_facings(draft, edit rng) else return
  add_facings(edit draft, missing, contest, needs, pursued, edit rng)
}

// Takes some of the category off the shelves, since settling only adds to it. Goods without a share
// may have to go, and the rest may already be past the widths that fit.
fn thin_out(edit draft: Draft, contest: Contest, edit rng: Rng) {
  starts_over = rng.chance(start_over_chance)

  // This is 1 or more half the time, and then all the goods without a share go. Otherwise it's a
  // random part of them.
  removal_chance = 2.0 * rng.float()
  for product in contest.products {
    if starts_over or (not contest.has_stake_in(product) and rng.chance(removal_chance)) {
      draft.remove_product(product)
    }
  }
}

// Gives the goods that have a share every facing that would earn more, as far as there's room.
fn stock_up(edit draft: Draft, contest: Contest, edit rng: Rng) {
  shelves = positions.all(draft.slots)
  for product in contest.products.filter(each => contest.has_stake_in(each)) {
    while best_addition(draft, shelves, [product], edit rng) is some(place)
        and draft.gain(place.shelf, product) > 0 {
      draft.adjust(place.shelf, product, 1)
    }
  }
}

// Adds a facing of each of these products, the widest first, and takes other categories' goods off
// to make room. It stops when there are none left to take.
fn add_facings(
  edit draft: Draft,
  products: [Int],
  contest: Contest,
  needs: Needs,
  pursued: [Int],
  edit rng: Rng,
) {
  shelves = positions.all(draft.slots)
  for product in products.sorted_by(each => -draft.shop.products[each].width_mm) {
    while not shelves.any(shelf => draft.has_room(shelf, product)) {
      place = cheapest(
        draft,
        shelves.filter(shelf => draft.admits(shelf, product)),
        other => not contest.products.has(other),
        needs,
        pursued,
        edit rng,
      ) else return
      draft.adjust(place.shelf, place.product, -1)
    }

    place = best_addition(draft, shelves, [product], edit rng) else panic("a shelf has room")
    draft.adjust(place.shelf, product, 1)
  }
}

// Those of the shelves where the placing rules now let one of the products stand. Often, and always
// if there are none, it first makes way on one more.
fn open_shelves(edit draft: Draft, shelves: [Int], products: [Int], edit rng: Rng) -> List<Int> {
  if rng.chance(0.5) or not shelves.any(shelf => admits_any(draft, shelf, products)) {
    shelf = rng.choice(shelves) else return []
    product = rng.choice(products.filter(each => draft.slots[shelf][each].capacity > 0))
    if product is some(chosen) { draft.make_way(shelf, chosen, edit rng) }
  }

  shelves.filter(shelf => admits_any(draft, shelf, products))
}

fn admits_any(draft: Draft, shelf: Int, products: [Int]) -> Bool {
  products.any(product => draft.admits(shelf, product))
}

// Sometimes just one product is used, since only the narrowest may fit, however little it earns.
fn pick_helpers(demand: Demand, edit rng: Rng) -> List<Int> {
  if rng.chance(0.25) { rng.sample(demand.helpers, 1) } else { demand.helpers }
}

// A block has to be on one shelf, which is usually the one that has most of it already.
fn pick_shelves(draft: Draft, demand: Demand, edit rng: Rng) -> List<Int> {
  usable = demand.shelves.filter(
    shelf => demand.helpers.any(product => draft.slots[shelf][product].capacity > 0)
  )
  if demand.condition is not :block(_) { return usable }

  var shuffled = usable
  rng.shuffle(edit shuffled)
  if rng.chance(0.8) { shuffled.sort_by(shelf => -demand.facings_on(draft, shelf)) }
  copy shuffled.first_items(1)
}

// A facing of one of these products that there's room for, and that earns well for its width.
fn best_addition(draft: Draft, shelves: [Int], products: [Int], edit rng: Rng) -> Place? {
  var best: Place? = none, best_worth = 0.0
  for shelf in shelves {
    for product in products {
      if not draft.has_room(shelf, product) { continue }
      worth = rough_worth(draft, product, draft.gain(shelf, product), edit rng)
      if best is none or worth > best_worth {
        best = Place { shelf, product }
        best_worth = worth
      }
    }
  }

  best
}

// A facing on these shelves that may go, and that earns little for its width. One that a staple or
// a deal may need usually goes last. Deals that clash spend most of their time here, so it builds
// no lists.
fn cheapest(
  draft: Draft,
  shelves: [Int],
  may_go: fn(Int) -> Bool,
  needs: Needs,
  pursued: [Int],
  edit rng: Rng,
) -> Place? {
  spares_needed = rng.chance(0.9)
  var best: Place? = none, best_is_needed = true, least_worth = F64.infinity()
  for shelf in shelves {
    for product, slot in draft.slots[shelf] {
      if slot.facings == 0 or not may_go(product) { continue }
      is_needed = spares_needed and needs.may_need(draft, shelf, product, pursued)
      if is_needed and not best_is_needed { continue }
      worth = rough_worth(draft, product, draft.loss(shelf, product), edit rng)
      if (is_needed, worth) < (best_is_needed, least_worth) {
        best = Place { shelf, product }
        best_is_needed = is_needed
        least_worth = worth
      }
    }
  }

  best
}

// Earnings per millimeter, blurred by chance. The added cent lets width decide among facings that
// earn nothing.
fn rough_worth(draft: Draft, product: Int, earnings: Money, edit rng: Rng) -> F64 {
  F64(earnings.units + 1) / F64(draft.shop.products[product].width_mm) * (0.3 + rng.float())
}
