// Compares the planner, and its report, with the model on very small shops.
import random
import ./layout { Layout, Run }
import ./model {
  Grid, Worth, breaches, earned_by, every_grid, every_row, meets, minimum_of, packs_on,
  packs_per_facing, spoils_a_deal, stocking_of, total_over,
}
import ./needs { StapleAllowedNowhere, StapleFitsNowhere }
import ./plan { Plan }
import ./planner { Outcome, SignedDealNotMet, StaplesDoNotFit, Verdict }
import ./printed { Printed, PrintedProduct, PrintedRun, report_of }
import ./report
import ./shop { Product, Shop }
import ./small_shops {
  loss_shop, round_shop, ruled_shop, signed_shop, uneven_shop, varied_shop, with_random_rule,
}

fn grid_of(store: Shop, layout: Layout) -> Grid {
  layout.rows.map(
    row => List.filled_by(
      store.products.size,
      product => row.filter(run => run.product == product).sum(run => Int(run.facings)),
    )
  )
}

fn check(store: Shop) {
  worths = every_grid(store).map(grid => Worth.of(store, grid))
  best = worths.filter(worth => worth.honors(store)).filter_map(worth => worth.total()).max()
  outcome = planner.plan(store) catch e {
    expect best is none
    if worths.any(worth => worth.sales is not none) {
      expect e is SignedDealNotMet(stuck) and is_truly_stuck(store, worths, stuck)
    } else {
      expect e is StaplesDoNotFit(_) | StapleFitsNowhere(_) | StapleAllowedNowhere(_)
    }

    return
  }

  expect outcome.plan.total().units == best
  planned = Worth.of(store, grid_of(store, outcome.plan.layout))
  expect planned.total() == best and planned.honors(store)
  for deal, verdict in outcome.verdicts {
    expect (verdict is :accepted(_) | :signed(_)) == (planned.payments[deal] is not none)
    expect (verdict is :signed(_)) == store.deals[deal].signed
    check_cost(store, worths, deal, verdict)
  }

  check_printed(store, outcome)
  check_spare_width(store, outcome)
}

// A facing that a product with earnings could still have would break a placing rule or spoil a
// deal.
fn check_spare_width(store: Shop, outcome: Outcome) {
  grid = grid_of(store, outcome.plan.layout)
  for at, shelf in store.shelves {
    free_mm = shelf.width_mm - total_over(store, grid[at], product => product.width_mm)
    for position, product in store.products {
      if product.width_mm > free_mm or packs_per_facing(shelf, product) == 0 { continue }
      if earned_by(store, grid, position) <= 0 { continue }
      var wider = copy grid
      wider[at][position] += 1
      expect not breaches(store, wider).is_empty() or spoils_a_deal(store, grid, wider)
    }
  }
}

fn is_truly_stuck(store: Shop, worths: [Worth], stuck: SignedDealNotMet) -> Bool {
  deal =
    store.deals.find_where(offer => offer.signed and offer.name == stuck.name) else return false
  meeting = worths.filter(worth => worth.payments[deal] is not none)
  first_ones = Shop { ..store, deals: copy store.deals[..deal + 1] }
  fits = worths.filter(worth => worth.sales is not none)
  expect not fits.any(worth => worth.honors(first_ones))
  expect fits.any(worth => worth.honors(first_ones, released: deal))
  stuck.obstacle
    == if meeting.any(worth => worth.sales is not none) {
      :other_signed_deals
    } else if meeting.any(worth => worth.keeps_placing) {
      :staples
    } else if meeting.is_empty() {
      :shelves
    } else {
      :placing_rules
    }
}

fn check_cost(store: Shop, worths: [Worth], deal: Int, verdict: Verdict) {
  meeting = worths.filter(worth => worth.payments[deal] is not none)
  has_plan = meeting.any(worth => worth.sales is not none)
  best_with = meeting
    .filter(worth => worth.honors(store))
    .filter_map(worth => worth.total_apart_from(deal))
    .max()
  best_without = worths
      .filter(worth => worth.honors(store, released: deal))
      .filter_map(worth => worth.total_apart_from(deal))
      .max()
    else panic("it has a plan")
  match verdict {
    :accepted(found) | :costs_too_much(found) | :signed(found) =>
      expect best_with == best_without - found.cost().units
    :against_signed_deals => expect best_with is none and has_plan
    :needs_staple_space => expect not has_plan and meeting.any(worth => worth.keeps_placing)
    :against_placing_rules =>
      expect not meeting.is_empty() and not meeting.any(worth => worth.keeps_placing)
    :does_not_fit => expect meeting.is_empty()
  }
}

// The printed shelves can be stocked as they stand, and every printed figure follows from them.
fn check_printed(store: Shop, outcome: Outcome) {
  printed = Printed.read(report.text(store, outcome))
  expect printed.shelves.size == store.shelves.size
  grid = printed.shelves.map(
    row => store.products.map(
      product => row.filter(run => run.name == product.name).sum(run => run.facings)
    )
  )
  for at, row in printed.shelves { check_printed_row(store, grid, at, row) }

  worth = Worth.of(store, grid)
  expect grid == grid_of(store, outcome.plan.layout)
  expect printed.total == worth.total() and printed.sales == worth.sales
  expect printed.payments == printed.total - printed.sales
  expect printed.products == List.filled_by(store.products.size, at => PrintedProduct {
    name: store.products[at].name,
    packs: packs_on(store, grid, at, eye_level: true) + packs_on(store, grid, at, eye_level: false),
    earnings: earned_by(store, grid, at),
    minimum: if store.products[at].staple { minimum_of(store, grid, at) } else { none },
  })

  expect printed.deals.size == store.deals.size
  for at, offer in store.deals {
    shown = printed.deals[at]
    expect (shown.heading != "DECLINE") == meets(store, grid, offer)
    expect (shown.heading == "SIGNED") == offer.signed
    expect shown.payment == offer.payment.units * 30 / offer.every_days
    if outcome.verdicts[at] is :accepted(found) | :costs_too_much(found) | :signed(found) {
      cost = found.cost().units
      expect shown.cost == cost and shown.parts.sum() == cost and shown.gain == shown.payment - cost
    } else {
      expect shown.cost is none and shown.gain is none and shown.parts.is_empty()
    }
  }
}

fn check_printed_row(store: Shop, grid: Grid, level: Int, row: [PrintedRun]) {
  shelf = store.shelves[level]
  var edge_mm = 0
  for run in row {
    at = store.products.find_where(each => each.name == run.name) else panic("it's sold here")
    product = store.products[at]
    expect run.from_mm == edge_mm
    edge_mm += run.facings * product.width_mm
    expect run.to_mm == edge_mm and edge_mm <= shelf.width_mm
    expect run.high * product.height_mm <= shelf.height_mm and run.high <= product.max_stack
    expect run.deep * product.depth_mm <= shelf.depth_mm
    stocking = stocking_of(store, grid, at)
    expect run.high == stocking.highs[level] and run.deep == stocking.deeps[level]
  }
}

test "no layout of a small shop earns more, and each deal is given its true cost" (seed: u64) {
  set_time_limit(120s)
  check(round_shop(seed))
}

test "uneven figures give the true total and costs, to the hundredth" (seed: u64) {
  set_time_limit(120s)
  check(uneven_shop(seed))
}

test "varied shelves, goods, minimums and intervals give the true total and costs" (seed: u64) {
  set_time_limit(120s)
  check(varied_shop(seed))
}

test "shops with placing rules get the true total and costs, and the right blame" (seed: u64) {
  set_time_limit(120s)
  check(ruled_shop(seed))
}

test "shops with signed deals get the true total and costs, or truly have no plan" (seed: u64) {
  set_time_limit(120s)
  check(signed_shop(seed))
}

test "trimmed staples give the true total and costs, with no needless facing or pack" (seed: u64) {
  set_time_limit(120s)
  check(loss_shop(seed))
}

fn layout_of(store: Shop, grid: Grid) -> Layout {
  Layout {
    rows: grid.map(
      row => List
        .filled_by(row.size, at => Size(at))
        .filter(product => row[product] > 0)
        .map(product => Run { product, facings: row[product], high: 1, deep: 1 })
    ),
  }
}

test "the owner's layout is refused just if it breaks a placing rule, which is named" (seed: u64) {
  var store = ruled_shop(seed), rng = random.new(seed)
  for edit product in store.products {
    product = Product { ..product, staple: false, minimum_packs: none }
  }

  grid = store.shelves.map(shelf => {
    rows = every_row(shelf, store.products, shelf.width_mm)
    rows[rng.below(rows.size)]
  })

  broken = breaches(store, grid)
  _ = Plan.of(store, layout_of(store, grid)) catch :misplaced(found) {
    expect broken.has(found)
    return
  }

  expect broken.is_empty()
}

// These shops were found when every staple's minimum came from its usual rate, so each is also
// tried with that minimum as the owner's own.
fn check_found(seed: u64) {
  var store = round_shop(seed)
  check(store)
  for edit product in store.products {
    if not product.staple { continue }
    product.minimum_packs = max(1, product.sold_per_day.units * product.restock_days / 1000)
  }

  check(store)
}

test "a block that only fits with the brand's narrowest pack is found" {
  check_found(2560441743380599369)
}

test "another deal's payment doesn't hide a cheaper way to meet a share" {
  check_found(10023845052619918836)
}

test "two shares that leave little of a category to spare are met together" {
  check_found(6475306491805931607)
}

fn answer_for(store: Shop) -> Text {
  report_of(store) catch e { "{e}" }
}

// Some packs are made taller or wider, so that their sizes rule out more. A rule is added if no
// layout that fits would break it.
test "rules that forbid only what sizes rule out leave the report as it is" (seed: u64) {
  set_time_limit(120s)
  var rng = random.new(seed ^ 2)
  var store = if rng.chance(0.5) { ruled_shop(seed) } else { varied_shop(seed) }
  for edit product in store.products {
    if rng.chance(0.4) { product.height_mm = rng.between(180, 250) }
    if rng.chance(0.3) { product.width_mm = rng.between(150, 250) }
  }

  grids = every_grid(store)
  var stricter = copy store
  for _ in 0..10 {
    changed = with_random_rule(stricter, edit rng)
    if grids.all(grid => breaches(changed, grid) == breaches(store, grid)) { stricter = changed }
  }

  expect answer_for(stricter) == answer_for(store)
}
