// Deals that the owner has already signed.
import ./deal { Deal, Payment }
import ./layout { Layout }
import ./plan { Plan }
import ./planner { SignedDealNotMet }
import ./printed { report_of }
import ./report
import ./samples { block, branded, offer, pack, run, share, shelf, signed, staple }
import ./shop { Millimeters, Shop }

fn corner(payment: Payment) -> Deal {
  Deal { name: "Corner", distributor: "Snack Co", payment, conditions: [block("Crisps", 2)] }
}

fn tea_shop(width_mm: Millimeters, take deals: List<Deal>) -> Shop {
  Shop {
    shelves: [shelf("Low", width_mm)],
    products: [
      branded("Tea", pack("Tea", "grocery", 1, 0.4)),
      branded("Crisps", pack("Crisps", "snacks", 0.20, 0.2)),
    ],
    deals,
  }
}

test "a signed deal is honored at a loss, and its cost is given" {
  unsigned = planner.plan(tea_shop(400, [corner(3)]))
  expect unsigned.verdicts[0] is :costs_too_much(_) and unsigned.plan.total() == 12

  store = tea_shop(400, [signed(corner(3))])
  expect planner.plan(store).plan.layout.rows == [[run(1, 2), run(0, 2)]]
  expect report_of(store).starts_with("""
    Every 30 days this plan earns 10.20: 7.20 from sales and 3.00 from deals.

    SIGNED Corner (Snack Co)
      Asks for 2 facings of Crisps side by side.
      Pays 3.00 but costs 4.80, so you lose 1.80.
         6.00  Tea is cut from 4 packs to 2
        -1.20  won back by the goods that move in

    SHELF
    """)
}

fn check_corner(payment: Payment, total: Str, reason: Str) {
  lines = report_of(tea_shop(400, [signed(corner(payment))])).lines().map(line => Text(line))
  expect lines[0].starts_with("Every 30 days this plan earns {total}:")
  expect lines[2] == "SIGNED Corner (Snack Co)" and lines[4] == "  {reason}"
}

test "a signed deal that at least breaks even is a gain" {
  check_corner(6, "13.20", "Pays 6.00 and costs 4.80, so you gain 1.20.")
  check_corner(4.80, "12.00", "Pays 4.80 and costs 4.80, so you gain 0.00.")
  check_corner(0, "7.20", "Pays 0.00 but costs 4.80, so you lose 4.80.")
}

fn soap_shop(is_corner_signed: Bool, is_suds_signed: Bool) -> Shop {
  var store = tea_shop(600, [
    Deal { ..corner(1), signed: is_corner_signed },
    Deal { ..offer("Suds", 4, [block("Soap", 2)]), signed: is_suds_signed },
  ])
  store.products += [
    branded("Gum", pack("Gum", "sweets", 0.50, 0.2)),
    branded("Soap", pack("Soap", "household", 0.10, 0.2)),
  ]
  store
}

test "an offer's cost doesn't count on a signed deal's space" {
  before = planner.plan(soap_shop(false, false))
  expect before.plan.total() == 16.60
  expect before.verdicts[1] is :accepted(suds) and suds.cost() == 2.40

  after = planner.plan(soap_shop(true, false))
  expect after.plan.total() == 14.20
  expect after.verdicts[1] is :costs_too_much(suds) and suds.cost() == 5.40
  expect after.verdicts[0] is :signed(found)
    and found.cost() == 3.40
    and found.lost_payments == 4
    and found.rules_out == [1]
}

test "each signed deal is weighed with the others still signed" {
  outcome = planner.plan(soap_shop(true, true))
  expect outcome.plan.layout.rows == [[run(1, 2), run(3, 2), run(0, 2)]]
  expect outcome.plan.total() == 12.80
  expect outcome.verdicts is [:signed(first), :signed(second)]
    and first.cost() == 4.80
    and second.cost() == 5.40
}

test "an offer that clashes with a signed deal is declined, however much it pays" {
  store = Shop {
    shelves: [shelf("Low", 500)],
    products: [
      branded("Cola", pack("Cola", "food", 0.50, 0.2)),
      branded("Pop", pack("Pop", "food", 0.40, 0.2)),
      branded("Tea", pack("Tea", "grocery", 1, 0.2)),
    ],
    deals: [
      signed(offer("Old", 2, [share("Cola", 60)])),
      offer("New", 50, [share("Pop", 60)]),
      offer("Wall", 50, [block("Pop", 6)]),
    ],
  }

  outcome = planner.plan(store)
  expect outcome.plan.total() == 12.20
  expect outcome.verdicts is [:signed(_), :against_signed_deals, :does_not_fit]
  text = report.text(store, outcome)
  expect text.contains("  Pays 2.00 but costs 49.70, so you lose 47.70.\n")
  expect text.contains("  50.00  the deal New is ruled out\n")
  expect text.contains("""
    DECLINE New (Acme)
      Asks for 60% of the width of food to go to Pop.
      Pays 50.00, but no way was found to meet it and keep your signed deals.
    """)
}

test "there's no plan if a signed deal needs more shelf, a staple's space or a rule broken" {
  var store = tea_shop(199, [signed(corner(3))])
  expect planner.plan(store) fails SignedDealNotMet { name: "Corner", obstacle: :shelves }

  store.shelves[0].width_mm = 400
  store.products.push(staple("Rice", 3))
  expect planner.plan(store) fails SignedDealNotMet { name: "Corner", obstacle: :staples }

  store.products[1].storage = :chilled
  expect planner.plan(store) fails SignedDealNotMet { name: "Corner", obstacle: :placing_rules }
}

test "there's no plan if signed deals clash, and the later one of the clash is named" {
  store = tea_shop(400, [
    signed(offer("Any tea", 1, [block("Tea", 1)])),
    signed(corner(each(0, 900))),
    signed(offer("Tea wall", 9, [block("Tea", 3)])),
    signed(offer("Any crisps", 1, [block("Crisps", 1)])),
  ])
  expect planner.plan(store) fails SignedDealNotMet {
    name: "Tea wall",
    obstacle: :other_signed_deals,
  }
}

test "the owner's own layout may drop a signed deal, and is then not paid for it" {
  store = tea_shop(400, [signed(corner(3))])
  expect Plan.of(store, Layout { rows: [[run(0, 4)]] }).total() == 12
  expect Plan.of(store, Layout { rows: [[run(0, 2), run(1, 2)]] }).total() == 10.20
}
