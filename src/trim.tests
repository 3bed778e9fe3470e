// A staple that's sold at a loss, with the owner's own minimum, has no more packs than it needs.
import random
import ./deal { Deal }
import ./layout { Layout, Run }
import ./plan { Plan }
import ./planner
import ./report
import ./rows
import ./samples { block, block_of, offer, product, signed }
import ./shop { Count, Packs, Product, Shelf, Shop }

// A full facing of Sugar is 3 high and 8 deep.
fn sugar_shop(minimum_packs: Packs?, take deals: List<Deal>) -> Shop {
  Shop {
    shelves: [Shelf { name: "Low", width_mm: 1_000, height_mm: 300, depth_mm: 400 }],
    products: [
      Product {
        ..product("Sugar", -0.50, 4),
        depth_mm: 50,
        max_stack: 3,
        restock_days: 7,
        staple: minimum_packs is not none,
        minimum_packs,
      },
      Product { ..product("Tea", 0.50, 2), height_mm: 200, restock_days: 7 },
    ],
    deals,
  }
}

fn sweet() -> Deal { offer("Sweet", 40, [block_of("Sugar", 2)]) }

// The facings, height and depth of each run of Sugar.
fn sugar_runs(store: Shop) -> List<(Int, Int, Int)> {
  planner.plan(store).plan.layout.rows
    .flat_map(row => row.filter(run => run.product == 0))
    .map(run => (Int(run.facings), Int(run.high), Int(run.deep)))
}

test "a staple that's sold at a loss is put out lower and shallower, to hold just its minimum" {
  store = sugar_shop(4, [])
  planned = planner.plan(store).plan
  expect sugar_runs(store) == [(1, 1, 4)]
  expect planned.earnings[0] == -8.57 and planned.total() == 21.43
}

test "if no run holds just a trimmed staple's minimum, it gets the lower of the next smallest" {
  store = sugar_shop(11, [])
  planned = planner.plan(store).plan
  expect sugar_runs(store) == [(1, 2, 6)]
  expect planned.earnings[0] == -25.71 and planned.total() == 4.29
}

test "a trimmed staple's minimum is spread over the facings that a deal needs" {
  store = sugar_shop(4, [sweet()])
  outcome = planner.plan(store)
  expect sugar_runs(store) == [(2, 1, 2)]
  expect outcome.plan.earnings[0] == -8.57 and outcome.plan.total() == 61.43
  expect outcome.verdicts[0] is :accepted(found) and found.cost() == 0
}

test "goods that are sold at a loss keep full facings unless they have the owner's minimum" {
  var store = sugar_shop(none, [sweet()])
  outcome = planner.plan(store)
  expect report.text(store, outcome).contains("Pays 40.00 but costs 60.00")
  expect outcome.plan.total() == 30

  store.products[0].staple = true
  expect sugar_runs(store) == [(2, 3, 8)]
}

test "a signed deal for more facings than a staple's minimum costs the packs that fill them" {
  store = sugar_shop(4, [signed(offer("Sweet", 3, [block_of("Sugar", 6)]))])
  outcome = planner.plan(store)
  expect sugar_runs(store) == [(6, 1, 1)] and outcome.plan.total() == 20.15
  expect report.text(store, outcome).contains("""
      Pays 3.00 but costs 4.28, so you lose 1.28.
        4.28  Sugar sells more at a loss

    SHELF
    """)
}

test "a staple with no margin isn't sold at a loss, and keeps a full facing" {
  var store = sugar_shop(4, [])
  store.products[0].margin = 0
  expect sugar_runs(store) == [(1, 3, 8)] and planner.plan(store).plan.total() == 30
}

// One facing of Sugar, and four of Tea.
fn own_layout(sugar_high: Count, sugar_deep: Count) -> Layout {
  sugar = Run { product: 0, facings: 1, high: sugar_high, deep: sugar_deep }
  Layout { rows: [[sugar, Run { product: 1, facings: 4, high: 1, deep: 4 }]] }
}

test "the owner's own layout is valued untrimmed, and refused if it's below the minimum" {
  store = sugar_shop(4, [])
  expect Plan.of(store, own_layout(3, 8)).total() == -21.42
  expect Plan.of(store, own_layout(1, 3)) fails :staple_is_short(0)
}

type ShelfAt = Int where 0 <= it < 2
type Step = add(ShelfAt) | remove(ShelfAt) | keep | undo

test "a trimmer's earnings are those of the trimmed layout after any change" (steps: List<Step>) {
  var store = sugar_shop(11, [])
  store.shelves.push(Shelf { ..store.shelves[0], name: "Top", height_mm: 100 })
  var draft = Draft.empty(store), trimmer = Trimmer(draft.shop)
  for step in steps {
    match step {
      :add(at) => if draft.has_room(at, 0) { draft.adjust(at, 0, 1) }
      :remove(at) => if draft.slots[at][0].facings > 0 { draft.adjust(at, 0, -1) }
      :keep => draft.keep_changes()
      :undo => draft.undo_changes()
    }

    expect trimmer.earnings(draft)
      == sales.earnings(store.products[0], rows.trimmed(draft).stock(store, 0), 0)
  }
}

fn every_trimming(full: [Stack]) -> List<List<Stack>> {
  last = full.last() else return [[]]
  every_trimming(full[..full.size - 1]).flat_map(
    others => List.filled_by(
      last.high * last.deep,
      at => others + [Stack { ..last, high: 1 + at / last.deep, deep: 1 + at % last.deep }],
    )
  )
}

test "trimming finds the fewest packs that reach a minimum, in the lowest runs" (seed: u64) {
  var rng = random.new(seed)
  full = List.filled_by(rng.between(1, 3), _ => Stack {
    facings: rng.between(1, 4),
    high: rng.between(1, 4),
    deep: rng.between(1, 6),
  })

  minimum = rng.between(1, full.sum(stack => stack.packs()))
  expect to_minimum(full, minimum)
    == every_trimming(full)
      .filter(way => way.sum(stack => stack.packs()) >= minimum)
      .min_by(
        way => (
          way.sum(stack => stack.packs()),
          way.map(stack => stack.high),
          way.map(stack => stack.deep),
        )
      )
}

test "a trimmed staple gets no second facing, though that would come closer to its minimum" {
  expect sugar_runs(sugar_shop(19, [])) == [(1, 3, 7)]
}

test "a trimmed staple gives up a deal's facings that spare width lets other goods take" {
  var store = sugar_shop(19, [offer("Brand", 40, [block("Sweet", 6)])])
  for edit goods in store.products { goods.brand = "Sweet" }
  expect sugar_runs(store) == [(1, 3, 7)] and planner.plan(store).plan.payments == 40
}
