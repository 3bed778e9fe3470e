#!/bin/sh
# Adds this project to another one as a library, and calls it from there. It runs in an empty folder.
set -e
project=$(cd "$(dirname "$0")/.." && pwd)

stet new app tool empty > /dev/null
cd app
stet add "$project" corner/shelf_claims
cat > src/main.stet <<'END'
import io
import corner/shelf_claims { Apart, Layout, OnlyOn, Plan, RuleGoods, Shop, SignedDealNotMet, Together }

fn main() {
  store = Shop.from_json(io.read_stdin())
  outcome = shelf_claims.plan(store)
  for at, offer in store.deals {
    if outcome.verdicts[at] is :costs_too_much(tradeoff) {
      Console.print("{offer.name} pays {tradeoff.payment} but costs {tradeoff.cost()}")
    }
  }

  Console.print("{Plan.of(store, Layout { rows: outcome.plan.layout.rows }).total()}")
  Console.print(shelf_claims.report(store, outcome).trim_end())

  var bound = copy store
  bound.deals[1].signed = true
  if shelf_claims.plan(bound).verdicts is [:accepted(offered), :signed(running), _] {
    Console.print("the offer costs {offered.cost()}, and the signed deal {running.cost()}")
  }

  bound.deals[2].signed = true
  _ = shelf_claims.plan(bound) catch SignedDealNotMet(stuck) {
    Console.print("{stuck.name} is stuck on {stuck.obstacle.name}")
  }

  var ruled = Shop { ..store, max_shelves: 1 }
  ruled.shelves[0].chilled = true
  ruled.products[2].storage = :chilled
  ruled.products[3].storage = :either
  ruled.products[3].max_shelves = 2
  ruled.placing = [
    :only_on(OnlyOn { goods: RuleGoods { product: "Rice" }, shelves: ["Bottom"] }),
    :apart(Apart { goods: RuleGoods { brand: "Fizz" }, from: [RuleGoods { product: "Water" }] }),
    :together(Together { goods: RuleGoods { category: "grocery" }, max_shelves: 1 }),
  ]

  Console.print("{shelf_claims.plan(ruled).plan.layout.rows[0].map(run => run.product)}")
  _ = Plan.of(ruled, outcome.plan.layout) catch :misplaced(found) {
    return Console.print("{ruled.products[found.product].name} breaks {found.rule.name}")
  }
}
END

stet run src/main.stet < "$project/examples/kiosk.json" > out
{
  echo 'Crisp corner pays 12.00 but costs 22.35'
  echo '116.92'
  cat "$project/examples/kiosk.txt"
  echo 'the offer costs 10.00, and the signed deal 22.35'
  echo 'Party wall is stuck on staples'
  echo '[2]'
  echo 'Tea breaks storage'
} | diff - out
