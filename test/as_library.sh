#!/bin/sh
# Adds this project to another one as a library, and calls it from there. It runs in an empty folder.
set -e
project=$(cd "$(dirname "$0")/.." && pwd)

stet new app tool empty > /dev/null
cd app
stet add "$project" corner/shelf_claims
cat > src/main.stet <<'END'
import io
import corner/shelf_claims { Layout, Plan, Shop }

fn main() {
  store = Shop.from_json(io.read_stdin())
  outcome = shelf_claims.plan(store)
  for at, offer in store.deals {
    if outcome.verdicts[at] is :costs_too_much(tradeoff) {
      Console.print("{offer.name} pays {tradeoff.payment} but costs {tradeoff.cost()}")
    }
  }

  Console.print("{Plan.of(store, Layout { rows: outcome.plan.layout.rows }).total()}")
  Console.print(shelf_claims.report(store, outcome).trim_end())
}
END

stet run src/main.stet < "$project/examples/kiosk.json" > out
{
  echo 'Crisp corner pays 12.00 but costs 22.35'
  echo '116.92'
  cat "$project/examples/kiosk.txt"
} | diff - out
