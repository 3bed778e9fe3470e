#!/usr/bin/env python3
# Measures how far a deal's cost moves when only the order of the products changes, and checks that
# against the limits that README.md gives. It runs the built program, $PROGRAM, for about
# 80 minutes on four cores.
import os
import sys

sys.path.append(os.path.join(os.path.dirname(__file__), "..", "test"))

from measures import COST_LIMIT_PERCENT, cost_spread
from shops import ordinary_shop, shop_with_large_deals, shop_with_placing_rules, with_signed_deals


def check(label, make_shop, shop_count):
    spreads = [cost_spread(make_shop, seed) for seed in range(shop_count)]
    spreads = sorted(each for each in spreads if each is not None)
    print(f"{label}: {len(spreads)} shops, median {spreads[len(spreads) // 2]:.1f}%, nine in ten"
          f" {spreads[len(spreads) * 9 // 10]:.1f}%, widest {spreads[-1]:.1f}%,"
          f" {sum(each > COST_LIMIT_PERCENT for each in spreads)} over {COST_LIMIT_PERCENT}%", flush=True)
    assert spreads[-1] <= COST_LIMIT_PERCENT


check("signed large deals", lambda rng: with_signed_deals(shop_with_large_deals(rng), rng), 150)
check("signed deals", lambda rng: with_signed_deals(ordinary_shop(rng, 8, 38, 6), rng), 50)
check("large deals", shop_with_large_deals, 300)
check("placing rules", shop_with_placing_rules, 150)

# A size is the number of shelves, products and deals.
for size, shop_count in [((4, 20, 4), 100), ((8, 38, 6), 150), ((20, 100, 10), 6)]:
    check(size, lambda rng: ordinary_shop(rng, *size), shop_count)
