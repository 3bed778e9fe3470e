#!/usr/bin/env python3
# Runs the built program, $PROGRAM, on a few shops with large deals. On these, a cost moves by over 25%
# of the total unless deals are tried in other sets than the accepted one.
from measures import COST_LIMIT_PERCENT, cost_spread
from shops import shop_with_large_deals

for seed in (14, 97, 100, 233):
    moved = cost_spread(shop_with_large_deals, seed)
    assert moved <= COST_LIMIT_PERCENT, f"shop {seed}: a cost moves by {moved:.1f}% of the total"
