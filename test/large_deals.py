#!/usr/bin/env python3
# Runs the built program, $PROGRAM, on a few of slow/cost_spread.py's shops with large deals. On these,
# a cost moves by over 25% of the total unless deals are tried in other sets than the accepted one.
import os
import sys

sys.path.append(os.path.join(os.path.dirname(__file__), "..", "slow"))

from cost_spread import LIMIT_PERCENT, shop_with_large_deals, spread

for seed in (14, 97, 100, 233):
    moved = spread(shop_with_large_deals, seed)
    assert moved <= LIMIT_PERCENT, f"shop {seed}: a cost moves by {moved:.1f}% of the total"
