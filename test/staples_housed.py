#!/usr/bin/env python3
# Runs the built program, $PROGRAM, on some of slow/own_shelves.py's shops. Each is built around a layout
# that has every staple and keeps the placing rules with room to spare, so it has to get a plan.
import os
import sys

sys.path.append(os.path.join(os.path.dirname(__file__), "..", "slow"))

from own_shelves import refused

seeds = {
    (rule, shelf_count, span): refused(4, rule, shelf_count, free_percent=15, span=span)
    for rule in ("together", "apart") for shelf_count, span in [(20, 1), (30, 1), (30, 2)]
}
assert not any(seeds.values()), f"these shops got no plan: {seeds}"
