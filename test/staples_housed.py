#!/usr/bin/env python3
# Runs the built program, $PROGRAM, on shops that are each built around a layout that has every staple and
# keeps the placing rules with room to spare, so they have to get a plan.
from measures import refused_staples

seeds = {
    (rule, shelf_count, span): refused_staples(4, rule, shelf_count, free_percent=15, span=span)
    for rule in ("together", "apart") for shelf_count, span in [(20, 1), (30, 1), (30, 2)]
}
assert not any(seeds.values()), f"these shops got no plan: {seeds}"
