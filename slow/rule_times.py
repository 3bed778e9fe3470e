#!/usr/bin/env python3
# Checks that a shop takes at most twice as long with its placing rules as without them. It runs the
# built program, $PROGRAM, one shop at a time, for about 3 minutes.
import os
import random
import sys
import time

sys.path.append(os.path.join(os.path.dirname(__file__), "..", "test"))

import program
from shops import shop_with_placing_rules

RULE_FIELDS = {"placing", "max_shelves", "chilled", "storage"}


def without_rules(value):
    if isinstance(value, list):
        return [without_rules(each) for each in value]
    if isinstance(value, dict):
        return {key: without_rules(each) for key, each in value.items() if key not in RULE_FIELDS}
    return value


# None if the staples don't fit.
def seconds(shop):
    start = time.monotonic()
    return program.plan_if_any(shop) and time.monotonic() - start


shops = [shop_with_placing_rules(random.Random(seed)) for seed in range(60)]
times = [(seconds(shop), seconds(without_rules(shop))) for shop in shops]
ratios = sorted(ruled / free for ruled, free in times if ruled and free)
print(f"{len(ratios)} shops, median {ratios[len(ratios) // 2]:.2f} times, most {ratios[-1]:.2f}")
assert ratios[-1] <= 2
