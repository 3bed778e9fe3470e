#!/usr/bin/env python3
# Checks that a shop takes at most twice as long with its placing rules as without them. It runs the
# built program, $PROGRAM, on one core for about 5 minutes, and needs Linux.
#
# A shared machine's speed can change by half from one second to the next, even by processor time. So
# the two shops run at once on the same core, where they take turns every few milliseconds, and
# whatever slows one slows the other too.
import os
import random
import sys
from concurrent.futures import ThreadPoolExecutor
from statistics import mean, median
from threading import Event

sys.path.append(os.path.join(os.path.dirname(__file__), "..", "test"))

import program
from shops import shop_with_placing_rules

LIMIT = 2

# A shop that comes this near the limit is judged by the median of several measurements.
NEAR_LIMIT, REPEATS = 1.5, 7

RULE_FIELDS = {"placing", "max_shelves", "chilled", "storage"}


def without_rules(value):
    if isinstance(value, list):
        return [without_rules(each) for each in value]
    if isinstance(value, dict):
        return {key: without_rules(each) for key, each in value.items() if key not in RULE_FIELDS}
    return value


# Each of the two is run again until the other has finished too.
def measure_ratio(shop):
    has_finished = [Event(), Event()]

    def mean_seconds(each_shop, finished):
        seconds = []
        while not all(event.is_set() for event in has_finished):
            try:
                seconds.append(program.processor_seconds(each_shop))
            finally:
                finished.set()
        return None if None in seconds else mean(seconds)

    with ThreadPoolExecutor(2) as pool:
        ruled, free = pool.map(mean_seconds, [shop, without_rules(shop)], has_finished)
    return ruled and free and ruled / free


# None if the staples don't fit.
def steady_ratio(shop):
    ratio = measure_ratio(shop)
    if ratio is None or ratio < NEAR_LIMIT:
        return ratio
    return median(measure_ratio(shop) for _ in range(REPEATS))


os.sched_setaffinity(0, {min(os.sched_getaffinity(0))})
ratios = [steady_ratio(shop_with_placing_rules(random.Random(seed))) for seed in range(60)]
ratios = sorted(ratio for ratio in ratios if ratio is not None)
print(f"{len(ratios)} shops, median {ratios[len(ratios) // 2]:.2f} times, most {ratios[-1]:.2f}")
assert ratios[-1] <= LIMIT
