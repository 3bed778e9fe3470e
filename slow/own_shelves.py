#!/usr/bin/env python3
# Measures how often staples are refused, though they fit, if each category has to have shelves of its
# own. It runs the built program, $PROGRAM, for about 5 minutes on four cores.
import os
import random
import sys
from concurrent.futures import ThreadPoolExecutor

sys.path.append(os.path.join(os.path.dirname(__file__), "..", "test"))

import program


# Staples that need one facing each, and leave at least `free_percent` of the shelf free.
def staples_for(rng, shelf, category, free_percent):
    room = shelf["width_mm"] * (100 - free_percent) // 100
    while room >= 60:
        width = rng.randint(60, min(160, room))
        room -= width
        yield dict(category=category, width_mm=width, height_mm=rng.randint(100, shelf["height_mm"]),
                   depth_mm=100, margin=0.5, sold_per_day=0.4, restock_days=10, staple=True)


# Built around a layout in which each category has `span` shelves to itself. `rule` is the type of the
# placing rules that hold it to that.
def shop_with_own_shelves(rng, rule, shelf_count, free_percent, span):
    shelves = [
        dict(name=f"S{i}", width_mm=rng.choice([600, 900, 1000]), height_mm=rng.choice([200, 300, 400]),
             depth_mm=400)
        for i in range(shelf_count)
    ]
    categories = [dict(category=f"C{i}") for i in range(shelf_count // span)]
    products = [
        product for at, shelf in enumerate(shelves)
        for product in staples_for(rng, shelf, f"C{at // span}", free_percent)
    ]
    rng.shuffle(products)
    rng.shuffle(shelves)
    placing = [
        dict(type="together", goods=goods, max_shelves=span) if rule == "together" else
        dict(type="apart", goods=goods, **{"from": [other for other in categories if other != goods]})
        for goods in categories
    ]
    return dict(shelves=shelves, products=[dict(each, name=f"P{i}") for i, each in enumerate(products)],
                placing=placing)


# The seeds of the shops that get no plan.
def refused(shop_count, rule, shelf_count, free_percent, span=1):
    def is_refused(seed):
        shop = shop_with_own_shelves(random.Random(seed), rule, shelf_count, free_percent, span)
        return not program.plan_if_any(shop)

    with ThreadPoolExecutor(os.cpu_count()) as pool:
        return [seed for seed, failed in enumerate(pool.map(is_refused, range(shop_count))) if failed]


if __name__ == "__main__":
    # A size is the number of shelves, the percentage of each that's free, and a category's shelves.
    for size in [(20, 15, 1), (30, 15, 1), (60, 15, 1), (30, 0, 1), (30, 15, 2), (30, 10, 2), (30, 5, 2)]:
        for rule in ("together", "apart"):
            print(f"{size}, {rule}: {len(refused(20, rule, *size))} of 20 refused", flush=True)
