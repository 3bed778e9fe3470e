#!/usr/bin/env python3
# Measures how often shares that take up nearly all of a category are missed, though the shelves have
# room. It runs the built program, $PROGRAM, for about 5 minutes on four cores.
import os
import random
import sys
from concurrent.futures import ThreadPoolExecutor

sys.path.append(os.path.join(os.path.dirname(__file__), "..", "test"))

import program

TEA_EARNS, DRINK_EARNS, PAYMENT = 30, 18, 200

# Each product sells all that's wanted from this many facings.
ENOUGH_FACINGS = 4


def pack(name, category, width_mm, margin, **more):
    return dict(name=name, category=category, width_mm=width_mm, height_mm=200, depth_mm=100,
                margin=margin, sold_per_day=2, restock_days=7, **more)


# Whether facings of these widths leave a quarter of every shelf free.
def fits(widths, shelf_count):
    free = [750] * shelf_count
    for width in sorted(widths, reverse=True):
        free[free.index(max(free))] -= width
    return min(free) >= 0


# Each brand's widths and share, from a layout that meets the shares and sells all that's wanted.
# None if that layout doesn't fit, or the shares that it meets come to less than `total_percent`.
def draw_brands(rng, shelf_count, pack_counts, total_percent):
    runs = [[(rng.randint(50, 130), rng.randint(ENOUGH_FACINGS, 24 // count)) for _ in range(count)]
            for count in pack_counts]
    taken = [sum(width * facings for width, facings in brand) for brand in runs]
    percents = [100 * each // sum(taken) for each in taken]
    if sum(percents) < total_percent:
        return None
    widths = [width for brand in runs for width, facings in brand for _ in range(facings)]
    if not fits(widths + [100] * ENOUGH_FACINGS, shelf_count):
        return None
    while sum(percents) > total_percent:
        percents[percents.index(max(percents))] -= 1
    return [([width for width, _ in brand], percent) for brand, percent in zip(runs, percents)]


# Tea, and two or three brands of up to `most_packs` drinks. Each brand has a deal for its share.
def shop_with_shares(rng, total_percent, most_packs):
    pack_counts = [rng.randint(1, most_packs) for _ in range(rng.randint(2, 3))]
    shelf_count = rng.randint(max(4, sum(pack_counts)), max(8, sum(pack_counts)))
    brands = None
    while not brands:
        brands = draw_brands(rng, shelf_count, pack_counts, total_percent)
    products, deals = [pack("Tea", "grocery", 100, 0.5)], []
    for at, (widths, percent) in enumerate(brands):
        products += [pack(f"P{at}-{i}", "drinks", width, 0.3, brand=f"B{at}") for i, width in enumerate(widths)]
        share = dict(type="share", goods=dict(brand=f"B{at}"), category="drinks", percent=percent)
        deals.append(dict(name=f"D{at}", distributor="Acme", payment=PAYMENT, signed=rng.random() < 0.5,
                          conditions=[share]))
    rng.shuffle(products)
    shelves = [dict(name=f"S{i}", width_mm=1000, height_mm=300, depth_mm=400) for i in range(shelf_count)]
    return dict(shelves=shelves, products=products, deals=deals)


# Whether the plan meets every deal at no cost, and sells all that's wanted.
def is_right(shop):
    total = TEA_EARNS + DRINK_EARNS * (len(shop["products"]) - 1) + PAYMENT * len(shop["deals"])
    report = program.plan_if_any(shop)
    return report and report.total == total and [deal.cost for deal in report.deals] == [0] * len(shop["deals"])


# The seeds of the shops that are refused, or get a worse answer than their layout gives.
def missed(shop_count, least_percent, most_packs):
    def is_missed(seed):
        rng = random.Random(seed)
        return not is_right(shop_with_shares(rng, rng.randint(least_percent, 100), most_packs))

    with ThreadPoolExecutor(os.cpu_count()) as pool:
        return [seed for seed, failed in enumerate(pool.map(is_missed, range(shop_count))) if failed]


if __name__ == "__main__":
    for most_packs in (1, 3):
        for least_percent in (95, 100):
            seeds = missed(300, least_percent, most_packs)
            print(f"brands of up to {most_packs}, shares of {least_percent}% to 100%:"
                  f" {len(seeds)} of 300 missed {seeds}", flush=True)
