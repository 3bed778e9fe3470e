#!/usr/bin/env python3
# Measures how far a deal's cost moves when only the order of the products changes, and checks that
# against the limits that README.md gives. It runs the built program, $PROGRAM, for about
# 80 minutes on four cores.
import os
import random
import sys
from concurrent.futures import ThreadPoolExecutor

sys.path.append(os.path.join(os.path.dirname(__file__), "..", "test"))

import program

LIMIT_PERCENT = 25
ORDER_COUNT = 12


def generated_shop(rng, shelf_count, product_count, deal_count):
    shelves = [
        dict(name=f"S{i}", width_mm=rng.choice([600, 900]), height_mm=rng.choice([300, 400]),
             depth_mm=rng.choice([300, 400]), eye_level=i % 4 == 0)
        for i in range(shelf_count)
    ]
    products = [
        dict(name=f"P{i}", category=f"C{i % 5}", brand=f"B{i % 12}", width_mm=rng.randint(45, 180),
             height_mm=rng.randint(60, 300), depth_mm=rng.randint(40, 140),
             max_stack=rng.randint(1, 3), margin=rng.randint(5, 90) / 100,
             sold_per_day=rng.randint(2, 40) / 10, restock_days=rng.choice([3, 7, 14]),
             staple=i % 7 == 0)
        for i in range(product_count)
    ]
    deals = []
    for i in range(deal_count):
        goods = dict(brand=f"B{i}")
        kinds = [
            dict(type="eye_level", goods=goods, facings=rng.randint(2, 6)),
            dict(type="block", goods=goods, facings=rng.randint(3, 6)),
            dict(type="share", goods=goods, category=f"C{i % 5}", percent=rng.randint(30, 60)),
        ]
        deals.append(dict(name=f"D{i}", distributor="Acme", payment=rng.randint(5, 60),
                          conditions=rng.sample(kinds, rng.randint(1, 2))))
    return dict(shelves=shelves, products=products, deals=deals,
                eye_level_lift_percent=rng.choice([0, 15, 30]))


# Four brands want much of the same shelves, and their payments can outweigh all the sales.
def shop_with_large_deals(rng):
    shop = generated_shop(rng, rng.randint(2, 6), rng.randint(6, 16), 0)
    for product in shop["products"]:
        product.update(category=f"C{rng.randrange(3)}", brand=f"B{rng.randrange(4)}")
    for i in range(rng.randint(2, 6)):
        product = rng.choice(shop["products"])
        goods = dict(brand=product["brand"])
        kinds = [
            dict(type="eye_level", goods=goods, facings=rng.randint(2, 8)),
            dict(type="block", goods=goods, facings=rng.randint(3, 8)),
            dict(type="share", goods=goods, category=product["category"], percent=rng.randint(30, 80)),
        ]
        shop["deals"].append(dict(name=f"D{i}", distributor="Acme", payment=rng.randint(20, 600),
                                  conditions=rng.sample(kinds, rng.randint(1, 2))))
    return shop


# Eight shelves, with every kind of placing rule. C0 goes in the fridge or may do, C4 is household
# goods, and a few heavy goods stay on low shelves.
def shop_with_placing_rules(rng):
    shop = generated_shop(rng, 8, 38, 6)
    shop["shelves"][7]["chilled"] = True
    shop["max_shelves"] = rng.randint(1, 2)
    for product in shop["products"]:
        if product["category"] == "C0":
            product["storage"] = rng.choice(["chilled", "either", "either"])
        if product["staple"]:  # Or its minimum would seldom fit on so few shelves.
            product["restock_days"] = 3
        if rng.random() < 0.15:
            product["max_shelves"] = rng.randint(1, 3)
    heavy = [dict(category="C3"), dict(brand=f"B{rng.randrange(12)}")]
    low = [shelf["name"] for shelf in shop["shelves"] if not shelf["eye_level"]]
    food = [dict(category=f"C{i}") for i in rng.sample(range(4), rng.randint(2, 4))]
    shop["placing"] = [
        *(dict(type="only_on", goods=goods, shelves=rng.sample(low, 4)) for goods in heavy),
        dict(type="apart", goods=dict(category="C4"), **{"from": food}),
        *(dict(type="together", goods=dict(category=f"C{i}"), max_shelves=rng.randint(1, 3))
          for i in rng.sample(range(5), rng.randint(2, 4))),
    ]
    return shop


# A third of the deals are signed, or one more, and at least one.
def with_signed_deals(shop, rng):
    for deal in rng.sample(shop["deals"], max(1, len(shop["deals"]) // 3 + rng.randint(0, 1))):
        deal["signed"] = True
    return shop


# The widest range of any deal's cost, as a percentage of the total.
def spread(make_shop, seed):
    rng = random.Random(seed)
    shop = make_shop(rng)
    products = shop["products"]
    orders = [dict(shop, products=rng.sample(products, len(products))) for _ in range(ORDER_COUNT)]
    with ThreadPoolExecutor(os.cpu_count()) as pool:
        reports = [report for report in pool.map(program.plan_if_any, orders) if report]
    ranges = [
        [deal.cost for deal in answers if deal.cost is not None]
        for answers in zip(*(report.deals for report in reports), strict=True)
    ]
    widest = max((max(costs) - min(costs) for costs in ranges if costs), default=None)
    return None if widest is None else float(100 * widest / min(report.total for report in reports))


def check(label, make_shop, shop_count):
    spreads = [spread(make_shop, seed) for seed in range(shop_count)]
    spreads = sorted(each for each in spreads if each is not None)
    print(f"{label}: {len(spreads)} shops, median {spreads[len(spreads) // 2]:.1f}%, nine in ten"
          f" {spreads[len(spreads) * 9 // 10]:.1f}%, widest {spreads[-1]:.1f}%,"
          f" {sum(each > LIMIT_PERCENT for each in spreads)} over {LIMIT_PERCENT}%", flush=True)
    assert spreads[-1] <= LIMIT_PERCENT


if __name__ == "__main__":
    check("signed large deals", lambda rng: with_signed_deals(shop_with_large_deals(rng), rng), 150)
    check("signed deals", lambda rng: with_signed_deals(generated_shop(rng, 8, 38, 6), rng), 50)
    check("large deals", shop_with_large_deals, 300)
    check("placing rules", shop_with_placing_rules, 150)

    # A size is the number of shelves, products and deals.
    for size, shop_count in [((4, 20, 4), 100), ((8, 38, 6), 150), ((20, 100, 10), 6)]:
        check(size, lambda rng: generated_shop(rng, *size), shop_count)
