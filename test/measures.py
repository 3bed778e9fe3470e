# Measures how well the built program searches. The scripts here take a few shops, and those in slow/ take
# enough for README.md's tables.
import os
import random
from concurrent.futures import ThreadPoolExecutor

import program
from shops import DRINK_EARNS, SHARE_PAYMENT, TEA_EARNS, shop_with_own_shelves, shop_with_shares

# README.md's limit on how far a cost can be out, as a percentage of the total.
COST_LIMIT_PERCENT = 25

ORDER_COUNT = 12


# The widest range of any deal's cost over several orders of the products, as a percentage of the total.
def cost_spread(make_shop, seed):
    rng = random.Random(seed)
    shop = make_shop(rng)
    products = shop["products"]
    orders = [dict(shop, products=rng.sample(products, len(products))) for _ in range(ORDER_COUNT)]
    with ThreadPoolExecutor(os.cpu_count()) as pool:
        reports = [report for report in pool.map(program.plan_if_any, orders) if report]
    ranges = [
        [deal.cost for deal in answers if deal.cost is not None]
        for answers in zip(*(report.deals for report in reports), strict=True)
    ]
    widest = max((max(costs) - min(costs) for costs in ranges if costs), default=None)
    return None if widest is None else float(100 * widest / min(report.total for report in reports))


# Whether the plan meets every deal at no cost, and sells all that's wanted.
def meets_all_shares(shop):
    total = TEA_EARNS + DRINK_EARNS * (len(shop["products"]) - 1) + SHARE_PAYMENT * len(shop["deals"])
    report = program.plan_if_any(shop)
    return report and report.total == total and [deal.cost for deal in report.deals] == [0] * len(shop["deals"])


# The seeds of the shops that are refused, or get a worse answer than their layout gives.
def missed_shares(shop_count, least_percent, most_packs):
    def is_missed(seed):
        rng = random.Random(seed)
        return not meets_all_shares(shop_with_shares(rng, rng.randint(least_percent, 100), most_packs))

    with ThreadPoolExecutor(os.cpu_count()) as pool:
        return [seed for seed, failed in enumerate(pool.map(is_missed, range(shop_count))) if failed]


# The seeds of the shops that get no plan.
def refused_staples(shop_count, rule, shelf_count, free_percent, span=1):
    def is_refused(seed):
        shop = shop_with_own_shelves(random.Random(seed), rule, shelf_count, free_percent, span)
        return not program.plan_if_any(shop)

    with ThreadPoolExecutor(os.cpu_count()) as pool:
        return [seed for seed, failed in enumerate(pool.map(is_refused, range(shop_count))) if failed]
