# Shops of the owner's size whose true figures are known: 8 shelves, 40 products and 6 deals. Every
# product fits on every shelf. slow/solve_shops.py works the figures out, without the program.
import random

from rules import capacity

# For each seed, the most that any layout earns and each deal's true cost, in cents. A seed is
# missing if the best layout couldn't be made certain.
TRUE_FIGURES = {
    0: (146490, [1032, 1257, 414, 38, 516, 1179]),
    1: (99316, [1335, 639, 2114, 496, 0, 725]),
    3: (105797, [0, 1505, 1937, 1163, 0, 2016]),
    4: (170971, [0, 0, 348, 654, 0, 0]),
    5: (106022, [1147, 0, 0, 9170, 199, 3274]),
    6: (154679, [0, 0, 0, 1688, 0, 0]),
    7: (145194, [1039, 1442, 1429, 1302, 0, 2190]),
    8: (146544, [737, 4496, 2294, 3773, 1504, 2217]),
    9: (124278, [0, 0, 644, 26, 0, 401]),
    10: (166097, [6428, 0, 1525, 2151, 0, 1019]),
    12: (161586, [1366, 0, 716, 671, 519, 0]),
    13: (152116, [1003, 3634, 686, 7635, 1213, 1044]),
    14: (125122, [328, 1895, 559, 940, 0, 4027]),
    15: (130302, [1515, 3251, 5959, 2685, 1236, 3523]),
    16: (188826, [583, 0, 1246, 2030, 2187, 687]),
    17: (118687, [844, 526, 0, 1624, 680, 248]),
    19: (107712, [718, 392, 315, 978, 593, 1095]),
    20: (160117, [0, 0, 4016, 1923, 523, 440]),
    21: (144452, [0, 6031, 1488, 0, 3012, 1081]),
    23: (146413, [3757, 1366, 2044, 1511, 16, 1361]),
}


def solvable_shop(seed):
    rng = random.Random(seed)
    shelves = [
        dict(name=f"S{i}", width_mm=900 if i % 4 == 0 else rng.choice([600, 900]),
             height_mm=300 if i % 4 == 0 else 400, depth_mm=300 if i % 4 == 0 else 400,
             eye_level=i % 4 == 0)
        for i in range(8)
    ]
    products = []
    for i in range(40):
        product = dict(name=f"P{i}", category=f"C{i % 8}", brand=f"B{i % 24}",
                       width_mm=5 * rng.randint(9, 36), height_mm=rng.randint(60, 300),
                       depth_mm=rng.randint(40, 140), max_stack=rng.randint(1, 3),
                       margin=rng.randint(5, 90) / 100, restock_days=rng.choice([3, 7, 14]),
                       staple=i % 7 == 0)
        packs = capacity(shelves[0], product) * rng.uniform(1, 5)
        products.append(dict(product, sold_per_day=round(packs / product["restock_days"], 1)))
    deals = []
    for i in range(6):
        goods = dict(brand=f"B{i}")
        kinds = [
            dict(type="eye_level", goods=goods, facings=rng.randint(2, 5)),
            dict(type="block", goods=goods, facings=rng.randint(3, 5)),
            dict(type="share", goods=goods, category=f"C{i}", percent=rng.randint(30, 60)),
        ]
        deals.append(dict(name=f"D{i}", distributor="Acme", payment=rng.randint(5, 60),
                          conditions=rng.sample(kinds, rng.randint(1, 2))))
    return dict(shelves=shelves, products=products, deals=deals,
                eye_level_lift_percent=rng.choice([0, 15, 30]))
