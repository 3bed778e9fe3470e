# Finds the very best layout of a shop of a real size, without the program's help. It needs a shop of
# this form: the shelves at eye level have one height and depth, and so do the others; and each deal
# pays every 30 days, for a brand that's sold in just one category, which no other deal touches.
#
# It first treats each level as one long shelf, where the best choice can be found exactly. No real
# layout can earn more than that. It then cuts that choice into the real shelves, and checks the result
# by the rules, which shows that one earns as much. All money is in cents.
import itertools
import math
import random
from collections import namedtuple
from fractions import Fraction

from rules import capacity, earnings, earnings_of_packs, is_met, is_short, stock

# The width that some products take at each level, what they earn, and their facings, as
# (product, at eye level, elsewhere).
Choice = namedtuple("Choice", "eye_mm low_mm cents facings")
NOTHING = Choice(0, 0, 0, ())


# The best choice wasn't fitted into the real shelves, so the shop's best layout isn't known.
class CannotCut(Exception):
    pass


def levels(shop):
    return [[each for each in shop["shelves"] if each["eye_level"] == high] for high in (True, False)]


def demand(product):
    return Fraction(str(product["sold_per_day"])) * product["restock_days"]


# Every choice for one product, up to the facings that hold all that it can sell, or `wanted` of them.
def product_choices(shop, product, wanted=0):
    most_packs = demand(product) * (100 + shop["eye_level_lift_percent"]) / 100
    eye_packs, low_packs = (capacity(shelves[0], product) for shelves in levels(shop))
    counts = [range(max(wanted, math.ceil(most_packs / packs)) + 1) if packs else [0]
              for packs in (eye_packs, low_packs)]
    return [
        Choice(eye * product["width_mm"], low * product["width_mm"],
               int(100 * earnings_of_packs(shop, product, eye * eye_packs, low * low_packs)),
               ((product, eye, low),))
        for eye, low in itertools.product(*counts)
        if not is_short(shop, product, eye * eye_packs, low * low_packs)
    ]


def join(first, second):
    return [Choice(a.eye_mm + b.eye_mm, a.low_mm + b.low_mm, a.cents + b.cents, a.facings + b.facings)
            for a in first for b in second]


# Leaves out each choice that another equals or beats in no more width.
def worthwhile(choices):
    kept, narrowest = [], {}
    for choice in sorted(choices, key=lambda each: (-each.cents, each.eye_mm, each.low_mm)):
        if not any(eye <= choice.eye_mm and low <= choice.low_mm for eye, low in narrowest.items()):
            kept.append(choice)
            narrowest[choice.eye_mm] = choice.low_mm
    return kept


def free_choices(shop, products):
    choices = [NOTHING]
    for product in products:
        choices = worthwhile(join(choices, worthwhile(product_choices(shop, product))))
    return choices


def has_facings(choice, condition):
    eye, low = (sum(facings[level] for facings in choice.facings) for level in (1, 2))
    return (max(eye, low) if condition["type"] == "block" else eye) >= condition.get("facings", 0)


def has_share(choice, percent, rivals_mm):
    theirs_mm = choice.eye_mm + choice.low_mm
    return theirs_mm > 0 and theirs_mm * 100 >= percent * (theirs_mm + rivals_mm)


def brand_of(deal):
    return deal["conditions"][0]["goods"]["brand"]


# The choices for a category's products that meet its deal.
def deal_choices(shop, products, deal):
    rivals = free_choices(shop, [each for each in products if each["brand"] != brand_of(deal)])
    widest_mm = max(choice.eye_mm + choice.low_mm for choice in rivals)
    theirs = [NOTHING]
    for product in products:
        if product["brand"] == brand_of(deal):
            # With this many facings, the product would meet the deal by itself.
            wanted = max(
                each.get("facings")
                or widest_mm * each["percent"] // (100 - each["percent"]) // product["width_mm"] + 1
                for each in deal["conditions"]
            )
            theirs = join(theirs, product_choices(shop, product, wanted))

    # Of the choices that have the facings, only the best of each width matters.
    theirs = {
        (choice.eye_mm, choice.low_mm): choice
        for choice in sorted(theirs, key=lambda each: each.cents)
        if all(has_facings(choice, each) for each in deal["conditions"])
    }.values()

    choices, percent = [], max(each.get("percent", 0) for each in deal["conditions"])
    for rivals_mm in {choice.eye_mm + choice.low_mm for choice in rivals}:
        enough = [choice for choice in theirs if has_share(choice, percent, rivals_mm)]
        choices += join(worthwhile(enough), [c for c in rivals if c.eye_mm + c.low_mm == rivals_mm])
    return worthwhile(choices)


# What a choice earns, less a rent in cents for each millimeter at each level.
def net(choice, rents):
    return choice.cents - rents[0] * choice.eye_mm - rents[1] * choice.low_mm


# At any rents, no choices that fit can earn more than this.
def ceiling(groups, room_mm, rents):
    return (sum(max(net(choice, rents) for choice in group) for group in groups)
            + rents[0] * room_mm[0] + rents[1] * room_mm[1])


# Rents that give a low ceiling. They're multiples of 1/256, so that floats hold every sum exactly.
def fair_rents(groups, room_mm):
    rents, step = (8.0, 8.0), 4.0
    while step >= 1 / 256:
        moves = itertools.product((0, step, -step), repeat=2)
        nearby = [(max(0, rents[0] + eye), max(0, rents[1] + low)) for eye, low in moves]
        best = min(nearby, key=lambda each: ceiling(groups, room_mm, each))
        rents, step = best, step / 2 if best == rents else step
    return rents


# The best way to take one choice from each group. A way that comes within `gap` of the ceiling can't
# have given up more than that of any groups' best net earnings, so there are few to try.
def best_choice(groups, room_mm):
    rents = fair_rents(groups, room_mm)
    for gap in (25 * 2 ** doublings for doublings in range(12)):
        ways, least = [NOTHING], -gap
        for group in groups:
            top = max(net(choice, rents) for choice in group)
            least += top
            ways = worthwhile(
                way for way in join(ways, [each for each in group if net(each, rents) >= top - gap])
                if net(way, rents) >= least and way.eye_mm <= room_mm[0] and way.low_mm <= room_mm[1]
            )
        if ways and ways[0].cents >= ceiling(groups, room_mm, rents) - gap:
            return ways[0]
    raise AssertionError("nothing fits")


# Shares pieces, which are lists of facings that have to stay together, among shelves.
def cut(pieces, shelves):
    rng = random.Random(1)
    for _ in range(2_000):
        left, rows = rng.sample(pieces, len(pieces)), []
        for shelf in shelves:
            fills = {0: ()}
            for at, piece in enumerate(left):
                width_mm = sum(product["width_mm"] for product in piece)
                for used_mm, taken in list(fills.items()):
                    if used_mm + width_mm <= shelf["width_mm"]:
                        fills.setdefault(used_mm + width_mm, taken + (at,))
            taken = fills[max(fills)]
            rows.append((shelf, [(each, capacity(shelf, each)) for at in taken for each in left[at]]))
            left = [piece for at, piece in enumerate(left) if at not in taken]
        if not left:
            return rows
    raise CannotCut()


def to_layout(shop, choice):
    blocks = {brand_of(deal): each["facings"] for deal in shop["deals"] for each in deal["conditions"]
              if each["type"] == "block"}
    layout = []
    for level, shelves in enumerate(levels(shop), start=1):
        loose = [facings[0] for facings in choice.facings for _ in range(facings[level])]
        pieces = []
        for brand, size in blocks.items():
            theirs = [product for product in loose if product["brand"] == brand]
            if len(theirs) >= size:
                pieces.append(theirs[:size])
                loose = [product for product in loose if product["brand"] != brand] + theirs[size:]
        layout += cut(pieces + [[product] for product in loose], shelves)
    return layout


# What a layout earns by the rules, apart from the payment of the deal that's set aside.
def value(shop, layout, set_aside):
    for product in shop["products"]:
        assert not is_short(shop, product, *stock(product, layout))
    payments = sum(deal["payment"] for deal in shop["deals"] if deal is not set_aside
                   and all(is_met(each, layout) for each in deal["conditions"]))
    return int(100 * (payments + sum(earnings(shop, each, layout) for each in shop["products"])))


# The most that the shop can earn, and each deal's true cost.
def solve(shop):
    room_mm = [sum(shelf["width_mm"] for shelf in shelves) for shelves in levels(shop)]
    categories = {}
    for product in shop["products"]:
        categories.setdefault(product["category"], []).append(product)

    free = {name: free_choices(shop, products) for name, products in categories.items()}
    groups, meeting = dict(free), []
    for deal in shop["deals"]:
        [name] = {each["category"] for each in shop["products"] if each["brand"] == brand_of(deal)}
        choices = deal_choices(shop, categories[name], deal)
        meeting.append((deal, name, choices))
        paid = [choice._replace(cents=choice.cents + 100 * deal["payment"]) for choice in choices]
        groups[name] = worthwhile(free[name] + paid)

    def most(changed, set_aside=None, required=()):
        choice = best_choice(list({**groups, **changed}.values()), room_mm)
        layout = to_layout(shop, choice)
        assert value(shop, layout, set_aside) == choice.cents
        assert all(is_met(each, layout) for each in required)
        return choice.cents

    return most({}), [
        most({name: free[name]}, deal) - most({name: choices}, deal, deal["conditions"])
        for deal, name, choices in meeting
    ]
