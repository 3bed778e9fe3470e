# The shop's rules, written from README.md, for the scripts to check layouts by. A layout is a list of
# shelves, each with its facings from left to right as (product, packs) pairs.
import math
from decimal import Decimal
from fractions import Fraction


def capacity(shelf, product):
    high = min(product["max_stack"], shelf["height_mm"] // product["height_mm"])
    return high * (shelf["depth_mm"] // product["depth_mm"])


def is_met(condition, shelves):
    brand = condition["goods"]["brand"]
    marks = [
        (shelf, "".join("x" if product["brand"] == brand else "." for product, _ in facings))
        for shelf, facings in shelves
    ]
    if condition["type"] == "eye_level":
        return sum(row.count("x") for shelf, row in marks if shelf["eye_level"]) >= condition["facings"]
    if condition["type"] == "block":
        return any("x" * condition["facings"] in row for _, row in marks)
    shown = [p for _, facings in shelves for p, _ in facings if p["category"] == condition["category"]]
    theirs = sum(p["width_mm"] for p in shown if p["brand"] == brand)
    return theirs > 0 and theirs * 100 >= condition["percent"] * sum(p["width_mm"] for p in shown)


# The product's packs at eye level, and elsewhere.
def stock(product, shelves):
    return [
        sum(n for shelf, facings in shelves for other, n in facings
            if other is product and shelf["eye_level"] == is_high)
        for is_high in (True, False)
    ]


# Whether it's a staple that lacks the owner's minimum, or else runs out before it's restocked.
def is_short(shop, product, high, low):
    if "minimum_packs" in product:
        return high + low < product["minimum_packs"]
    rate = Fraction(str(product["sold_per_day"]))
    fast_rate = rate * (100 + shop["eye_level_lift_percent"]) / 100
    return product["staple"] and high / fast_rate + low / rate < product["restock_days"]


# What the owner gets by exact arithmetic from the printed packs, rounded once, toward zero.
def earnings(shop, product, shelves):
    return earnings_of_packs(shop, product, *stock(product, shelves))


def earnings_of_packs(shop, product, high, low):
    rate, days = Fraction(str(product["sold_per_day"])), Fraction(product["restock_days"])
    fast_rate = rate * (100 + shop["eye_level_lift_percent"]) / 100
    fast_days = min(days, high / fast_rate)
    sold = fast_rate * fast_days + min(low, rate * (days - fast_days))
    return Decimal(math.trunc(sold * 30 / days * Fraction(str(product["margin"])) * 100)) / 100


def is_one_of(goods, product):
    return all(product[{"product": "name"}.get(key, key)] == value for key, value in goods.items())


# The shelves that hold any of the goods, by name.
def shelves_with(goods, shelves):
    return {shelf["name"] for shelf, facings in shelves if any(is_one_of(goods, p) for p, _ in facings)}


def keeps_rule(rule, shelves):
    taken = shelves_with(rule["goods"], shelves)
    if rule["type"] == "only_on":
        return taken <= set(rule["shelves"])
    if rule["type"] == "apart":
        return not any(taken & shelves_with(others, shelves) for others in rule["from"])
    return len(taken) <= rule["max_shelves"]


# Whether the product keeps its storage and its limit on shelves.
def is_in_place(shop, product, shelves):
    taken = shelves_with(dict(product=product["name"]), shelves)
    fridges = {shelf["name"] for shelf, _ in shelves if shelf.get("chilled")}
    wrong = dict(ambient=taken & fridges, chilled=taken - fridges, either=set())
    limit = product.get("max_shelves", shop.get("max_shelves", len(shelves)))
    return not wrong[product.get("storage", "ambient")] and len(taken) <= limit
