#!/usr/bin/env python3
# Runs the built program, $PROGRAM, on a shop of a real size, on the same with the most placing rules
# or with signed deals, and on one with the largest figures, and checks the printed plans against the
# rules.
import random

import program
from rules import earnings, is_in_place, is_met, is_short, keeps_rule, stock


def real_shop():
    rng = random.Random(1)
    shelves = [
        dict(name=f"S{i}", width_mm=rng.choice([900, 1200]), height_mm=rng.choice([250, 400]),
             depth_mm=rng.choice([300, 400]), eye_level=i % 4 == 0)
        for i in range(12)
    ]
    products = [
        dict(name=f"P{i}", category=f"C{i % 8}", brand=f"B{i % 24}", width_mm=rng.randint(45, 180),
             height_mm=rng.randint(60, 300), depth_mm=rng.randint(40, 140),
             max_stack=rng.randint(1, 3), margin=rng.randint(5, 90) / 100,
             sold_per_day=rng.randint(1, 12) / 4, restock_days=rng.choice([2, 3, 7]),
             staple=i % 7 == 0)
        for i in range(120)
    ]
    deals = []
    for i in range(6):
        goods = dict(brand=f"B{i}")
        kinds = [
            dict(type="eye_level", goods=goods, facings=3 + i),
            dict(type="block", goods=goods, facings=4 + i),
            dict(type="share", goods=goods, category=f"C{i}", percent=50),
        ]
        deals.append(dict(name=f"D{i}", distributor="Acme", payment=[90, 2][i % 2],
                          conditions=[kinds[i % 3], kinds[(i + 1) % 3]]))
    return dict(shelves=shelves, products=products, deals=deals, eye_level_lift_percent=20)


# The last two shelves are a fridge. The few rules are repeated, to make the longest list.
def ruled_shop():
    shop = dict(real_shop(), max_shelves=1)
    for shelf in shop["shelves"][-2:]:
        shelf["chilled"] = True
    for product in shop["products"]:
        product["storage"] = dict(C0="either", C6="chilled").get(product["category"], "ambient")
        if product["staple"]:
            product["max_shelves"] = 2
    food = [dict(category=f"C{i}") for i in range(5)]
    shop["placing"] = 20_000 * [
        dict(type="only_on", goods=dict(brand="B3"), shelves=["S1", "S2", "S4"]),
        dict(type="only_on", goods=dict(category="C3"), shelves=["S2", "S3", "S4", "S5"]),
        dict(type="apart", goods=dict(category="C7"), **{"from": food}),
        dict(type="together", goods=dict(category="C1"), max_shelves=2),
        dict(type="together", goods=dict(brand="B2", category="C2"), max_shelves=1),
    ]
    return shop


def extreme_shop():
    shelves = [dict(name="S0", width_mm=10_000, height_mm=10_000, depth_mm=10_000, eye_level=True)]
    products = [
        dict(name=f"P{i}", category="C", brand=f"B{i}", width_mm=1, height_mm=1, depth_mm=1,
             max_stack=10_000, margin=1_000_000, sold_per_day=10_000, restock_days=3_660, staple=True)
        for i in range(2)
    ]
    share = dict(type="share", goods=dict(brand="B0"), category="C", percent=99)
    deals = [dict(name="D0", distributor="Acme", payment=1_000_000_000, conditions=[share])]
    return dict(shelves=shelves, products=products, deals=deals, eye_level_lift_percent=100)


# P0 is sold at the largest loss, and its minimum is a prime near the largest.
def extreme_loss_shop():
    shop = extreme_shop()
    shop["products"][0].update(margin=-1_000_000, minimum_packs=99_999_989)
    return signed(shop, 0)


# These deals are signed, and pay nothing.
def signed(shop, *deals):
    for at in deals:
        shop["deals"][at].update(signed=True, payment=0)
    return shop


# Each shelf with its facings from left to right, as (product, packs) pairs.
def read_shelves(shop, report):
    products = {product["name"]: product for product in shop["products"]}
    for shelf, runs in zip(shop["shelves"], report.shelves, strict=True):
        facings, edge = [], 0
        for run in runs:
            product = products[run.name]
            assert run.from_mm == edge
            edge += run.facings * product["width_mm"]
            assert run.to_mm == edge <= shelf["width_mm"]
            assert run.high * product["height_mm"] <= shelf["height_mm"]
            assert run.deep * product["depth_mm"] <= shelf["depth_mm"]
            facings += [(product, run.high * run.deep)] * run.facings
        yield shelf, facings


# The fewest packs that reach the owner's minimum in the product's facings, which are on one shelf.
def fewest_packs(product, shelves):
    [(shelf, count)] = [(shelf, count) for shelf, facings in shelves
                        if (count := sum(other is product for other, _ in facings))]
    layers = range(count, count * (shelf["height_mm"] // product["height_mm"]) + 1, count)
    return min(layer * deep for layer in layers[:product["max_stack"]]
               if (deep := -(-product["minimum_packs"] // layer)) <= shelf["depth_mm"] // product["depth_mm"])


# Returns whether each deal was met.
def check(shop):
    report = program.plan(shop)
    shelves = list(read_shelves(shop, report))
    for product in shop["products"]:
        assert not is_short(shop, product, *stock(product, shelves)), product
        assert is_in_place(shop, product, shelves), product
        if product["margin"] < 0 and "minimum_packs" in product:
            assert sum(stock(product, shelves)) == fewest_packs(product, shelves), product
    for rule in shop.get("placing", []):
        assert keeps_rule(rule, shelves), rule

    for product, earned in zip(shop["products"], report.earnings, strict=True):
        assert earned == earnings(shop, product, shelves), (product, earned)
    assert report.sales == sum(report.earnings)

    met = [all(is_met(each, shelves) for each in deal["conditions"]) for deal in shop["deals"]]
    headings = [deal.heading for deal in report.deals]
    assert met == [word != "DECLINE" for word in headings]
    assert [deal.get("signed", False) for deal in shop["deals"]] == [word == "SIGNED" for word in headings]
    assert report.payments == sum(deal["payment"] for deal, is_paid in zip(shop["deals"], met) if is_paid)
    return met


assert set(check(real_shop())) == {True, False}
assert set(check(ruled_shop())) == {True, False}
assert set(check(signed(real_shop(), 1, 3))) == {True, False}
assert check(extreme_shop()) == [True]
assert check(signed(extreme_shop(), 0)) == [True]
assert check(extreme_loss_shop()) == [True]
