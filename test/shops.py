# Draws shops for the scripts here and in slow/. README.md's figures, and the seeds that tests name, are
# for just these shops, so a change has to keep the order in which the random numbers are drawn.

# In a shop with shares, what each product earns if it sells all that's wanted, and what each deal pays.
TEA_EARNS, DRINK_EARNS, SHARE_PAYMENT = 30, 18, 200

# Each of its products sells all that's wanted from this many facings.
ENOUGH_FACINGS = 4


def ordinary_shop(rng, shelf_count, product_count, deal_count):
    shelves = [
        dict(name=f"S{i}", width_mm=rng.choice([600, 900]), height_mm=rng.choice([300, 400]),
             depth_mm=rng.choice([300, 400]), eye_level=i % 4 == 0)
        for i in range(shelf_count)
    ]
    products = [
        dict(name=f"P{i}", category=f"C{i % 5}", brand=f"B{i % 12}", width_mm=rng.randint(45, 180),
             height_mm=rng.randint(60, 300), depth_mm=rng.randint(40, 140),
             max_stack=rng.randint(1, 3), margin=rng.randint(5, 90) / 100,
             sold_per_day=rng.randint(2, 40) / 10, restock_days=rng.choice([3, 7, 14]),
             staple=i % 7 == 0)
        for i in range(product_count)
    ]
    deals = []
    for i in range(deal_count):
        goods = dict(brand=f"B{i}")
        kinds = [
            dict(type="eye_level", goods=goods, facings=rng.randint(2, 6)),
            dict(type="block", goods=goods, facings=rng.randint(3, 6)),
            dict(type="share", goods=goods, category=f"C{i % 5}", percent=rng.randint(30, 60)),
        ]
        deals.append(dict(name=f"D{i}", distributor="Acme", payment=rng.randint(5, 60),
                          conditions=rng.sample(kinds, rng.randint(1, 2))))
    return dict(shelves=shelves, products=products, deals=deals,
                eye_level_lift_percent=rng.choice([0, 15, 30]))


# Four brands want much of the same shelves, and their payments can outweigh all the sales.
def shop_with_large_deals(rng):
    shop = ordinary_shop(rng, rng.randint(2, 6), rng.randint(6, 16), 0)
    for product in shop["products"]:
        product.update(category=f"C{rng.randrange(3)}", brand=f"B{rng.randrange(4)}")
    for i in range(rng.randint(2, 6)):
        product = rng.choice(shop["products"])
        goods = dict(brand=product["brand"])
        kinds = [
            dict(type="eye_level", goods=goods, facings=rng.randint(2, 8)),
            dict(type="block", goods=goods, facings=rng.randint(3, 8)),
            dict(type="share", goods=goods, category=product["category"], percent=rng.randint(30, 80)),
        ]
        shop["deals"].append(dict(name=f"D{i}", distributor="Acme", payment=rng.randint(20, 600),
                                  conditions=rng.sample(kinds, rng.randint(1, 2))))
    return shop


# Eight shelves, with every kind of placing rule. C0 goes in the fridge or may do, C4 is household
# goods, and a few heavy goods stay on low shelves.
def shop_with_placing_rules(rng):
    shop = ordinary_shop(rng, 8, 38, 6)
    shop["shelves"][7]["chilled"] = True
    shop["max_shelves"] = rng.randint(1, 2)
    for product in shop["products"]:
        if product["category"] == "C0":
            product["storage"] = rng.choice(["chilled", "either", "either"])
        if product["staple"]:  # Or its minimum would seldom fit on so few shelves.
            product["restock_days"] = 3
        if rng.random() < 0.15:
            product["max_shelves"] = rng.randint(1, 3)
    heavy = [dict(category="C3"), dict(brand=f"B{rng.randrange(12)}")]
    low = [shelf["name"] for shelf in shop["shelves"] if not shelf["eye_level"]]
    food = [dict(category=f"C{i}") for i in rng.sample(range(4), rng.randint(2, 4))]
    shop["placing"] = [
        *(dict(type="only_on", goods=goods, shelves=rng.sample(low, 4)) for goods in heavy),
        dict(type="apart", goods=dict(category="C4"), **{"from": food}),
        *(dict(type="together", goods=dict(category=f"C{i}"), max_shelves=rng.randint(1, 3))
          for i in rng.sample(range(5), rng.randint(2, 4))),
    ]
    return shop


# A third of the deals are signed, or one more, and at least one.
def with_signed_deals(shop, rng):
    for deal in rng.sample(shop["deals"], max(1, len(shop["deals"]) // 3 + rng.randint(0, 1))):
        deal["signed"] = True
    return shop


def weekly_pack(name, category, width_mm, margin, **more):
    return dict(name=name, category=category, width_mm=width_mm, height_mm=200, depth_mm=100,
                margin=margin, sold_per_day=2, restock_days=7, **more)


# Whether facings of these widths leave a quarter of every shelf free.
def fits(widths, shelf_count):
    free = [750] * shelf_count
    for width in sorted(widths, reverse=True):
        free[free.index(max(free))] -= width
    return min(free) >= 0


# Each brand's widths and share, from a layout that meets the shares and sells all that's wanted.
# None if that layout doesn't fit, or the shares that it meets come to less than `total_percent`.
def draw_brands(rng, shelf_count, pack_counts, total_percent):
    runs = [[(rng.randint(50, 130), rng.randint(ENOUGH_FACINGS, 24 // count)) for _ in range(count)]
            for count in pack_counts]
    taken = [sum(width * facings for width, facings in brand) for brand in runs]
    percents = [100 * each // sum(taken) for each in taken]
    if sum(percents) < total_percent:
        return None
    widths = [width for brand in runs for width, facings in brand for _ in range(facings)]
    if not fits(widths + [100] * ENOUGH_FACINGS, shelf_count):
        return None
    while sum(percents) > total_percent:
        percents[percents.index(max(percents))] -= 1
    return [([width for width, _ in brand], percent) for brand, percent in zip(runs, percents)]


# Tea, and two or three brands of up to `most_packs` drinks. Each brand has a deal for its share.
def shop_with_shares(rng, total_percent, most_packs):
    pack_counts = [rng.randint(1, most_packs) for _ in range(rng.randint(2, 3))]
    shelf_count = rng.randint(max(4, sum(pack_counts)), max(8, sum(pack_counts)))
    brands = None
    while not brands:
        brands = draw_brands(rng, shelf_count, pack_counts, total_percent)
    products, deals = [weekly_pack("Tea", "grocery", 100, 0.5)], []
    for at, (widths, percent) in enumerate(brands):
        products += [weekly_pack(f"P{at}-{i}", "drinks", width, 0.3, brand=f"B{at}") for i, width in enumerate(widths)]
        share = dict(type="share", goods=dict(brand=f"B{at}"), category="drinks", percent=percent)
        deals.append(dict(name=f"D{at}", distributor="Acme", payment=SHARE_PAYMENT, signed=rng.random() < 0.5,
                          conditions=[share]))
    rng.shuffle(products)
    shelves = [dict(name=f"S{i}", width_mm=1000, height_mm=300, depth_mm=400) for i in range(shelf_count)]
    return dict(shelves=shelves, products=products, deals=deals)


# Staples that need one facing each, and leave at least `free_percent` of the shelf free.
def staples_for(rng, shelf, category, free_percent):
    room = shelf["width_mm"] * (100 - free_percent) // 100
    while room >= 60:
        width = rng.randint(60, min(160, room))
        room -= width
        yield dict(category=category, width_mm=width, height_mm=rng.randint(100, shelf["height_mm"]),
                   depth_mm=100, margin=0.5, sold_per_day=0.4, restock_days=10, staple=True)


# Built around a layout in which each category has `span` shelves to itself. `rule` is the type of the
# placing rules that hold it to that.
def shop_with_own_shelves(rng, rule, shelf_count, free_percent, span):
    shelves = [
        dict(name=f"S{i}", width_mm=rng.choice([600, 900, 1000]), height_mm=rng.choice([200, 300, 400]),
             depth_mm=400)
        for i in range(shelf_count)
    ]
    categories = [dict(category=f"C{i}") for i in range(shelf_count // span)]
    products = [
        product for at, shelf in enumerate(shelves)
        for product in staples_for(rng, shelf, f"C{at // span}", free_percent)
    ]
    rng.shuffle(products)
    rng.shuffle(shelves)
    placing = [
        dict(type="together", goods=goods, max_shelves=span) if rule == "together" else
        dict(type="apart", goods=goods, **{"from": [other for other in categories if other != goods]})
        for goods in categories
    ]
    return dict(shelves=shelves, products=[dict(each, name=f"P{i}") for i, each in enumerate(products)],
                placing=placing)
