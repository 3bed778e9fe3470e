#!/usr/bin/env python3
# Runs the built program, $PROGRAM, on shops that are each built around a layout that meets all their
# shares with room to spare, so the plan has to meet them too, at no cost.
from measures import missed_shares

seeds = {
    "95% to 100%": missed_shares(shop_count=30, least_percent=95, most_packs=1),
    "100%": missed_shares(shop_count=30, least_percent=100, most_packs=1),
    "100%, for brands": missed_shares(shop_count=12, least_percent=100, most_packs=3),
}
assert not any(seeds.values()), f"shares were missed in these shops: {seeds}"
