#!/usr/bin/env python3
# Runs the built program, $PROGRAM, on some of slow/full_shares.py's shops. Each is built around a layout
# that meets all its shares with room to spare, so the plan has to meet them too, at no cost.
import os
import sys

sys.path.append(os.path.join(os.path.dirname(__file__), "..", "slow"))

from full_shares import missed

seeds = {
    "95% to 100%": missed(shop_count=30, least_percent=95, most_packs=1),
    "100%": missed(shop_count=30, least_percent=100, most_packs=1),
    "100%, for brands": missed(shop_count=12, least_percent=100, most_packs=3),
}
assert not any(seeds.values()), f"shares were missed in these shops: {seeds}"
