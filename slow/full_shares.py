#!/usr/bin/env python3
# Measures how often shares that take up nearly all of a category are missed, though the shelves have
# room. It runs the built program, $PROGRAM, for about 5 minutes on four cores.
import os
import sys

sys.path.append(os.path.join(os.path.dirname(__file__), "..", "test"))

from measures import missed_shares

for most_packs in (1, 3):
    for least_percent in (95, 100):
        seeds = missed_shares(300, least_percent, most_packs)
        print(f"brands of up to {most_packs}, shares of {least_percent}% to 100%:"
              f" {len(seeds)} of 300 missed {seeds}", flush=True)
