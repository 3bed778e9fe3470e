#!/usr/bin/env python3
# Works out the figures in test/solved_shops.py again, prints them, and checks that they're the same.
# It takes about 3 minutes on four cores, and doesn't use the program.
import os
import sys
from concurrent.futures import ProcessPoolExecutor

sys.path.append(os.path.join(os.path.dirname(__file__), "..", "test"))

import exact
from solved_shops import TRUE_FIGURES, solvable_shop

SEEDS = range(24)


def figures(seed):
    try:
        return exact.solve(solvable_shop(seed))
    except exact.CannotCut:
        return None


if __name__ == "__main__":
    with ProcessPoolExecutor() as pool:
        solved = {seed: found for seed, found in zip(SEEDS, pool.map(figures, SEEDS)) if found}
    for seed, found in solved.items():
        print(f"    {seed}: {found},")
    assert solved == TRUE_FIGURES
