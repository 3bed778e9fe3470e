#!/usr/bin/env python3
# Runs the built program, $PROGRAM, on shops of the owner's size, and compares each total and cost with
# the true one.
from concurrent.futures import ThreadPoolExecutor
from statistics import mean

import program
from solved_shops import TRUE_FIGURES, solvable_shop

# Each limit is a percentage of the shop's best total. They're a little above the most that was seen
# with the products in ten orders (0.10, 0.34, 0.14 and 2.41), so that a change which only alters the
# search's luck should pass. One that gives it a third of its steps doesn't.
MEAN_SHORTFALL, WORST_SHORTFALL = 0.12, 0.5
MEAN_COST_ERROR, WORST_COST_ERROR = 0.16, 3


# The plan's total and the deals' costs, in cents.
def planned(seed):
    report = program.plan(solvable_shop(seed))
    return int(100 * report.total), [int(100 * deal.cost) for deal in report.deals if deal.cost is not None]


shortfalls, cost_errors = [], []
with ThreadPoolExecutor(4) as pool:
    for seed, (total, costs) in zip(TRUE_FIGURES, pool.map(planned, TRUE_FIGURES)):
        best, true_costs = TRUE_FIGURES[seed]
        context = f"shop {seed}: {total} and {costs}, where the truth is {best} and {true_costs}"
        assert len(costs) == len(true_costs), f"a deal that can be met has no cost in {context}"

        shortfalls.append(100 * (best - total) / best)
        errors = [100 * abs(cost - true) / best for cost, true in zip(costs, true_costs)]
        assert 0 <= shortfalls[-1] <= WORST_SHORTFALL and max(errors) <= WORST_COST_ERROR, context
        cost_errors += errors

assert mean(shortfalls) <= MEAN_SHORTFALL, f"plans earn {mean(shortfalls):.3f}% less than the best"
assert mean(cost_errors) <= MEAN_COST_ERROR, f"costs are out by {mean(cost_errors):.3f}% of the total"
