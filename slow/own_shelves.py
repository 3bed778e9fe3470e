#!/usr/bin/env python3
# Measures how often staples are refused, though they fit, if each category has to have shelves of its
# own. It runs the built program, $PROGRAM, for about 5 minutes on four cores.
import os
import sys

sys.path.append(os.path.join(os.path.dirname(__file__), "..", "test"))

from measures import refused_staples

# A size is the number of shelves, the percentage of each that's free, and a category's shelves.
for size in [(20, 15, 1), (30, 15, 1), (60, 15, 1), (30, 0, 1), (30, 15, 2), (30, 10, 2), (30, 5, 2)]:
    for rule in ("together", "apart"):
        print(f"{size}, {rule}: {len(refused_staples(20, rule, *size))} of 20 refused", flush=True)
