#!/usr/bin/env python3
"""Times the searches of the built program on 80,000 lots."""
import random

from driver import ENTER, MOST_SECONDS, make_lot, run, target

random.seed(1)

# Both searches stop in time on a very large stock, however much of it is in the trial. Enter closes
# any dialog, so the program quits as soon as it has answered.
lots = [make_lot(number, 1, 1, 40, random.randint(50, 75)) for number in range(80_000)]
for key in "ws":
    for in_trial in [1, 300, 40_000, 80_000]:
        trial = {f"Lot {number}": 39 for number in range(in_trial)}
        book = {"target": target(6.5, 7), "lots": lots, "blends": [], "trial": trial}
        run(f"{key}-{in_trial}", book, [(key + ENTER, "")], MOST_SECONDS)

trial = {f"Lot {number}": 40 for number in range(40_000)}
book = {"target": target(6.5, 7), "lots": lots, "blends": [], "trial": trial}
run("cut-short", book, [("s", "ran out of time")], MOST_SECONDS)
