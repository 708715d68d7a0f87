#!/usr/bin/env python3
"""Goes through a sale in the built program, on large books, and checks what it saves."""
import random

from driver import END, ENTER, ESCAPE, MOST_SECONDS, check_last_blend, make_lot, run, target, ten_years

LEAVE = (ESCAPE, "Blending to the Sample")

# Only the cells that change are sent, so a message over another comes in pieces. Ctrl-L clears one.
CLEAR = ("\x0c", "Sale sheet")


def at_auction(lot):
    return {key: value for key, value in lot.items() if key != "price"}


def held(lot):
    return {**lot, "held": True}


random.seed(1)

# Ten years have left 1,500 used-up lots held. She holds one of the 200 in stock, and wins the first
# of 40 small lots, after she undoes a share of it.
book = ten_years()
book["lots"][:1500] = map(held, book["lots"][:1500])
book["lots"] += [at_auction(make_lot(number, 1, 1, 5, 60)) for number in range(5200, 5240)]
book["trial"] = {"Lot 5001": 400}
saved = run("ten-years", book, [
    ("h", "leaves out 40 held sacks"),
    ("b", "bid "),
    (ENTER + "0\t2" + ENTER, "Won 2 of 5 sacks of Lot 5200 at $0.00. It's held"),
    ("u", "Undone"),
    CLEAR,
    (ENTER + "0" + ENTER, "It's held"),
    LEAVE,
    ("vSale" + ENTER, "set its sacks aside"),
])
check_last_blend(saved, 400)
assert saved["blends"][-1]["sacks"].items() >= {"Lot 5000": 40, "Lot 5200": 5}.items()
assert sum(lot.get("held", False) for lot in saved["lots"]) == 1502

# The searches stop in time with 20,000 lots held, as many more in stock and 40,000 at auction.
lots = [make_lot(number, 1, 1, 40, random.randint(50, 75)) for number in range(80_000)]
lots = [*map(held, lots[:20_000]), *lots[20_000:40_000], *map(at_auction, lots[40_000:])]
trial = {f"Lot {number}": 40 for number in range(30_000)}
book = {"target": target(6, 7), "lots": lots, "blends": [], "trial": trial}
steps = [
    ("s" + ENTER + "b", "Sale sheet"),
    (ENTER + "1" + ENTER, "Won Lot 40000"),
    (END + "d", "Removed"),
    CLEAR,
    (ENTER + "1\t25" + ENTER, "Won 25 of 40 sacks"),
    LEAVE,
]
saved = run("many-held", book, steps, MOST_SECONDS)
assert len(saved["lots"]) == 79_999 and saved["lots"][-1]["name"] == "Lot 79998"
assert saved["lots"][-1]["sacks"] == 25

# The sheet lists the most lots that a book can hold.
lots = [{"name": f"Lot {number}", "sacks": 9, "sack_kilos": 60} for number in range(900_000)]
book = {"target": target(6, 7), "lots": lots, "blends": [], "trial": {"Lot 0": 1}}
steps = [
    ("b", "untasted"),
    (END + ENTER + "2" + ENTER, "Won Lot 899999"),
    CLEAR,
    (ENTER + "3\t4" + ENTER, "Won 4 of 9 sacks"),
    LEAVE,
]
won = run("most-lots", book, steps)["lots"][-2:]
assert [(lot["price"], lot["sacks"]) for lot in won] == [(3, 4), (2, 9)]
