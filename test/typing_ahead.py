#!/usr/bin/env python3
"""Types on while the built program works on a slow estimate, and checks what it saves."""
import json
from fractions import Fraction
from pathlib import Path

from driver import DOWN, ENTER, ESCAPE, UP, run, target

MERU, EMBU, KIRINYAGA = "Meru BP1 3302", "Embu BP1 7708", "Kirinyaga PF1 8134"

# With the narrowest target and twice the trial, an estimate in the sample takes seconds.
book = json.loads((Path(__file__).parent / "../sample/book.json").read_text())
book["target"] = target(7, 7)
book["trial"] = {name: 2 * sacks for name, sacks in book["trial"].items()}


def type_on(folder, keys):
    saved = run(folder, book, [(key, "") for key in keys + [ESCAPE]], pause=0.3)
    return saved, {lot["name"]: lot.get("price") for lot in saved["lots"]}


ask_about_kirinyaga = ["b" + DOWN + ENTER]
_, prices = type_on("other-lot", ask_about_kirinyaga + [ESCAPE, UP, ENTER, *"2.10", ENTER])
assert prices[EMBU] == Fraction("2.10") and prices[KIRINYAGA] is None, prices

_, prices = type_on("other-price", ask_about_kirinyaga + ["3", ESCAPE, ENTER, "2", ENTER])
assert prices[KIRINYAGA] == 2 and prices[EMBU] is None, prices

saved, prices = type_on("edit", [DOWN * 10, "w", ESCAPE, "e", "\t", *"3.10", ENTER])
assert prices[KIRINYAGA] == Fraction("3.10") and saved["trial"] == book["trial"], saved

# The list of blends is still open for the second d.
saved, prices = type_on("delete", [DOWN * 3, "b", ESCAPE, "l", "d", "d"])
assert saved["blends"] == [] and MERU in prices, saved
