#!/usr/bin/env python3
"""Runs every command of the built program, $PROGRAM, on large books, and checks what it saves."""
import json
import os
import random
import subprocess

from driver import END, ENTER, check_last_blend, make_lot, run, target, ten_years


def week_steps(first_keys):
    return [
        (first_keys + "w", "saves money at up to"),
        (ENTER + "us", "Out:"),
        (ENTER + "vThis week" + ENTER, "set its sacks aside"),
        ("l", "copy to the trial"),
        (ENTER, "a copy of"),
    ]


random.seed(1)

check_last_blend(run("ten-years", ten_years(), week_steps("400")), 400)

# The numbers are near their limits, and the trial takes every sack of half of the lots.
lots = [make_lot(number, 11, 3030, 9999, random.randint(900, 999)) for number in range(1000)]
trial = {f"Lot {number}": 9999 for number in range(500)}
book = {"target": target(70, 75), "lots": lots, "blends": [], "trial": trial}
steps = [(END + "w", "What the lot is worth")] + week_steps("")[1:]
check_last_blend(run("limits", book, steps), 500 * 9999)

# A book opens with the most lots that it can hold. With one more, it's refused and left alone.
lots = [{"name": f"Lot {number}", "sacks": 1, "sack_kilos": 60} for number in range(900_000)]
book = {"lots": lots, "blends": [], "trial": {}}
saved = run("most-lots", book, [(END + "1", "cost unknown")])
assert len(saved["lots"]) == 900_000 and saved["trial"] == {"Lot 899999": 1}

lots.append({"name": "Extra", "sacks": 1, "sack_kilos": 60})
with open("most-lots/book.json", "w") as file:
    file.write(json.dumps(book))
refused = subprocess.run([os.environ["PROGRAM"], "most-lots"], capture_output=True, text=True)
assert refused.returncode == 1 and "more than 900,000 lots" in refused.stderr, refused
with open("most-lots/book.json") as file:
    assert file.read() == json.dumps(book)
