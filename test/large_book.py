#!/usr/bin/env python3
"""Runs every command of the built program, $PROGRAM, on large books, and checks what it saves."""
import fcntl
import json
import os
import pty
import random
import select
import struct
import subprocess
import termios
import time
from fractions import Fraction

QUALITIES = ["color", "briskness", "body"]
END, ENTER = "\x1b[F", "\r"

# A search takes a few seconds at most. This leaves room for a slow, busy machine.
MOST_SECONDS = 20


def run(folder, book, steps, most_seconds=60):
    """Types each step's keys, waits for its text, and at the end returns the saved book."""
    os.mkdir(folder)
    with open(f"{folder}/book.json", "w") as file:
        json.dump(book, file)

    keyboard, terminal = pty.openpty()
    fcntl.ioctl(terminal, termios.TIOCSWINSZ, struct.pack("4H", 50, 120, 0, 0))
    program = subprocess.Popen([os.environ["PROGRAM"], folder], stdin=terminal, stdout=terminal)
    os.close(terminal)

    def read_before(deadline, context):
        left = max(deadline - time.monotonic(), 0)
        assert select.select([keyboard], [], [], left)[0], (folder, "took too long", context)
        return os.read(keyboard, 65536)

    try:
        for keys, expected in [("", "Trial blend")] + steps:
            start, output = time.monotonic(), b""
            os.write(keyboard, keys.encode())
            while expected.encode() not in output:
                output += read_before(start + most_seconds, (keys, output[-3000:]))
            print(f"{folder}: {keys!r} took {time.monotonic() - start:.2f} s")

        os.write(keyboard, b"q")
        try:
            while read_before(start + most_seconds, "q"):
                pass
        except OSError:
            pass  # On Linux, this is how a read says that the program has closed the terminal.
        assert program.wait() == 0
    finally:
        program.kill()

    with open(f"{folder}/book.json") as file:
        return json.load(file, parse_float=Fraction)


def check_last_blend(book, sack_count):
    lots = {lot["name"]: lot for lot in book["lots"]}
    mix = book["blends"][-1]["sacks"]
    assert sum(mix.values()) == sack_count
    for name in mix:
        assert sum(blend["sacks"].get(name, 0) for blend in book["blends"]) <= lots[name]["sacks"]

    kilos = {name: sacks * lots[name]["sack_kilos"] for name, sacks in mix.items()}
    for quality in QUALITIES:
        points = sum(weight * lots[name]["taste"][quality] for name, weight in kilos.items())
        limits = book["target"][quality]
        assert limits["low"] <= Fraction(points) / sum(kilos.values()) <= limits["high"]


def make_lot(number, score_scale, price_scale, sacks, sack_kilos):
    scores = [random.randint(40, 90) for _ in QUALITIES]
    return {
        "name": f"Lot {number}",
        "price": (sum(scores) + random.randint(0, 60)) * price_scale / 100,
        "sacks": sacks,
        "sack_kilos": sack_kilos,
        "taste": {quality: score * score_scale / 10 for quality, score in zip(QUALITIES, scores)},
    }


def target(low, high):
    return {quality: {"low": low, "high": high} for quality in QUALITIES}


def week_steps(first_keys):
    return [
        (first_keys + "w", "saves money at up to"),
        (ENTER + "us", "Out:"),
        (ENTER + "vThis week" + ENTER, "set its sacks aside"),
        ("l", "copy to the trial"),
        (ENTER, "a copy of"),
    ]


random.seed(1)

# Ten years of weekly blends have used up 5,000 lots, and 200 more are in stock.
lots = [make_lot(number, 1, 1, 40, random.randint(50, 75)) for number in range(5200)]
blends = [
    {"name": f"Week {week}", "sacks": {f"Lot {10 * week + at}": 40 for at in range(10)}}
    for week in range(500)
]
book = {"target": target(6.5, 7), "lots": lots, "blends": blends, "trial": {}}
check_last_blend(run("ten-years", book, week_steps("400")), 400)

# The numbers are near their limits, and the trial takes every sack of half of the lots.
lots = [make_lot(number, 11, 3030, 9999, random.randint(900, 999)) for number in range(1000)]
trial = {f"Lot {number}": 9999 for number in range(500)}
book = {"target": target(70, 75), "lots": lots, "blends": [], "trial": trial}
steps = [(END + "w", "What the lot is worth")] + week_steps("")[1:]
check_last_blend(run("limits", book, steps), 500 * 9999)

# Both searches stop in time on a very large stock, however much of it is in the trial. Enter closes
# any dialog, so the program quits as soon as it has answered.
lots = [make_lot(number, 1, 1, 40, random.randint(50, 75)) for number in range(80_000)]
for key in "ws":
    for in_trial in [1, 300, 40_000, 80_000]:
        trial = {f"Lot {number}": 39 for number in range(in_trial)}
        book = {"target": target(6.5, 7), "lots": lots, "blends": [], "trial": trial}
        run(f"{key}-{in_trial}", book, [(key + ENTER, "")], MOST_SECONDS)

trial = {f"Lot {number}": 40 for number in range(40_000)}
book = {"target": target(6.5, 7), "lots": lots, "blends": [], "trial": trial}
run("cut-short", book, [("s", "ran out of time")], MOST_SECONDS)

# A book opens with the most lots that it can hold. With one more, it's refused and left alone.
lots = [{"name": f"Lot {number}", "sacks": 1, "sack_kilos": 60} for number in range(900_000)]
book = {"lots": lots, "blends": [], "trial": {}}
saved = run("most-lots", book, [(END + "1", "cost unknown")])
assert len(saved["lots"]) == 900_000 and saved["trial"] == {"Lot 899999": 1}

lots.append({"name": "Extra", "sacks": 1, "sack_kilos": 60})
with open("most-lots/book.json", "w") as file:
    file.write(json.dumps(book))
refused = subprocess.run([os.environ["PROGRAM"], "most-lots"], capture_output=True, text=True)
assert refused.returncode == 1 and "more than 900,000 lots" in refused.stderr, refused
with open("most-lots/book.json") as file:
    assert file.read() == json.dumps(book)
