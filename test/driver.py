"""Makes up books for the scripts here, and types into the built program, $PROGRAM."""
import fcntl
import json
import os
import pty
import random
import select
import struct
import subprocess
import termios
import time
from fractions import Fraction

QUALITIES = ["color", "briskness", "body"]
UP, DOWN, END, ENTER, ESCAPE = "\x1b[A", "\x1b[B", "\x1b[F", "\r", "\x1b"

# A search takes a few seconds at most. This leaves room for a slow, busy machine.
MOST_SECONDS = 20


def run(folder, book, steps, most_seconds=60, pause=0):
    """Types each step's keys, waits for its text and then the pause, and returns the saved book."""
    os.mkdir(folder)
    with open(f"{folder}/book.json", "w") as file:
        json.dump(book, file)

    keyboard, terminal = pty.openpty()
    fcntl.ioctl(terminal, termios.TIOCSWINSZ, struct.pack("4H", 50, 120, 0, 0))
    program = subprocess.Popen([os.environ["PROGRAM"], folder], stdin=terminal, stdout=terminal)
    os.close(terminal)

    def read_before(deadline, context):
        left = max(deadline - time.monotonic(), 0)
        assert select.select([keyboard], [], [], left)[0], (folder, "took too long", context)
        return os.read(keyboard, 65536)

    try:
        for keys, expected in [("", "Trial blend")] + steps:
            start, output = time.monotonic(), b""
            os.write(keyboard, keys.encode())
            while expected.encode() not in output:
                output += read_before(start + most_seconds, (keys, output[-3000:]))
            print(f"{folder}: {keys!r} took {time.monotonic() - start:.2f} s")
            time.sleep(pause)

        os.write(keyboard, b"q")
        try:
            while read_before(start + most_seconds, "q"):
                pass
        except OSError:
            pass  # On Linux, this is how a read says that the program has closed the terminal.
        assert program.wait() == 0
    finally:
        program.kill()

    with open(f"{folder}/book.json") as file:
        return json.load(file, parse_float=Fraction)


def check_last_blend(book, sack_count):
    lots = {lot["name"]: lot for lot in book["lots"]}
    mix = book["blends"][-1]["sacks"]
    assert sum(mix.values()) == sack_count
    for name in mix:
        assert sum(blend["sacks"].get(name, 0) for blend in book["blends"]) <= lots[name]["sacks"]

    kilos = {name: sacks * lots[name]["sack_kilos"] for name, sacks in mix.items()}
    for quality in QUALITIES:
        points = sum(weight * lots[name]["taste"][quality] for name, weight in kilos.items())
        limits = book["target"][quality]
        assert limits["low"] <= Fraction(points) / sum(kilos.values()) <= limits["high"]


def make_lot(number, score_scale, price_scale, sacks, sack_kilos):
    scores = [random.randint(40, 90) for _ in QUALITIES]
    return {
        "name": f"Lot {number}",
        "price": (sum(scores) + random.randint(0, 60)) * price_scale / 100,
        "sacks": sacks,
        "sack_kilos": sack_kilos,
        "taste": {quality: score * score_scale / 10 for quality, score in zip(QUALITIES, scores)},
    }


def target(low, high):
    return {quality: {"low": low, "high": high} for quality in QUALITIES}


def ten_years():
    """Ten years of weekly blends have used up 5,000 lots, and 200 more are in stock."""
    lots = [make_lot(number, 1, 1, 40, random.randint(50, 75)) for number in range(5200)]
    blends = [
        {"name": f"Week {week}", "sacks": {f"Lot {10 * week + at}": 40 for at in range(10)}}
        for week in range(500)
    ]
    return {"target": target(6.5, 7), "lots": lots, "blends": blends, "trial": {}}
