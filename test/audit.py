#!/usr/bin/env python3
"""Follows the built program's bench sheets to the letter, and checks the gamelan that results."""
import math
import os
import random
import re
import subprocess

SLACK = 1e-5  # in cents, for the program's rounding to millionths


def cents(start, end):
    return 1200 * math.log2(end / start)


def centihertz(text):
    return round(float(text) * 100)


def rows_under(sheet, title):
    for section in sheet.split("\n\n"):
        if section.startswith(title):
            return [re.split(r"  +", line) for line in section.splitlines()[2:]]
    return []


def audit(pairs, beat, tolerance, max_move, leeway):
    """`pairs` has each pair's low and high pitch in centihertz."""
    with open("in.csv", "w") as file:
        file.write("instrument,key,low_hz,high_hz\n")
        for key, (low, high) in enumerate(pairs):
            file.write(f"pemade,{key},{low / 100:.2f},{high / 100:.2f}\n")
    options = f"--beat {beat} --tolerance {tolerance} --max-move {max_move} --leeway {leeway}"
    run = subprocess.run(
        [os.environ["PROGRAM"], "in.csv", *options.split()], capture_output=True, text=True
    )
    assert run.stderr == "", run.stderr

    tuned = [list(pair) for pair in pairs]
    filed = set()
    for _, key, partner, action, start, end, shift, *_ in rows_under(run.stdout, "TO FILE"):
        key, side = int(key), ["low", "high"].index(partner)
        start, end = centihertz(start), centihertz(end)
        assert start == pairs[key][side] == tuned[key][side] != end
        assert action == ("RAISE" if end > start else "LOWER")
        assert abs(float(shift) - cents(start, end)) < 0.01 + SLACK
        tuned[key][side] = end
        filed.add(key)

    for side in (0, 1):
        shifts = [cents(before[side], after[side]) for before, after in zip(pairs, tuned)]
        assert max(map(abs, shifts)) <= max_move + SLACK
        assert max(shifts) - min(shifts) <= leeway + SLACK

    unfixable = [int(row[1]) for row in rows_under(run.stdout, "CAN'T BE FIXED")]
    even = [int(row[1]) for row in rows_under(run.stdout, "ALREADY EVEN")]
    assert sorted([*filed, *unfixable, *even]) == list(range(len(pairs)))
    for key, (low, high) in enumerate(tuned):
        is_even = abs(high - low - centihertz(beat)) <= centihertz(tolerance)
        assert is_even == (key not in unfixable)
    assert run.returncode == (1 if unfixable else 0)
    return len(unfixable)


def gamelan(size, beat, drift):
    lows = [round(13_000 * 2 ** rng.uniform(0, 4.2)) for _ in range(size)]
    return [(low, low + beat + rng.randint(-drift, drift)) for low in lows]


rng = random.Random(1)
for _ in range(100):
    audit(
        gamelan(rng.choice([1, 2, 10, 60]), rng.choice([500, 700]), rng.choice([0, 100, 900])),
        beat=7,
        tolerance=rng.choice([0, 0.25]),
        max_move=rng.choice([0, 5, 20, 60]),
        leeway=rng.choice([0, 0.5, 5, 15]),
    )

# Far more pairs than any gamelan has, and then the ends of every range.
assert audit(gamelan(1000, 700, 200), beat=7, tolerance=0.1, max_move=40, leeway=10) < 200
extremes = [(2000, 2000), (2_000_000, 2_000_000), (2000, 2_000_000), (2_000_000, 2000)]
assert audit(extremes, beat=7, tolerance=0, max_move=1200, leeway=1200) == 2
assert audit(extremes, beat=20_000, tolerance=19_999.99, max_move=1200, leeway=1200) == 1
