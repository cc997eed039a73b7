#!/usr/bin/env python3
"""Follows the built program's bench sheets to the letter, and checks the gamelan that results."""
import math
import random

from bench import Job, run
from checks import check_sheet

seen = set()  # the reasons and marks that have been audited


def audit(pairs, beat, tolerance, max_move, leeway, unison=None, tones=None, skipped=()):
    limits = dict(beat=beat, tolerance=tolerance, max_move=max_move, leeway=leeway, unison=unison)
    job = Job(pairs=pairs, tones=tones, skipped=skipped, **limits)
    sheet = run(job)
    check_sheet(job, sheet)
    seen.update(sheet.reasons, *(move.marks for move in sheet.moves))
    return len(sheet.left_out)


def gamelan(size, beat, drift, lowest=13_000, octaves=4.2):
    lows = [round(lowest * 2 ** rng.uniform(0, octaves)) for _ in range(size)]
    return [(low, low + beat + rng.randint(-drift, drift)) for low in lows]


rng = random.Random(1)
for _ in range(100):
    audit(
        gamelan(rng.choice([1, 2, 10, 60]), rng.choice([500, 700]), rng.choice([0, 100, 900])),
        beat=7,
        tolerance=rng.choice([0, 0.25]),
        max_move=rng.choice([0, 5, 20, 60]),
        leeway=rng.choice([0, 0.5, 5, 15]),
    )

# Far more pairs than any gamelan has, and then the ends of every range.
assert audit(gamelan(1000, 700, 200), beat=7, tolerance=0.1, max_move=40, leeway=10) < 200
extremes = [(2000, 2000), (2_000_000, 2_000_000), (2000, 2_000_000), (2_000_000, 2000)]
assert audit(extremes, beat=7, tolerance=0, max_move=1200, leeway=1200) == 2
assert audit(extremes, beat=20_000, tolerance=19_999.99, max_move=1200, leeway=1200) == 1

# Good pairs among pairs that beat too slowly, so that some are filed to keep the scale.
for _ in range(40):
    mixed = gamelan(rng.choice([1, 4]), 700, 0) + gamelan(rng.choice([1, 8]), 500, 50)
    rng.shuffle(mixed)
    audit(
        mixed,
        beat=7,
        tolerance=rng.choice([0, 0.03]),
        max_move=rng.choice([7.77, 25.01]),
        leeway=rng.choice([1.23, 4.56]),
    )

# A leeway that's about one step of 0.01 Hz, with a wide tolerance.
close_fit = [(low, low + 400) for low in random.Random(1).sample(range(100_000, 200_000), 100)]
audit(close_fit, beat=7, tolerance=2, max_move=50, leeway=0.01)

# The search works hardest when it has far to look, and few of the plans there keep the scale.
for _ in range(150):
    compass = rng.choice([(13_000, 0.1), (13_000, 1), (100_000, 1), (13_000, 4.2)])
    audit(
        gamelan(rng.choice([2, 10, 100]), rng.choice([400, 1000]), rng.choice([30, 100]), *compass),
        beat=7,
        tolerance=rng.choice([0, 0.5, 2]),
        max_move=rng.choice([50, 100, 1200]),
        leeway=rng.choice([0, 0.01, 0.1]),
    )

# The steps of the scale that eight instruments play. That's 65 pairs, with up to six on a tone.
COMPASSES = [(0, 5), (5, 5), (10, 5), (1, 10), (6, 10), (6, 10), (10, 10), (11, 10)]
STEPS = [step for first, size in COMPASSES for step in range(first, first + size)]
TONES = [f"tone {step}" for step in STEPS]


def pair_near(step, scatter, drift):
    above_lowest = step // 5 * 1200 + [0, 120, 300, 690, 800][step % 5]
    low = round(13_850 * 2 ** ((above_lowest + rng.uniform(-scatter, scatter)) / 1200))
    return low, low + 700 + rng.choice([0, rng.randint(-drift, drift)])


for _ in range(100):
    scatter, drift = rng.choice([2, 8, 15, 40]), rng.choice([30, 150, 500])
    audit(
        [pair_near(step, scatter, drift) for step in STEPS],
        beat=7,
        tolerance=rng.choice([0, 0.25, 1]),
        max_move=rng.choice([20, 30]),
        leeway=rng.choice([3, 5, 10, 20]),
        unison=rng.choice([0, 0.3, 0.5, 2]),
        tones=[tone if rng.random() < 0.95 else "" for tone in TONES],
    )

# Some tones have a pair that's a hair too sharp for the leeway to let it match.
for leeway, tolerance, unison in [(3, 1, 0), (10, 1, 2), (20, 0.25, 0), (20, 0.5, 1)]:
    near_misses = [pair_near(step, 0, 0) for step in STEPS]
    for key in map(STEPS.index, range(10, 20)):
        near_misses[key] = tuple(
            math.ceil((pitch + 100 * unison) * 2 ** (leeway / 1200)) + 1 for pitch in near_misses[key]
        )
    audit(near_misses, 7, tolerance, 25, leeway, unison, TONES)

# Far more pairs than any gamelan has, in all or on one tone, and then the ends of every range.
many = [pair_near(step, 5, 100) for step in STEPS * 16]
many_tones = [f"{tone} of set {number}" for number in range(16) for tone in TONES]
audit(many, beat=7, tolerance=0, max_move=20, leeway=10, unison=0.5, tones=many_tones)
crowd = [pair_near(10, 15, 100) for _ in range(40)]
audit(crowd, beat=7, tolerance=0.25, max_move=20, leeway=10, unison=0.5, tones=["ding"] * 40)
for unison in (0, 20_000):
    audit(extremes, 7, 0, 1200, 1200, unison, ["ding"] * 4)
    audit(extremes, 20_000, 19_999.99, 1200, 1200, unison, ["ding"] * 4)

# Some instruments are skipped. If the rest all beat too slowly, they'd like to move as one.
for _ in range(100):
    size = rng.choice([2, 3, 10, 60])
    audit(
        gamelan(size, rng.choice([500, 700]), rng.choice([0, 100, 900])),
        beat=7,
        tolerance=rng.choice([0, 0.25]),
        max_move=rng.choice([5, 20, 60]),
        leeway=rng.choice([0, 0.5, 5, 15]),
        skipped=rng.sample(range(size), rng.randint(1, size - 1)),
    )

for _ in range(40):
    scatter, drift = rng.choice([2, 8, 15]), rng.choice([30, 150, 500])
    audit(
        [pair_near(step, scatter, drift) for step in STEPS],
        beat=7,
        tolerance=rng.choice([0, 0.25, 1]),
        max_move=20,
        leeway=rng.choice([3, 10]),
        unison=rng.choice([0, 0.5, 2]),
        tones=TONES,
        skipped=rng.sample(range(len(STEPS)), rng.choice([1, 10, 50])),
    )

audit(gamelan(1000, 700, 200), 7, 0.1, 40, 10, skipped=range(0, 1000, 2))
audit(many, 7, 0, 20, 10, 0.5, many_tones, skipped=range(0, len(many), 3))
audit(extremes, 7, 0, 1200, 1200, 0, ["ding"] * 4, skipped=[0, 3])

assert len(seen) == 5, f"every reason and mark should have come up, but only saw {seen}"
