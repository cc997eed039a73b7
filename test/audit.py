#!/usr/bin/env python3
"""Follows the built program's bench sheets to the letter, and checks the gamelan that results.

Each scenario here yields jobs. bench.py runs them, and checks.py has the rules for their sheets.
"""
import math
import random
import shlex
import sys
import traceback

from bench import Job, run
from checks import check_sheet

# The scenarios share this, so a new one goes last, or it changes the jobs of those after it.
rng = random.Random(1)

EXTREME_PAIRS = [(2000, 2000), (2_000_000, 2_000_000), (2000, 2_000_000), (2_000_000, 2000)]
WIDEST_LIMITS = dict(max_move=1200, leeway=1200)
WIDEST_BEAT = dict(beat=20_000, tolerance=19_999.99)

# The steps of the scale that eight instruments play. That's 65 pairs, with up to six on a tone.
COMPASSES = [(0, 5), (5, 5), (10, 5), (1, 10), (6, 10), (6, 10), (10, 10), (11, 10)]
STEPS = [step for first, size in COMPASSES for step in range(first, first + size)]
TONES = [f"tone {step}" for step in STEPS]


def gamelan(size, beat, drift, lowest=13_000, octaves=4.2):
    """Pairs at any pitches, whose beats are within `drift` of `beat`. Both are in centihertz."""
    lows = [round(lowest * 2 ** rng.uniform(0, octaves)) for _ in range(size)]
    return [(low, low + beat + rng.randint(-drift, drift)) for low in lows]


def pairs_near(steps, scatter, drift):
    """Pairs within `scatter` cents of these steps. Half beat up to `drift` centihertz off 7 Hz."""
    pairs = []
    for step in steps:
        above_lowest = step // 5 * 1200 + [0, 120, 300, 690, 800][step % 5]
        low = round(13_850 * 2 ** ((above_lowest + rng.uniform(-scatter, scatter)) / 1200))
        pairs.append((low, low + 700 + rng.choice([0, rng.randint(-drift, drift)])))
    return pairs


def ordinary_gamelans():
    for _ in range(100):
        size = rng.choice([1, 2, 10, 60])
        yield Job(
            pairs=gamelan(size, beat=rng.choice([500, 700]), drift=rng.choice([0, 100, 900])),
            tolerance=rng.choice([0, 0.25]),
            max_move=rng.choice([0, 5, 20, 60]),
            leeway=rng.choice([0, 0.5, 5, 15]),
        )


def a_thousand_pairs():
    pairs = gamelan(1000, beat=700, drift=200)
    yield Job(pairs=pairs, tolerance=0.1, max_move=40, leeway=10, left_out_counts=range(200))


def the_ends_of_every_range():
    yield Job(pairs=EXTREME_PAIRS, **WIDEST_LIMITS, left_out_counts=[2])
    yield Job(pairs=EXTREME_PAIRS, **WIDEST_LIMITS, **WIDEST_BEAT, left_out_counts=[1])


def good_pairs_among_slow_ones():
    """Some of the good pairs are filed to keep the scale."""
    for _ in range(40):
        pairs = gamelan(rng.choice([1, 4]), beat=700, drift=0)
        pairs += gamelan(rng.choice([1, 8]), beat=500, drift=50)
        rng.shuffle(pairs)
        yield Job(
            pairs=pairs,
            tolerance=rng.choice([0, 0.03]),
            max_move=rng.choice([7.77, 25.01]),
            leeway=rng.choice([1.23, 4.56]),
        )


def a_leeway_of_about_one_step():
    """A step is 0.01 Hz, and the tolerance is wide."""
    lows = random.Random(1).sample(range(100_000, 200_000), 100)
    yield Job(pairs=[(low, low + 400) for low in lows], tolerance=2, max_move=50, leeway=0.01)


def long_moves_with_little_leeway():
    """The search works hardest when it has far to look, and few plans there keep the scale."""
    for _ in range(150):
        lowest, octaves = rng.choice([(13_000, 0.1), (13_000, 1), (100_000, 1), (13_000, 4.2)])
        size, beat, drift = rng.choice([2, 10, 100]), rng.choice([400, 1000]), rng.choice([30, 100])
        yield Job(
            pairs=gamelan(size, beat, drift, lowest, octaves),
            tolerance=rng.choice([0, 0.5, 2]),
            max_move=rng.choice([50, 100, 1200]),
            leeway=rng.choice([0, 0.01, 0.1]),
        )


def eight_instruments_with_tones():
    for _ in range(100):
        scatter, drift = rng.choice([2, 8, 15, 40]), rng.choice([30, 150, 500])
        yield Job(
            pairs=pairs_near(STEPS, scatter, drift),
            tolerance=rng.choice([0, 0.25, 1]),
            max_move=rng.choice([20, 30]),
            leeway=rng.choice([3, 5, 10, 20]),
            unison=rng.choice([0, 0.3, 0.5, 2]),
            tones=[tone if rng.random() < 0.95 else "" for tone in TONES],
        )


def pairs_a_hair_too_sharp_to_match():
    """Some tones have a pair that the leeway only just keeps from matching."""
    for leeway, tolerance, unison in [(3, 1, 0), (10, 1, 2), (20, 0.25, 0), (20, 0.5, 1)]:
        pairs = pairs_near(STEPS, scatter=0, drift=0)
        for key in map(STEPS.index, range(10, 20)):
            pairs[key] = tuple(
                math.ceil((pitch + 100 * unison) * 2 ** (leeway / 1200)) + 1 for pitch in pairs[key]
            )
        yield Job(
            pairs=pairs, tolerance=tolerance, max_move=25, leeway=leeway, unison=unison, tones=TONES
        )


def a_thousand_pairs_with_tones():
    """First with all of them on the bench, and then with a third of them skipped."""
    pairs = pairs_near(STEPS * 16, scatter=5, drift=100)
    tones = [f"{tone} of set {number}" for number in range(16) for tone in TONES]
    for skipped in ((), range(0, len(pairs), 3)):
        yield Job(pairs=pairs, max_move=20, leeway=10, unison=0.5, tones=tones, skipped=skipped)


def forty_pairs_on_one_tone():
    pairs = pairs_near([10] * 40, scatter=15, drift=100)
    yield Job(pairs=pairs, tolerance=0.25, max_move=20, leeway=10, unison=0.5, tones=["ding"] * 40)


def the_ends_of_every_range_on_one_tone():
    tones = ["ding"] * 4
    for unison in (0, 20_000):
        yield Job(pairs=EXTREME_PAIRS, **WIDEST_LIMITS, unison=unison, tones=tones)
        yield Job(pairs=EXTREME_PAIRS, **WIDEST_LIMITS, **WIDEST_BEAT, unison=unison, tones=tones)
    yield Job(pairs=EXTREME_PAIRS, **WIDEST_LIMITS, unison=0, tones=tones, skipped=[0, 3])


def some_instruments_skipped():
    """If the rest all beat too slowly, they'd like to move as one."""
    for _ in range(100):
        size = rng.choice([2, 3, 10, 60])
        yield Job(
            pairs=gamelan(size, beat=rng.choice([500, 700]), drift=rng.choice([0, 100, 900])),
            tolerance=rng.choice([0, 0.25]),
            max_move=rng.choice([5, 20, 60]),
            leeway=rng.choice([0, 0.5, 5, 15]),
            skipped=rng.sample(range(size), rng.randint(1, size - 1)),
        )


def some_instruments_skipped_with_tones():
    for _ in range(40):
        scatter, drift = rng.choice([2, 8, 15]), rng.choice([30, 150, 500])
        yield Job(
            pairs=pairs_near(STEPS, scatter, drift),
            tolerance=rng.choice([0, 0.25, 1]),
            max_move=20,
            leeway=rng.choice([3, 10]),
            unison=rng.choice([0, 0.5, 2]),
            tones=TONES,
            skipped=rng.sample(range(len(STEPS)), rng.choice([1, 10, 50])),
        )


def half_of_a_thousand_pairs_skipped():
    pairs = gamelan(1000, beat=700, drift=200)
    yield Job(pairs=pairs, tolerance=0.1, max_move=40, leeway=10, skipped=range(0, 1000, 2))


SCENARIOS = [
    ordinary_gamelans,
    a_thousand_pairs,
    the_ends_of_every_range,
    good_pairs_among_slow_ones,
    a_leeway_of_about_one_step,
    long_moves_with_little_leeway,
    eight_instruments_with_tones,
    pairs_a_hair_too_sharp_to_match,
    a_thousand_pairs_with_tones,
    forty_pairs_on_one_tone,
    the_ends_of_every_range_on_one_tone,
    some_instruments_skipped,
    some_instruments_skipped_with_tones,
    half_of_a_thousand_pairs_skipped,
]


def audit(name, job):
    """Returns the job's sheet, or else exits with all that's needed to run it again by hand."""
    try:
        sheet = run(job)
        check_sheet(job, sheet)
        return sheet
    except Exception:
        sys.exit(
            f"in.csv:\n{job.file()}\n{traceback.format_exc()}\n"
            f"{name} failed on the file above, with: {shlex.join(job.arguments())}"
        )


def main():
    seen = set()
    for scenario in SCENARIOS:
        for number, job in enumerate(scenario(), 1):
            sheet = audit(f"Job {number} of {scenario.__name__}", job)
            seen.update(sheet.reasons, *(move.marks for move in sheet.moves))
    assert len(seen) == 5, f"every reason and mark should have come up, but only saw {seen}"


if __name__ == "__main__":
    main()
