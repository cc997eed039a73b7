#!/usr/bin/env python3
"""Follows the built program's bench sheets to the letter, and checks the gamelan that results."""
import math
import os
import random
import re
import subprocess

SLACK = 1e-5  # in cents, for the program's rounding to millionths
PATIENCE = 20  # in seconds, for runs that take about one at most
PATIENCE_WITH_TONES = 10  # what the tuner was promised for 65 pairs

seen = set()  # the reasons and marks that have been audited


def cents(start, end):
    return 1200 * math.log2(end / start)


def centihertz(text):
    return round(float(text) * 100)


def rows_under(sheet, title):
    for section in sheet.split("\n\n"):
        if section.startswith(title):
            return [re.split(r"  +", line) for line in section.splitlines()[2:]]
    return []


def grams(start, end):
    weight = 1000 * 30_000 / start
    return weight * abs(end - start) / start / (2 if end > start else 3)


def interval_change(pairs, tuned):
    """The most that any interval changes, among the low keys or among the high keys."""
    sides = [[cents(old[side], new[side]) for old, new in zip(pairs, tuned)] for side in (0, 1)]
    return max(max(shifts) - min(shifts) for shifts in sides)


def gap(a, b):
    return max(abs(a[0] - b[0]), abs(a[1] - b[1]))


def is_in_reach(pair, slowest, fastest, max_move):
    ratio = 2 ** (max_move / 1200)
    low, high = pair
    narrowest = math.ceil(high / ratio) - math.floor(low * ratio)
    widest = math.floor(high * ratio) - math.ceil(low / ratio)
    return narrowest <= fastest and widest >= slowest


def can_match(pairs, slowest, fastest, max_move, unison):
    """Starts each key as low as is safe, and raises it only as far as the other keys force it."""
    ratio = 2 ** (max_move / 1200)
    tuned = [(math.ceil(low / ratio), math.ceil(high / ratio)) for low, high in pairs]
    while all(new[side] <= old[side] * ratio for old, new in zip(pairs, tuned) for side in (0, 1)):
        top_low, top_high = map(max, zip(*tuned))
        raised = [
            (max(low, high - fastest, top_low - unison), max(high, low + slowest, top_high - unison))
            for low, high in tuned
        ]
        if raised == tuned:
            return True
        tuned = raised
    return False


def audit_reasons(sheet, pairs, tuned, peers, slowest, fastest, max_move, leeway, unison):
    """`peers` has, for each pair, the other pairs of its tone that are in tune."""
    for _, key, *_, reason in rows_under(sheet, "CAN'T BE FIXED"):
        together = [pairs[i] for i in [int(key), *peers[int(key)]]]
        if not is_in_reach(pairs[int(key)], slowest, fastest, max_move):
            assert reason == "its keys may not move far enough"
        elif not can_match(together, slowest, fastest, max_move, unison):
            assert reason == "it can't be matched to its tone"
        else:
            assert reason == "fixing it as well would bend the scale too far"
        seen.add(reason)

    for row in rows_under(sheet, "TO FILE"):
        key, marks = int(row[1]), row[9:]
        low, high = pairs[key]
        spared = [*tuned[:key], pairs[key], *tuned[key + 1 :]]
        if not slowest <= high - low <= fastest:
            assert marks == []
        elif marks == ["keeps the scale"]:
            assert interval_change(pairs, spared) > leeway - SLACK
        else:
            assert marks == ["matches its tone"]
            assert interval_change(pairs, spared) <= leeway + SLACK
            assert any(gap(pairs[key], tuned[peer]) > unison for peer in peers[key])
        seen.update(marks)


def pitch_range(pitches):
    return f"{min(pitches) / 100:.2f} to {max(pitches) / 100:.2f}" if pitches else "-"


def audit_shared_tones(sheet, groups, tuned, unfixable):
    expected = []
    for tone, keys in groups.items():
        in_tune = [tuned[key] for key in keys if key not in unfixable]
        ranges = [pitch_range([pair[side] for pair in in_tune]) for side in (0, 1)]
        if len(keys) > 1:
            expected.append([tone, f"{len(in_tune)} of {len(keys)}", *ranges])
    assert rows_under(sheet, "SHARED TONES") == expected


def audit_summary(sheet, pairs, tuned, even_count, bench_count):
    count, bronze, change = (re.findall(r"[\d.]+", line) for line in sheet.splitlines()[-3:])
    assert count == [str(even_count), str(bench_count)]
    total = sum(grams(old[side], new[side]) for old, new in zip(pairs, tuned) for side in (0, 1))
    assert is_near_in_grams(bronze[0], total)
    assert -SLACK < interval_change(pairs, tuned) - float(change[0]) < 0.01 + SLACK


def is_near_in_grams(printed, exact):
    # Grams have three decimals, and a key's rate is a whole number of nanograms, at least 2,500.
    return abs(float(printed) - exact) <= 0.0005 + exact / 2500


def audit(pairs, beat, tolerance, max_move, leeway, unison=None, tones=None, skipped=()):
    """`pairs` has each pair's low and high pitch in centihertz. Each is an instrument of its own,
    and `skipped` has the indexes of those to skip."""
    tones = tones or [""] * len(pairs)
    with open("in.csv", "w") as file:
        file.write("instrument,key,low_hz,high_hz,tone\n")
        for key, (low, high) in enumerate(pairs):
            file.write(f"pemade {key},{key},{low / 100:.2f},{high / 100:.2f},{tones[key]}\n")
    options = f"--beat {beat} --tolerance {tolerance} --max-move {max_move} --leeway {leeway}"
    if unison is not None:
        options += f" --unison {unison}"
    skips = [word for key in skipped for word in ("--skip", f"Pemade {key}")]
    run = subprocess.run(
        [os.environ["PROGRAM"], "in.csv", *options.split(), *skips],
        capture_output=True,
        text=True,
        timeout=PATIENCE if unison is None else PATIENCE_WITH_TONES,
    )
    assert run.stderr == "", run.stderr

    # A skipped pair is named in the heading, and shares no tone. It stays in `pairs`, the scale.
    names = ", ".join(f"pemade {key}" for key in sorted(skipped))
    heading = run.stdout.split("\n\n")[0].splitlines()
    expected = [f"Skipped, so leave alone: {names}"] if skipped else []
    assert heading[3 if unison is None else 4 :] == expected
    bench = [key for key in range(len(pairs)) if key not in skipped]
    tones = ["" if key in skipped else tone for key, tone in enumerate(tones)]

    tuned = [list(pair) for pair in pairs]
    filed = set()
    for _, key, partner, action, start, end, shift, bronze, *_ in rows_under(run.stdout, "TO FILE"):
        key, side = int(key), ["low", "high"].index(partner)
        start, end = centihertz(start), centihertz(end)
        assert start == pairs[key][side] == tuned[key][side] != end
        assert action == ("RAISE" if end > start else "LOWER")
        assert abs(float(shift) - cents(start, end)) < 0.01 + SLACK
        assert is_near_in_grams(bronze, grams(start, end))
        tuned[key][side] = end
        filed.add(key)

    for side in (0, 1):
        shifts = [cents(before[side], after[side]) for before, after in zip(pairs, tuned)]
        assert max(map(abs, shifts)) <= max_move + SLACK
        assert max(shifts) - min(shifts) <= leeway + SLACK

    unfixable = [int(row[1]) for row in rows_under(run.stdout, "CAN'T BE FIXED")]
    even = [int(row[1]) for row in rows_under(run.stdout, "ALREADY EVEN")]
    assert sorted([*filed, *unfixable, *even]) == bench
    for key in bench:
        low, high = tuned[key]
        is_even = abs(high - low - centihertz(beat)) <= centihertz(tolerance)
        if key not in unfixable:
            assert is_even
        elif not tones[key]:
            assert not is_even
    assert run.returncode == (1 if unfixable else 0)

    crossed = [int(row[1]) for row in rows_under(run.stdout, "MEASURE AGAIN")]
    assert crossed == [key for key in bench if pairs[key][0] > pairs[key][1]]

    groups = {}
    for key, tone in enumerate(tones):
        if tone:
            groups.setdefault(tone, []).append(key)
    peers = [
        [peer for peer in groups.get(tone, []) if peer != key and peer not in unfixable]
        for key, tone in enumerate(tones)
    ]
    widest_gap = centihertz(unison or 0)
    for key in [*filed, *even]:
        assert all(gap(tuned[key], tuned[peer]) <= widest_gap for peer in peers[key])
    audit_shared_tones(run.stdout, groups, tuned, unfixable)

    slowest, fastest = (centihertz(beat) + sign * centihertz(tolerance) for sign in (-1, 1))
    audit_reasons(run.stdout, pairs, tuned, peers, slowest, fastest, max_move, leeway, widest_gap)
    audit_summary(run.stdout, pairs, tuned, len(bench) - len(unfixable), len(bench))
    return len(unfixable)


def gamelan(size, beat, drift, lowest=13_000, octaves=4.2):
    lows = [round(lowest * 2 ** rng.uniform(0, octaves)) for _ in range(size)]
    return [(low, low + beat + rng.randint(-drift, drift)) for low in lows]


rng = random.Random(1)
for _ in range(100):
    audit(
        gamelan(rng.choice([1, 2, 10, 60]), rng.choice([500, 700]), rng.choice([0, 100, 900])),
        beat=7,
        tolerance=rng.choice([0, 0.25]),
        max_move=rng.choice([0, 5, 20, 60]),
        leeway=rng.choice([0, 0.5, 5, 15]),
    )

# Far more pairs than any gamelan has, and then the ends of every range.
assert audit(gamelan(1000, 700, 200), beat=7, tolerance=0.1, max_move=40, leeway=10) < 200
extremes = [(2000, 2000), (2_000_000, 2_000_000), (2000, 2_000_000), (2_000_000, 2000)]
assert audit(extremes, beat=7, tolerance=0, max_move=1200, leeway=1200) == 2
assert audit(extremes, beat=20_000, tolerance=19_999.99, max_move=1200, leeway=1200) == 1

# Good pairs among pairs that beat too slowly, so that some are filed to keep the scale.
for _ in range(40):
    mixed = gamelan(rng.choice([1, 4]), 700, 0) + gamelan(rng.choice([1, 8]), 500, 50)
    rng.shuffle(mixed)
    audit(
        mixed,
        beat=7,
        tolerance=rng.choice([0, 0.03]),
        max_move=rng.choice([7.77, 25.01]),
        leeway=rng.choice([1.23, 4.56]),
    )

# A leeway that's about one step of 0.01 Hz, with a wide tolerance.
close_fit = [(low, low + 400) for low in random.Random(1).sample(range(100_000, 200_000), 100)]
audit(close_fit, beat=7, tolerance=2, max_move=50, leeway=0.01)

# The search works hardest when it has far to look, and few of the plans there keep the scale.
for _ in range(150):
    compass = rng.choice([(13_000, 0.1), (13_000, 1), (100_000, 1), (13_000, 4.2)])
    audit(
        gamelan(rng.choice([2, 10, 100]), rng.choice([400, 1000]), rng.choice([30, 100]), *compass),
        beat=7,
        tolerance=rng.choice([0, 0.5, 2]),
        max_move=rng.choice([50, 100, 1200]),
        leeway=rng.choice([0, 0.01, 0.1]),
    )

# The steps of the scale that eight instruments play. That's 65 pairs, with up to six on a tone.
COMPASSES = [(0, 5), (5, 5), (10, 5), (1, 10), (6, 10), (6, 10), (10, 10), (11, 10)]
STEPS = [step for first, size in COMPASSES for step in range(first, first + size)]
TONES = [f"tone {step}" for step in STEPS]


def pair_near(step, scatter, drift):
    above_lowest = step // 5 * 1200 + [0, 120, 300, 690, 800][step % 5]
    low = round(13_850 * 2 ** ((above_lowest + rng.uniform(-scatter, scatter)) / 1200))
    return low, low + 700 + rng.choice([0, rng.randint(-drift, drift)])


for _ in range(100):
    scatter, drift = rng.choice([2, 8, 15, 40]), rng.choice([30, 150, 500])
    audit(
        [pair_near(step, scatter, drift) for step in STEPS],
        beat=7,
        tolerance=rng.choice([0, 0.25, 1]),
        max_move=rng.choice([20, 30]),
        leeway=rng.choice([3, 5, 10, 20]),
        unison=rng.choice([0, 0.3, 0.5, 2]),
        tones=[tone if rng.random() < 0.95 else "" for tone in TONES],
    )

# Some tones have a pair that's a hair too sharp for the leeway to let it match.
for leeway, tolerance, unison in [(3, 1, 0), (10, 1, 2), (20, 0.25, 0), (20, 0.5, 1)]:
    near_misses = [pair_near(step, 0, 0) for step in STEPS]
    for key in map(STEPS.index, range(10, 20)):
        near_misses[key] = tuple(
            math.ceil((pitch + 100 * unison) * 2 ** (leeway / 1200)) + 1 for pitch in near_misses[key]
        )
    audit(near_misses, 7, tolerance, 25, leeway, unison, TONES)

# Far more pairs than any gamelan has, in all or on one tone, and then the ends of every range.
many = [pair_near(step, 5, 100) for step in STEPS * 16]
many_tones = [f"{tone} of set {number}" for number in range(16) for tone in TONES]
audit(many, beat=7, tolerance=0, max_move=20, leeway=10, unison=0.5, tones=many_tones)
crowd = [pair_near(10, 15, 100) for _ in range(40)]
audit(crowd, beat=7, tolerance=0.25, max_move=20, leeway=10, unison=0.5, tones=["ding"] * 40)
for unison in (0, 20_000):
    audit(extremes, 7, 0, 1200, 1200, unison, ["ding"] * 4)
    audit(extremes, 20_000, 19_999.99, 1200, 1200, unison, ["ding"] * 4)

# Some instruments are skipped. If the rest all beat too slowly, they'd like to move as one.
for _ in range(100):
    size = rng.choice([2, 3, 10, 60])
    audit(
        gamelan(size, rng.choice([500, 700]), rng.choice([0, 100, 900])),
        beat=7,
        tolerance=rng.choice([0, 0.25]),
        max_move=rng.choice([5, 20, 60]),
        leeway=rng.choice([0, 0.5, 5, 15]),
        skipped=rng.sample(range(size), rng.randint(1, size - 1)),
    )

for _ in range(40):
    scatter, drift = rng.choice([2, 8, 15]), rng.choice([30, 150, 500])
    audit(
        [pair_near(step, scatter, drift) for step in STEPS],
        beat=7,
        tolerance=rng.choice([0, 0.25, 1]),
        max_move=20,
        leeway=rng.choice([3, 10]),
        unison=rng.choice([0, 0.5, 2]),
        tones=TONES,
        skipped=rng.sample(range(len(STEPS)), rng.choice([1, 10, 50])),
    )

audit(gamelan(1000, 700, 200), 7, 0.1, 40, 10, skipped=range(0, 1000, 2))
audit(many, 7, 0, 20, 10, 0.5, many_tones, skipped=range(0, len(many), 3))
audit(extremes, 7, 0, 1200, 1200, 0, ["ding"] * 4, skipped=[0, 3])

assert len(seen) == 5, f"every reason and mark should have come up, but only saw {seen}"
