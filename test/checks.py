"""Follows a sheet to the letter for audit.py, and checks the gamelan that results.

In each check, `tuned` has every pair's pitches once the sheet has been followed.
"""
import math

SLACK = 1e-5  # in cents, for the program's rounding to millionths


# The rules' own arithmetic, which shares nothing with the program.


def cents(start, end):
    return 1200 * math.log2(end / start)


def grams(start, end):
    weight = 1000 * 30_000 / start
    return weight * abs(end - start) / start / (2 if end > start else 3)


def is_near_in_grams(printed, exact):
    # Grams have three decimals, and a key's rate is a whole number of nanograms, at least 2,500.
    return abs(printed - exact) <= 0.0005 + exact / 2500


def interval_change(pairs, tuned):
    """The most that any interval changes, among the low keys or among the high keys."""
    sides = [[cents(old[side], new[side]) for old, new in zip(pairs, tuned)] for side in (0, 1)]
    return max(max(shifts) - min(shifts) for shifts in sides)


def gap(a, b):
    return max(abs(a[0] - b[0]), abs(a[1] - b[1]))


def is_even(job, pair):
    low, high = pair
    return job.slowest <= high - low <= job.fastest


def is_in_reach(job, pair):
    ratio = 2 ** (job.max_move / 1200)
    low, high = pair
    narrowest = math.ceil(high / ratio) - math.floor(low * ratio)
    widest = math.floor(high * ratio) - math.ceil(low / ratio)
    return narrowest <= job.fastest and widest >= job.slowest


def can_match(job, pairs):
    """Starts each key as low as is safe, and raises it only as far as the other keys force it."""
    ratio = 2 ** (job.max_move / 1200)
    tuned = [(math.ceil(low / ratio), math.ceil(high / ratio)) for low, high in pairs]
    while all(new[side] <= old[side] * ratio for old, new in zip(pairs, tuned) for side in (0, 1)):
        least_low, least_high = (max(side) - job.widest_gap for side in zip(*tuned))
        raised = [
            (max(low, high - job.fastest, least_low), max(high, low + job.slowest, least_high))
            for low, high in tuned
        ]
        if raised == tuned:
            return True
        tuned = raised
    return False


def shared_tones(job):
    """The keys of each tone that several pairs have. A skipped pair shares no tone."""
    groups = {}
    for key in job.on_bench:
        groups.setdefault(job.tone_of(key), []).append(key)
    return {tone: keys for tone, keys in groups.items() if tone and len(keys) > 1}


def peers_in_tune(job, sheet):
    """For each pair, the other pairs of its tone that are in tune."""
    peers = [[] for _ in job.pairs]
    for keys in shared_tones(job).values():
        for key in keys:
            peers[key] = [peer for peer in keys if peer != key and peer not in sheet.left_out]
    return peers


def follow(job, sheet):
    """Files each key as the sheet says, which has to be once, and from its measured pitch."""
    tuned = [list(pair) for pair in job.pairs]
    for move in sheet.moves:
        assert move.start == job.pairs[move.key][move.side] == tuned[move.key][move.side], move
        tuned[move.key][move.side] = move.end
    return tuned


# The checks.


def check_heading(job, sheet):
    names = ", ".join(f"pemade {key}" for key in sorted(job.skipped))
    expected = [f"Skipped, so leave alone: {names}"] if job.skipped else []
    assert sheet.heading[3 if job.unison is None else 4 :] == expected


def check_moves(sheet):
    for move in sheet.moves:
        assert move.end != move.start, move
        assert move.action == ("RAISE" if move.end > move.start else "LOWER"), move
        assert abs(move.cents - cents(move.start, move.end)) < 0.01 + SLACK, move
        assert is_near_in_grams(move.grams, grams(move.start, move.end)), move


def check_limits(job, sheet, tuned):
    for move in sheet.moves:
        assert abs(cents(move.start, move.end)) <= job.max_move + SLACK, move
    # A skipped pair is still in `pairs`, since it's part of the scale.
    assert interval_change(job.pairs, tuned) <= job.leeway + SLACK


def check_lists(job, sheet):
    filed = {move.key for move in sheet.moves}
    assert sorted([*filed, *sheet.left_out, *sheet.already_even]) == job.on_bench
    assert sheet.crossed == [key for key in job.on_bench if job.pairs[key][0] > job.pairs[key][1]]
    assert job.left_out_counts is None or len(sheet.left_out) in job.left_out_counts
    assert sheet.exit_code == (1 if sheet.left_out else 0)


def check_in_tune(job, sheet, tuned):
    peers = peers_in_tune(job, sheet)
    for key in job.on_bench:
        if key not in sheet.left_out:
            assert is_even(job, tuned[key]), key
            assert all(gap(tuned[key], tuned[peer]) <= job.widest_gap for peer in peers[key]), key
        elif not job.tone_of(key):
            assert not is_even(job, tuned[key]), key


def check_reasons(job, sheet):
    peers = peers_in_tune(job, sheet)
    for key, reason in zip(sheet.left_out, sheet.reasons):
        if not is_in_reach(job, job.pairs[key]):
            assert reason == "its keys may not move far enough", key
        elif not can_match(job, [job.pairs[i] for i in [key, *peers[key]]]):
            assert reason == "it can't be matched to its tone", key
        else:
            assert reason == "fixing it as well would bend the scale too far", key


def check_marks(job, sheet, tuned):
    peers = peers_in_tune(job, sheet)
    for move in sheet.moves:
        pair = job.pairs[move.key]
        spared = [*tuned[: move.key], pair, *tuned[move.key + 1 :]]
        if not is_even(job, pair):
            assert move.marks == [], move
        elif move.marks == ["keeps the scale"]:
            assert interval_change(job.pairs, spared) > job.leeway - SLACK, move
        else:
            assert move.marks == ["matches its tone"], move
            assert interval_change(job.pairs, spared) <= job.leeway + SLACK, move
            assert any(gap(pair, tuned[peer]) > job.widest_gap for peer in peers[move.key]), move


def pitch_range(pitches):
    return f"{min(pitches) / 100:.2f} to {max(pitches) / 100:.2f}" if pitches else "-"


def check_shared_tones(job, sheet, tuned):
    expected = []
    for tone, keys in shared_tones(job).items():
        in_tune = [tuned[key] for key in keys if key not in sheet.left_out]
        ranges = [pitch_range([pair[side] for pair in in_tune]) for side in (0, 1)]
        expected.append([tone, f"{len(in_tune)} of {len(keys)}", *ranges])
    assert sheet.shared_tones == expected


def check_totals(job, sheet, tuned):
    count, bronze, change = sheet.totals
    assert count == [str(len(job.on_bench) - len(sheet.left_out)), str(len(job.on_bench))]
    assert is_near_in_grams(float(bronze[0]), sum(grams(m.start, m.end) for m in sheet.moves))
    assert -SLACK < interval_change(job.pairs, tuned) - float(change[0]) < 0.01 + SLACK


def check_sheet(job, sheet):
    tuned = follow(job, sheet)
    check_heading(job, sheet)
    check_moves(sheet)
    check_limits(job, sheet, tuned)
    check_lists(job, sheet)
    check_in_tune(job, sheet, tuned)
    check_reasons(job, sheet)
    check_marks(job, sheet, tuned)
    check_shared_tones(job, sheet, tuned)
    check_totals(job, sheet, tuned)
