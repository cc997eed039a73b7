"""Runs the built program for audit.py, and reads its sheet. Pitches are in centihertz."""
import os
import re
import subprocess
from collections.abc import Sequence
from dataclasses import dataclass

PATIENCE = 20  # in seconds, for runs that take about one at most
PATIENCE_WITH_TONES = 10  # what the tuner was promised for 65 pairs


def centihertz(hertz):
    return round(float(hertz) * 100)


@dataclass(kw_only=True)
class Job:
    """What a tuner asks for. Each pair is an instrument of its own, and its key is its index."""

    pairs: list[tuple[int, int]]  # each pair's low and high pitch
    beat: float = 7  # this and the limits are in hertz or cents, as they're typed
    tolerance: float = 0
    max_move: float
    leeway: float
    unison: float | None = None
    tones: list[str] | None = None
    skipped: Sequence[int] = ()  # the keys of the pairs to skip
    left_out_counts: Sequence[int] | None = None  # how many pairs may be left out, if that's known

    @property
    def slowest(self):
        return centihertz(self.beat) - centihertz(self.tolerance)

    @property
    def fastest(self):
        return centihertz(self.beat) + centihertz(self.tolerance)

    @property
    def widest_gap(self):
        return centihertz(self.unison or 0)

    @property
    def on_bench(self):
        return [key for key in range(len(self.pairs)) if key not in self.skipped]

    def tone_of(self, key):
        return self.tones[key] if self.tones else ""

    def file(self):
        rows = (
            f"pemade {key},{key},{low / 100:.2f},{high / 100:.2f},{self.tone_of(key)}\n"
            for key, (low, high) in enumerate(self.pairs)
        )
        return "instrument,key,low_hz,high_hz,tone\n" + "".join(rows)

    def arguments(self):
        words = ["in.csv", "--beat", self.beat, "--tolerance", self.tolerance]
        words += ["--max-move", self.max_move, "--leeway", self.leeway]
        if self.unison is not None:
            words += ["--unison", self.unison]
        for key in self.skipped:
            words += ["--skip", f"Pemade {key}"]
        return [str(word) for word in words]


@dataclass
class Move:
    """A line of the table TO FILE."""

    key: int
    side: int  # 0 for the low partner, and 1 for the high one
    action: str
    start: int
    end: int
    cents: float
    grams: float
    marks: list[str]

    @staticmethod
    def read(cells):
        _, key, partner, action, start, end, cents, grams, _, *marks = cells
        side = ["low", "high"].index(partner)
        start, end = centihertz(start), centihertz(end)
        return Move(int(key), side, action, start, end, float(cents), float(grams), marks)


def rows_under(text, title):
    for section in text.split("\n\n"):
        if section.startswith(title):
            return [re.split(r"  +", line) for line in section.splitlines()[2:]]
    return []


class Sheet:
    def __init__(self, text, exit_code):
        def keys_under(title):
            return [int(cells[1]) for cells in rows_under(text, title)]

        self.exit_code = exit_code
        self.heading = text.split("\n\n")[0].splitlines()
        self.crossed = keys_under("MEASURE AGAIN")
        self.moves = [Move.read(cells) for cells in rows_under(text, "TO FILE")]
        self.left_out = keys_under("CAN'T BE FIXED")
        self.reasons = [cells[-1] for cells in rows_under(text, "CAN'T BE FIXED")]
        self.already_even = keys_under("ALREADY EVEN")
        self.shared_tones = rows_under(text, "SHARED TONES")
        self.totals = [re.findall(r"[\d.]+", line) for line in text.splitlines()[-3:]]


def run(job):
    with open("in.csv", "w") as file:
        file.write(job.file())
    result = subprocess.run(
        [os.environ["PROGRAM"], *job.arguments()],
        capture_output=True,
        text=True,
        timeout=PATIENCE if job.unison is None else PATIENCE_WITH_TONES,
    )
    assert result.stderr == "", result.stderr
    return Sheet(result.stdout, result.returncode)
