// Finds the plan that makes the most pairs even, and among those the one with the least filing.
//
// An interval changes by the difference of its two keys' shifts. So the scale is kept just when all
// the low keys' shifts fit in one band as wide as the leeway, and all the high keys' in another.
// Once the bands are chosen, each pair can be tuned by itself.
//
// The bands are found by branch and bound. They start as wide as a key may move, and a draft tunes
// each pair within them. No plan in those bands is better than the draft. If it bends the scale,
// the band at fault is split in two, and each half is searched unless its draft is no better than
// the best plan so far.
import ./beating { Target, as_measured, cheapest, filing_for }
import ./cents { Microcents }
import ./job { Job }
import ./readings { Pair }

// The shifts that a key may make.
data Band { least: Microcents, most: Microcents }

data Bands { low: Band, high: Band }

data Score { uneven: Int, filing: i128 }

data Plan { targets: List<Target>, score: Score }

fn Band.has(self, shift: Microcents) -> Bool { @least <= shift <= @most }

fn Band.width(self) -> Microcents { @most - @least }

// The halves overlap, so that shifts within `leeway` of each other are all in one of them.
fn Band.halves(self, leeway: Microcents) -> (Band, Band) {
  middle = @least + (@width() - leeway) / 2
  (Band { least: @least, most: middle + leeway }, Band { least: middle + 1, most: @most })
}

fn Score.is_better_than(self, other: Score) -> Bool {
  @uneven < other.uneven or (@uneven == other.uneven and @filing < other.filing)
}

fn scored(job: Job, take targets: List<Target>) -> Plan {
  var uneven = 0, filing: i128 = 0
  for i, pair in job.pairs {
    if not job.limits.beats.has(targets[i].beat()) { uneven += 1 }
    filing += filing_for(pair, targets[i])
  }

  Plan { targets, score: Score { uneven, filing } }
}

// Returns none if the pair can't be made even within the bands, nor left as it is.
fn draft_pair(job: Job, pair: Pair, bands: Bands) -> Target? {
  require job.ruler.has(pair.low) and job.ruler.has(pair.high)

  lows = job.ruler.reached(pair.low, bands.low.least, bands.low.most)
  highs = job.ruler.reached(pair.high, bands.high.least, bands.high.most)
  if cheapest(pair, lows, highs, job.limits.beats) is some(target) { return target }

  // A pair that's left alone is still part of the scale.
  if bands.low.has(0) and bands.high.has(0) { as_measured(pair) } else { none }
}

// The best plan within the bands, with no regard for the leeway.
fn draft(job: Job, bands: Bands) -> Plan? {
  var targets = List<Target>()
  for pair in job.pairs { targets.push(try draft_pair(job, pair, bands)) }
  scored(job, targets)
}

// The most that any interval changes when its keys make these shifts.
fn spread(shifts: [Microcents]) -> Microcents {
  if shifts.min() is some(least) and shifts.max() is some(most) { most - least } else { 0 }
}

// Returns the most that any interval changes among the low keys, and among the high keys.
pub fn interval_changes(job: Job, targets: [Target]) -> (Microcents, Microcents) {
  var lows = List<Microcents>(), highs = List<Microcents>()
  for i, pair in job.pairs {
    lows.push(job.ruler.shift(pair.low, targets[i].low))
    highs.push(job.ruler.shift(pair.high, targets[i].high))
  }

  (spread(lows), spread(highs))
}

// Splits a band in which the targets bend the scale, or returns none if they keep it.
fn split(job: Job, bands: Bands, targets: [Target]) -> (Bands, Bands)? {
  leeway = job.limits.leeway
  (low_change, high_change) = interval_changes(job, targets)
  if low_change <= leeway and high_change <= leeway { return none }

  if high_change <= leeway or (low_change > leeway and bands.low.width() >= bands.high.width()) {
    (flat, sharp) = bands.low.halves(leeway)
    (Bands { ..bands, low: flat }, Bands { ..bands, low: sharp })
  } else {
    (flat, sharp) = bands.high.halves(leeway)
    (Bands { ..bands, high: flat }, Bands { ..bands, high: sharp })
  }
}

// Replaces `best` if there's a better plan within the bands, whose draft is `drafted`.
fn explore(job: Job, bands: Bands, drafted: Plan?, edit best: Plan) {
  plan = drafted else return
  if not plan.score.is_better_than(best.score) { return }
  (flat, sharp) = split(job, bands, plan.targets) else {
    best = plan
    return
  }

  // Trying the more promising half first often rules out the other.
  flat_draft = draft(job, flat)
  sharp_draft = draft(job, sharp)
  if flat_draft is some(f) and sharp_draft is some(s) and s.score.is_better_than(f.score) {
    explore(job, sharp, sharp_draft, edit best)
    explore(job, flat, flat_draft, edit best)
  } else {
    explore(job, flat, flat_draft, edit best)
    explore(job, sharp, sharp_draft, edit best)
  }
}

// Returns a target for each pair. A pair that can't be fixed keeps its measured pitches.
pub fn best_targets(job: Job) -> List<Target> {
  var best = scored(job, job.pairs.map(pair => as_measured(pair)))
  widest = Band { least: -job.limits.max_move, most: job.limits.max_move }
  bands = Bands { low: widest, high: widest }
  explore(job, bands, draft(job, bands), edit best)
  best.targets
}
