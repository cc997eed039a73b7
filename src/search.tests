import random
import ./beating { Beats }
import ./cents { cent }
import ./job { Limits }

fn without_tones(pairs: [Pair], limits: Limits) -> Job {
  Job(pairs, List.filled_by(pairs.size, i => i), limits)
}

// Tunes to 7 Hz. Pitches are in centihertz, and limits are in cents.
fn tune(readings: [(Int, Int)], max_move: Int, leeway: Int) -> List<(Int, Int)> {
  pairs = readings.map(((low, high)) => Pair { low, high })
  beats = Beats { slowest: 700, fastest: 700 }
  job = without_tones(pairs, Limits { beats, max_move: max_move * cent, leeway: leeway * cent })
  best_targets(job).map(target => (target.low, target.high))
}

test "an even gamelan isn't touched" {
  even = [(30_000, 30_700), (40_000, 40_700)]
  expect tune(even, each(0, 20), each(0, 5)) == even
}

test "the leeway makes the partners share a change" {
  readings = [(30_000, 30_600), (40_000, 40_700)]
  expect tune(readings, 20, 10) == [(29_900, 30_600), (40_000, 40_700)]
  expect tune(readings, 20, 3) == [(29_949, 30_649), (40_000, 40_700)]
}

test "a pair that's out of reach is left alone, and the others are still tuned" {
  expect tune([(30_000, 30_100), (40_000, 40_600)], 10, 10) == [(30_000, 30_100), (39_900, 40_600)]
}

test "a pair that would bend the scale is left alone" {
  readings = [(30_000, 30_400), (40_000, 40_700), (50_000, 50_700)]
  expect tune(readings, 50, 3) == readings
}

test "a whole instrument can move further than the leeway" {
  expect tune([(30_000, 30_400), (31_000, 31_400)], 20, 1) == [(29_700, 30_400), (30_700, 31_400)]
}

test "when pairs pull opposite ways, the larger group is fixed" {
  readings = [(30_000, 30_790), (40_000, 40_570), (50_000, 50_540)]
  beats = tune(readings, 20, 3).map(((low, high)) => high - low)
  expect beats == [790, 700, 700]
}

test "small changes to neighboring steps can't add up along the scale" {
  // The pairs need about 0, 4, 8 and 12 cents, and the two instruments have 5 cents each to give.
  readings = [(30_000, 30_700), (34_000, 34_620), (38_000, 38_520), (42_000, 42_400)]
  expect tune(readings, 50, 5).count(((low, high)) => high - low == 700) == 3
}

test "the smallest leeways let keys a fifth apart move by exactly the same ratio" {
  pairs = [Pair { low: 30_000, high: 30_600 }, Pair { low: 45_000, high: 45_550 }]
  beats = Beats { slowest: 700, fastest: 700 }
  job = without_tones(pairs, Limits { beats, max_move: 20 * cent, leeway: each(0, cent / 100) })
  expect best_targets(job).map(target => (target.low, target.high))
    == [(29_900, 30_600), (44_850, 45_550)]
}

test "with no leeway, keys a fifth apart aren't filed further than they need to be" {
  pairs = [Pair { low: 25_000, high: 25_660 }, Pair { low: 37_500, high: 38_150 }]
  beats = Beats { slowest: 680, fastest: 720 }
  job = without_tones(pairs, Limits { beats, max_move: 20 * cent, leeway: 0 })
  expect best_targets(job).map(target => (target.low, target.high))
    == [(24_980, 25_660), (37_470, 38_150)]
}

// Tunes as `tune` does, beside one skipped pair, which comes first in the result.
fn tune_beside(skipped: (Int, Int), readings: [(Int, Int)], leeway: Int) -> List<Target> {
  var pairs: List<Pair> = [Pair { low: skipped.0, high: skipped.1, is_skipped: true }]
  pairs.append(readings.map(((low, high)) => Pair { low, high }))
  beats = Beats { slowest: 700, fastest: 700 }
  best_targets(without_tones(pairs, Limits { beats, max_move: 20 * cent, leeway: leeway * cent }))
}

test "a skipped pair isn't filed, and isn't in tune even if it's even" {
  high = each(30_690, 30_700)
  expect tune_beside((30_000, high), [(40_000, 40_600)], 10)
    == [Target { low: 30_000, high, is_in_tune: false }, Target { low: 39_900, high: 40_600 }]
}

test "the other pairs keep their intervals to a skipped one" {
  expect tune([(30_000, 30_600)], 20, 3) == [(29_900, 30_600)]
  expect tune_beside((40_000, 40_700), [(30_000, 30_600)], 3)[1]
    == Target { low: 29_949, high: 30_649 }
  expect tune_beside((40_000, 40_700), [(30_000, 30_600)], 2)[1]
    == Target { low: 30_000, high: 30_600, is_in_tune: false }
}

// The rest of this file is a model, which tries every plan. It's written from the rules, with
// Stet's own logarithm, and calls nothing of the program's. Its keys are near 20 Hz, where a
// centihertz is most of a cent, so that there are few plans.

data SmallPair { low: Int, beat: Int } where 2020 <= low <= 2900 and -3 <= beat <= 16

fn cents_between(from: Int, to: Int) -> F64 { 1200.0 * (F64(to) / F64(from)).ln() / F64(2).ln() }

fn grams_filed(from: Int, to: Int) -> F64 {
  weight = 1000.0 * 30_000.0 / F64(from)
  change = F64(to - from) / F64(from)
  if change > 0.0 { weight * change / 2.0 } else { weight * -change / 3.0 }
}

data Model {
  pairs: List<Pair>,
  slowest: Int,
  fastest: Int,
  max_move: F64,
  leeway: F64,
  tones: List<Int> = [0, 1, 2],
  unison: Int = 0,
}

fn Model.is_even(self, target: Target) -> Bool { @slowest <= target.high - target.low <= @fastest }

// Whether the last of these targets is allowed, given those before it.
fn Model.allows_last(self, targets: [Target]) -> Bool {
  pair = @pairs[targets.size - 1]
  target = targets[targets.size - 1]
  if target.is_in_tune and (pair.is_skipped or not @is_even(target)) { return false }
  if not target.is_in_tune and (target.low, target.high) != (pair.low, pair.high) { return false }
  if cents_between(pair.low, target.low).abs() > @max_move { return false }
  if cents_between(pair.high, target.high).abs() > @max_move { return false }
  for i, other in targets {
    if @tones[i] == @tones[targets.size - 1] and other.is_in_tune and target.is_in_tune {
      if (other.low - target.low).abs() > @unison { return false }
      if (other.high - target.high).abs() > @unison { return false }
    }

    low = cents_between(other.low, target.low) - cents_between(@pairs[i].low, pair.low)
    high = cents_between(other.high, target.high) - cents_between(@pairs[i].high, pair.high)
    if low.abs() > @leeway or high.abs() > @leeway { return false }
  }

  true
}

fn Model.score(self, targets: [Target]) -> (Int, F64) {
  var grams = 0.0
  for i, pair in @pairs {
    grams += grams_filed(pair.low, targets[i].low) + grams_filed(pair.high, targets[i].high)
  }

  (targets.count(target => not target.is_in_tune), grams)
}

fn Model.try_all(self, edit targets: List<Target>, edit best: (Int, F64)) {
  pair = @pairs.get(targets.size) else {
    if @score(targets) < best { best = @score(targets) }
    return
  }

  for low in pair.low - 8..=pair.low + 8 {
    for high in pair.high - 8..=pair.high + 8 {
      targets.push(Target { low, high })
      if @allows_last(targets) { @try_all(edit targets, edit best) }
      _ = targets.pop()
    }
  }

  targets.push(Target { low: pair.low, high: pair.high, is_in_tune: false })
  if @allows_last(targets) { @try_all(edit targets, edit best) }
  _ = targets.pop()
}

type SmallLimit = Int where 0 <= it <= 4

test "the search agrees with trying every plan" (
  small: [SmallPair; 3],
  max_move: SmallLimit,
  leeway: SmallLimit,
  is_exact: Bool,
) {
  pairs = small.map(pair => Pair { low: pair.low, high: pair.low + pair.beat })
  beats = Beats { slowest: 6, fastest: if is_exact { 6 } else { 7 } }
  limits = Limits { beats, max_move: max_move * cent, leeway: leeway * cent }
  targets = best_targets(without_tones(pairs, limits))

  model = Model {
    pairs,
    slowest: beats.slowest,
    fastest: beats.fastest,
    max_move: F64(max_move),
    leeway: F64(leeway),
  }

  for done in 1..=pairs.size { expect model.allows_last(targets[..done]) }

  var best = (pairs.size + 1, 0.0), trial = List<Target>()
  model.try_all(edit trial, edit best)
  (uneven, grams) = model.score(targets)
  expect uneven == best.0 and (grams - best.1).abs() < 1.0e-6
}

// Of all the ways to say which pairs are in tune at these pitches, the one with the most, and then
// the earliest.
fn Model.earliest_in_tune(self, targets: [Target]) -> List<Target> {
  var best = List<Target>(), most = -1
  for bits in reverse 0..(1 << targets.size) {
    trial = List.filled_by(targets.size, i => Target {
      ..targets[i],
      is_in_tune: ((bits >> (targets.size - 1 - i)) & 1) == 1,
    })

    count = trial.count(target => target.is_in_tune)
    is_allowed = List.filled_by(trial.size, i => @allows_last(trial[..i + 1])).all(ok => ok)
    if count > most and is_allowed { (best, most) = (trial, count) }
  }

  best
}

// Draws four pairs with tones, and skips those at these indexes.
fn expect_best_with_tones(seed: u64, skipped: [Int]) {
  var rng = random.new(seed), pairs = List<Pair>(), tones = List<Int>()
  for i in 0..4 {
    tone = rng.below(2) * rng.below(4)
    low = 2020 + 250 * tone + rng.below(7)
    pairs.push(Pair { low, high: low + 4 + rng.below(6), is_skipped: skipped.has(i) })
    tones.push(tone)
  }

  (slowest, fastest) = (6, 6 + rng.below(3))
  (max_move, leeway, unison) = (rng.below(4), rng.below(5), rng.below(4))
  limits = Limits {
    beats: Beats { slowest, fastest },
    max_move: max_move * cent,
    leeway: leeway * cent,
    unison,
  }

  targets = best_targets(Job(pairs, tones, limits))

  model = Model {
    pairs,
    slowest,
    fastest,
    max_move: F64(max_move),
    leeway: F64(leeway),
    tones,
    unison,
  }

  for done in 1..=pairs.size { expect model.allows_last(targets[..done]) }
  expect targets == model.earliest_in_tune(targets)

  var best = (pairs.size + 1, 0.0), trial = List<Target>()
  model.try_all(edit trial, edit best)
  (left_out, grams) = model.score(targets)
  expect left_out == best.0 and (grams - best.1).abs() < 1.0e-6
}

test "with tones, the search agrees with trying every plan" (seed: u64) {
  expect_best_with_tones(seed, [])
}

type PairIndex = Int where 0 <= it < 4

test "with pairs skipped, the search agrees with trying every plan" (
  seed: u64,
  first: PairIndex,
  second: PairIndex,
) {
  expect_best_with_tones(seed, [first, second])
}

type Fundamental = Int where 5000 <= it <= 20_000
type Harmonic = Int where 2 <= it <= 9
type Step = Int where -20 <= it <= 20

// The claims measure by the ruler, so they can't tell if its rounding hides a plan. This makes up a
// plan that keeps the scale exactly: one instrument's keys are harmonics of a pitch that moves.
test "with no leeway, the search does as well as any plan that's exact" (
  fundamental: Fundamental,
  harmonics: [Harmonic; 3],
  step: Step,
  moves_low_keys: Bool,
  has_tolerance: Bool,
) {
  var pairs = List<Pair>(), exact = List<Target>()
  for harmonic in harmonics {
    (from, to) = (harmonic * fundamental, harmonic * (fundamental + step))
    if moves_low_keys {
      pairs.push(Pair { low: from, high: to + 700 })
      exact.push(Target { low: to, high: to + 700 })
    } else {
      pairs.push(Pair { low: to - 700, high: from })
      exact.push(Target { low: to - 700, high: to })
    }
  }

  (slowest, fastest) = (700, if has_tolerance { 740 } else { 700 })
  limits = Limits { beats: Beats { slowest, fastest }, max_move: 10 * cent, leeway: 0 }
  targets = best_targets(without_tones(pairs, limits))

  // README.md allows about four millionths of a cent for rounding.
  model = Model { pairs, slowest, fastest, max_move: 10.0, leeway: 4.1e-6 }
  for done in 1..=pairs.size { expect model.allows_last(targets[..done]) }

  (uneven, grams) = model.score(targets)
  expect uneven == 0 and grams < model.score(exact).1 + 1.0e-6
}
