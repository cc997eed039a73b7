import random
import ./beating { Beats }
import ./cents { cent }
import ./job { Limits }
import ./search_model { Model }

// Limits in whole cents, for a beat of 7 Hz.
fn within(max_move: Int, leeway: Int) -> Limits {
  beats = Beats { slowest: 700, fastest: 700 }
  Limits { beats, max_move: max_move * cent, leeway: leeway * cent }
}

// Tone numbers by which no two of the pairs share a tone.
fn each_alone(pairs: [Pair]) -> List<Int> { List.filled_by(pairs.size, i => i) }

fn plan_for(pairs: [Pair], limits: Limits) -> List<Target> {
  best_targets(Job(pairs, each_alone(pairs), limits))
}

// Just the plan's pitches. They're in centihertz.
fn tune(readings: [(Int, Int)], limits: Limits) -> List<(Int, Int)> {
  pairs = readings.map(((low, high)) => Pair { low, high })
  plan_for(pairs, limits).map(target => (target.low, target.high))
}

// Plans that were worked out by hand.

test "an even gamelan isn't touched" {
  even = [(30_000, 30_700), (40_000, 40_700)]
  expect tune(even, within(each(0, 20), each(0, 5))) == even
}

test "the leeway makes the partners share a change" {
  readings = [(30_000, 30_600), (40_000, 40_700)]
  expect tune(readings, within(20, 10)) == [(29_900, 30_600), (40_000, 40_700)]
  expect tune(readings, within(20, 3)) == [(29_949, 30_649), (40_000, 40_700)]
}

test "a pair that's out of reach is left alone, and the others are still tuned" {
  expect tune([(30_000, 30_100), (40_000, 40_600)], within(10, 10))
    == [(30_000, 30_100), (39_900, 40_600)]
}

test "a pair that would bend the scale is left alone" {
  readings = [(30_000, 30_400), (40_000, 40_700), (50_000, 50_700)]
  expect tune(readings, within(50, 3)) == readings
}

test "a whole instrument can move further than the leeway" {
  expect tune([(30_000, 30_400), (31_000, 31_400)], within(20, 1))
    == [(29_700, 30_400), (30_700, 31_400)]
}

test "when pairs pull opposite ways, the larger group is fixed" {
  readings = [(30_000, 30_790), (40_000, 40_570), (50_000, 50_540)]
  beats = tune(readings, within(20, 3)).map(((low, high)) => high - low)
  expect beats == [790, 700, 700]
}

test "small changes to neighboring steps can't add up along the scale" {
  // The pairs need about 0, 4, 8 and 12 cents, and the two instruments have 5 cents each to give.
  readings = [(30_000, 30_700), (34_000, 34_620), (38_000, 38_520), (42_000, 42_400)]
  expect tune(readings, within(50, 5)).count(((low, high)) => high - low == 700) == 3
}

test "the smallest leeways let keys a fifth apart move by exactly the same ratio" {
  limits = Limits { ..within(20, 0), leeway: each(0, cent / 100) }
  expect tune([(30_000, 30_600), (45_000, 45_550)], limits) == [(29_900, 30_600), (44_850, 45_550)]
}

test "with no leeway, keys a fifth apart aren't filed further than they need to be" {
  limits = Limits { ..within(20, 0), beats: Beats { slowest: 680, fastest: 720 } }
  expect tune([(25_000, 25_660), (37_500, 38_150)], limits) == [(24_980, 25_660), (37_470, 38_150)]
}

test "a skipped pair isn't filed, and isn't in tune even if it's even" {
  high = each(30_690, 30_700)
  pairs = [Pair { low: 30_000, high, is_skipped: true }, Pair { low: 40_000, high: 40_600 }]
  expect plan_for(pairs, within(20, 10))
    == [Target { low: 30_000, high, is_in_tune: false }, Target { low: 39_900, high: 40_600 }]
}

test "the other pairs keep their intervals to a skipped one" {
  expect tune([(30_000, 30_600)], within(20, 3)) == [(29_900, 30_600)]

  pairs = [Pair { low: 40_000, high: 40_700, is_skipped: true }, Pair { low: 30_000, high: 30_600 }]
  expect plan_for(pairs, within(20, 3))[1] == Target { low: 29_949, high: 30_649 }
  expect plan_for(pairs, within(20, 2))[1]
    == Target { low: 30_000, high: 30_600, is_in_tune: false }
}

// Drawn jobs, which are compared with the model.

// The keys have to be near 20 Hz, where a centihertz is most of a cent, so that there are few
// plans.
fn expect_best(pairs: [Pair], tone_numbers: [Int], limits: Limits) {
  targets = best_targets(Job(pairs, tone_numbers, limits))
  model = Model(pairs, tone_numbers, limits)
  expect model.allows(targets)
  expect targets == model.earliest_in_tune(targets)

  (left_out_count, grams) = model.score(targets)
  (fewest_left_out, least_grams) = model.best_score()
  expect left_out_count == fewest_left_out and (grams - least_grams).abs() < 1.0e-6
}

data SmallPair { low: Int, beat: Int } where 2020 <= low <= 2900 and -3 <= beat <= 16

type SmallLimit = Int where 0 <= it <= 4

test "the search agrees with trying every plan" (
  small: [SmallPair; 3],
  max_move: SmallLimit,
  leeway: SmallLimit,
  is_exact: Bool,
) {
  pairs = small.map(pair => Pair { low: pair.low, high: pair.low + pair.beat })
  beats = Beats { slowest: 6, fastest: if is_exact { 6 } else { 7 } }
  expect_best(pairs, each_alone(pairs), Limits { ..within(max_move, leeway), beats })
}

// Draws four pairs with tones, and skips those at these indexes.
fn expect_best_with_tones(seed: u64, skipped: [Int]) {
  var rng = random.new(seed), pairs = List<Pair>(), tone_numbers = List<Int>()
  for i in 0..4 {
    tone_number = rng.below(2) * rng.below(4)
    low = 2020 + 250 * tone_number + rng.below(7)
    pairs.push(Pair { low, high: low + 4 + rng.below(6), is_skipped: skipped.has(i) })
    tone_numbers.push(tone_number)
  }

  beats = Beats { slowest: 6, fastest: 6 + rng.below(3) }
  (max_move, leeway, unison) = (rng.below(4), rng.below(5), rng.below(4))
  expect_best(pairs, tone_numbers, Limits { ..within(max_move, leeway), beats, unison })
}

test "with tones, the search agrees with trying every plan" (seed: u64) {
  expect_best_with_tones(seed, [])
}

type PairIndex = Int where 0 <= it < 4

test "with pairs skipped, the search agrees with trying every plan" (
  seed: u64,
  first: PairIndex,
  second: PairIndex,
) {
  expect_best_with_tones(seed, [first, second])
}

type Fundamental = Int where 5000 <= it <= 20_000
type Harmonic = Int where 2 <= it <= 9
type Step = Int where -20 <= it <= 20

// The claims measure by the ruler, so they can't tell if its rounding hides a plan. This makes up a
// plan that keeps the scale exactly: one instrument's keys are harmonics of a pitch that moves.
test "with no leeway, the search does as well as any plan that's exact" (
  fundamental: Fundamental,
  harmonics: [Harmonic; 3],
  step: Step,
  moves_low_keys: Bool,
  has_tolerance: Bool,
) {
  var pairs = List<Pair>(), exact = List<Target>()
  for harmonic in harmonics {
    (from, to) = (harmonic * fundamental, harmonic * (fundamental + step))
    if moves_low_keys {
      pairs.push(Pair { low: from, high: to + 700 })
      exact.push(Target { low: to, high: to + 700 })
    } else {
      pairs.push(Pair { low: to - 700, high: from })
      exact.push(Target { low: to - 700, high: to })
    }
  }

  beats = Beats { slowest: 700, fastest: if has_tolerance { 740 } else { 700 } }
  limits = Limits { ..within(10, 0), beats }
  targets = plan_for(pairs, limits)

  // README.md allows about four millionths of a cent for rounding.
  model = Model { ..Model(pairs, each_alone(pairs), limits), leeway: 4.1e-6 }
  expect model.allows(targets)

  (left_out_count, grams) = model.score(targets)
  expect left_out_count == 0 and grams < model.score(exact).1 + 1.0e-6
}
