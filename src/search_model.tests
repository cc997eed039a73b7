// A slow model for search.tests, which tries every plan. It's written from the rules, with Stet's
// own logarithm, and calls nothing of the program's.
import ./beating { Target }
import ./job { Limits }
import ./pairs { Pair }

fn cents_between(from: Int, to: Int) -> F64 { 1200.0 * (F64(to) / F64(from)).ln() / F64(2).ln() }

fn grams_filed(from: Int, to: Int) -> F64 {
  weight = 1000.0 * 30_000.0 / F64(from)
  change = F64(to - from) / F64(from)
  if change > 0.0 { weight * change / 2.0 } else { weight * -change / 3.0 }
}

// Pitches are in centihertz, and `max_move` and `leeway` are in cents.
pub data Model {
  pairs: List<Pair>,
  tone_numbers: List<Int>,
  slowest: Int,
  fastest: Int,
  max_move: F64,
  leeway: F64,
  unison: Int,
} where tone_numbers.size == pairs.size

pub fn Model.new(pairs: [Pair], tone_numbers: [Int], limits: Limits) -> Model {
  Model {
    pairs,
    tone_numbers,
    slowest: limits.beats.slowest,
    fastest: limits.beats.fastest,
    max_move: F64(limits.max_move) / 1.0e6,
    leeway: F64(limits.leeway) / 1.0e6,
    unison: limits.unison else 0,
  }
}

fn Model.is_even(self, target: Target) -> Bool { @slowest <= target.high - target.low <= @fastest }

// Whether the last of these targets is allowed, given those before it.
fn Model.allows_last(self, targets: [Target]) -> Bool {
  pair = @pairs[targets.size - 1]
  target = targets[targets.size - 1]
  if target.is_in_tune and (pair.is_skipped or not @is_even(target)) { return false }
  if not target.is_in_tune and (target.low, target.high) != (pair.low, pair.high) { return false }
  if cents_between(pair.low, target.low).abs() > @max_move { return false }
  if cents_between(pair.high, target.high).abs() > @max_move { return false }
  for i, other in targets {
    shares_tone = @tone_numbers[i] == @tone_numbers[targets.size - 1]
    if shares_tone and other.is_in_tune and target.is_in_tune {
      if (other.low - target.low).abs() > @unison { return false }
      if (other.high - target.high).abs() > @unison { return false }
    }

    low = cents_between(other.low, target.low) - cents_between(@pairs[i].low, pair.low)
    high = cents_between(other.high, target.high) - cents_between(@pairs[i].high, pair.high)
    if low.abs() > @leeway or high.abs() > @leeway { return false }
  }

  true
}

pub fn Model.allows(self, targets: [Target]) -> Bool {
  targets.size == @pairs.size
    and List.filled_by(targets.size, i => @allows_last(targets[..i + 1])).all(ok => ok)
}

// How many pairs are left out, and how many grams are filed.
pub fn Model.score(self, targets: [Target]) -> (Int, F64) {
  var grams = 0.0
  for i, pair in @pairs {
    grams += grams_filed(pair.low, targets[i].low) + grams_filed(pair.high, targets[i].high)
  }

  (targets.count(target => not target.is_in_tune), grams)
}

fn Model.try_all(self, edit targets: List<Target>, edit best: (Int, F64)) {
  pair = @pairs.get(targets.size) else {
    if @score(targets) < best { best = @score(targets) }
    return
  }

  for low in pair.low - 8..=pair.low + 8 {
    for high in pair.high - 8..=pair.high + 8 {
      targets.push(Target { low, high })
      if @allows_last(targets) { @try_all(edit targets, edit best) }
      _ = targets.pop()
    }
  }

  targets.push(Target { low: pair.low, high: pair.high, is_in_tune: false })
  if @allows_last(targets) { @try_all(edit targets, edit best) }
  _ = targets.pop()
}

// The score of the best plan. It only tries 8 steps either way, which covers a move of 4 cents for
// a key under 30 Hz.
pub fn Model.best_score(self) -> (Int, F64) {
  require @max_move <= 4.0 and @pairs.all(pair => max(pair.low, pair.high) < 3000)

  var best = (@pairs.size + 1, 0.0), trial = List<Target>()
  @try_all(edit trial, edit best)
  best
}

// Of all the ways to say which pairs are in tune at these pitches, the one with the most, and then
// the earliest.
pub fn Model.earliest_in_tune(self, targets: [Target]) -> List<Target> {
  var best = List<Target>(), most = -1
  for bits in reverse 0..(1 << targets.size) {
    trial = List.filled_by(targets.size, i => Target {
      ..targets[i],
      is_in_tune: ((bits >> (targets.size - 1 - i)) & 1) == 1,
    })

    count = trial.count(target => target.is_in_tune)
    if count > most and @allows(trial) { (best, most) = (trial, count) }
  }

  best
}
