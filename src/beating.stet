// Tunes one pair, given the pitches that each of its keys may take.
import ./filing { Nanograms, lowering_rate, raising_rate }
import ./pairs { Pair }
import ./ruler { Centihertz, Reading, Span }

part proofs/beating

// The beat rates that count as even. They're above zero, which keeps the low partner below.
pub data Beats { slowest: Centihertz, fastest: Centihertz } where 0 < slowest <= fastest

// Where a pair's keys are to end up, and whether the plan counts it as in tune. The pitches alone
// don't tell, since a pair may beat evenly and yet not match its tone.
pub data Target { low: Centihertz, high: Centihertz, is_in_tune: Bool = true }

// Two keys beat at the difference of their pitches. It's negative if they've crossed.
pub fn Target.beat(self) -> Centihertz { @high - @low }

pub fn Beats.has(self, beat: Centihertz) -> Bool { @slowest <= beat <= @fastest }

// The target of a pair that a plan leaves out: it isn't filed, and isn't in tune even if it's even.
pub fn left_out_target(pair: Pair) -> Target {
  Target { low: pair.low, high: pair.high, is_in_tune: false }
}

pub spec fn Beats.is_even(self, target: Target) -> Bool {
  @slowest <= target.high - target.low <= @fastest
}

pub spec fn Beats.was_even(self, pair: Pair) -> Bool {
  @slowest <= pair.high - pair.low <= @fastest
}

pub spec fn bronze_for(pair: Pair, target: Target) -> Int {
  filing.bronze(pair.low, target.low) + filing.bronze(pair.high, target.high)
}

pub spec fn is_candidate(target: Target, lows: Span, highs: Span, beats: Beats) -> Bool {
  target.is_in_tune and lows.has(target.low) and highs.has(target.high) and beats.is_even(target)
}

pub fn filing_for(pair: Pair, target: Target) -> Nanograms {
  claim result == bronze_for(pair, target)

  filing.estimate(pair.low, target.low) + filing.estimate(pair.high, target.high)
}

// Splits a change of beat between the two keys, and returns the low key's part. The key that's
// cheaper to file does as much as it has room for.
fn low_share(change: Int, low_room: Int, high_room: Int, low_is_cheaper: Bool) -> Int? {
  if change > low_room + high_room { return none }
  if low_is_cheaper { min(change, low_room) } else { max(change - high_room, 0) }
}

// Returns the even target that takes the least filing, or none if the spans have no even target.
pub fn cheapest(pair: Pair, lows: Span, highs: Span, beats: Beats) -> Target? {
  claim if result is some(target) { is_candidate(target, lows, highs, beats) }
  claim every rival: Target {
    if is_candidate(rival, lows, highs, beats) {
      result is some(target) and bronze_for(pair, target) <= bronze_for(pair, rival)
    }
  } by {
    if result is some(target) { is_no_dearer(pair, lows, highs, target, rival) }
  }

  if lows.end <= lows.start or highs.end <= highs.start { return none }

  // Start each key as near to its measured pitch as its span allows.
  low = Int(pair.low).clamp(lows.start, lows.end - 1)
  high = Int(pair.high).clamp(highs.start, highs.end - 1)

  if high - low < beats.slowest {
    low_is_cheaper = lowering_rate(pair.low) <= raising_rate(pair.high)
    change = beats.slowest - (high - low)
    drop = try low_share(change, low - lows.start, highs.end - 1 - high, low_is_cheaper)
    Target { low: low - drop, high: high + change - drop }
  } else if high - low > beats.fastest {
    low_is_cheaper = raising_rate(pair.low) <= lowering_rate(pair.high)
    change = high - low - beats.fastest
    rise = try low_share(change, lows.end - 1 - low, high - highs.start, low_is_cheaper)
    Target { low: low + rise, high: high - (change - rise) }
  } else {
    Target { low, high }
  }
}
