// Says what a plan does to each pair, and why.
import ./beating { Target, as_measured, cheapest }
import ./job { Job }
import ./readings { Pair }
import ./rules

part proofs/advice

pub type Verdict =
  | already_even
  | fixed
  | moved_for_scale  // It was even, and moves so that its intervals to the fixed pairs are kept.
  | out_of_reach     // Its keys can't move far enough.
  | held_by_scale    // Its keys could move far enough, but the leeway doesn't let them.

pub fn Verdict.is_left_uneven(self) -> Bool { self is :out_of_reach | :held_by_scale }

fn is_within_reach(job: Job, pair: Pair) -> Bool {
  require job.ruler.has(pair.low) and job.ruler.has(pair.high)
  claim result == rules.is_fixable(job, pair)

  max_move = job.limits.max_move
  lows = job.ruler.reached(pair.low, -max_move, max_move)
  highs = job.ruler.reached(pair.high, -max_move, max_move)
  cheapest(pair, lows, highs, job.limits.beats) is not none
}

// What each verdict tells the tuner about the pair at `index`. No two are true of the same pair.
pub spec fn is_true(verdict: Verdict, job: Job, targets: [Target], index: Int) -> Bool {
  if not 0 <= index < job.pairs.size == targets.size { return false }
  pair = job.pairs[index]
  was_even = job.limits.beats.is_even(as_measured(pair))
  is_even = job.limits.beats.is_even(targets[index])
  is_untouched = rules.is_untouched(pair, targets[index])
  match verdict {
    :already_even => is_even and is_untouched
    :fixed => is_even and not was_even
    :moved_for_scale =>
      is_even and not is_untouched and rules.is_moved_for_scale(job, targets, index)
    :out_of_reach => not is_even and is_untouched and not rules.is_fixable(job, pair)
    :held_by_scale => not is_even and is_untouched and rules.is_held_by_scale(job, targets, index)
  }
}

// The reasons that blame the scale are only true of the best plan.
pub fn verdict(job: Job, targets: [Target], index: Int) -> Verdict {
  require 0 <= index < job.pairs.size == targets.size
  proved require rules.is_best(job, targets)
  claim is_true(result, job, targets, index) by {
    if result is :moved_for_scale { not_filed_in_vain(job, targets, index) }
  }

  (pair, target) = (job.pairs[index], targets[index])
  beats = job.limits.beats
  if not beats.has(target.beat()) {
    if is_within_reach(job, pair) { :held_by_scale } else { :out_of_reach }
  } else if target.low == pair.low and target.high == pair.high {
    :already_even
  } else if beats.has(as_measured(pair).beat()) {
    :moved_for_scale
  } else {
    :fixed
  }
}
