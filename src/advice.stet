// Says what a plan does to each pair, and why.
import ./beating { Target, as_measured, cheapest }
import ./job { Job }
import ./readings { Pair }
import ./rules

pub type Verdict =
  | already_even
  | fixed
  | moved_for_scale  // It was even, and moves so that its intervals to the fixed pairs are kept.
  | out_of_reach     // Its keys can't move far enough.
  | held_by_scale    // Its keys could move far enough, but the leeway doesn't let them.

pub fn Verdict.is_left_uneven(self) -> Bool { self is :out_of_reach | :held_by_scale }

fn is_within_reach(job: Job, pair: Pair) -> Bool {
  require job.ruler.has(pair.low) and job.ruler.has(pair.high)

  max_move = job.limits.max_move
  lows = job.ruler.reached(pair.low, -max_move, max_move)
  highs = job.ruler.reached(pair.high, -max_move, max_move)
  cheapest(pair, lows, highs, job.limits.beats) is not none
}

pub fn verdict(job: Job, pair: Pair, target: Target) -> Verdict {
  require job.ruler.has(pair.low) and job.ruler.has(pair.high)
  claim result.is_left_uneven() == not job.limits.beats.is_even(target)
  claim (result is :already_even)
    == (job.limits.beats.is_even(target) and rules.is_untouched(pair, target))

  // The tuner is never told that a pair is out of reach when safe moves would fix it.
  claim if result is :out_of_reach {
    every fix: Target {
      if rules.is_safe_move(job, pair.low, fix.low)
          and rules.is_safe_move(job, pair.high, fix.high) {
        not job.limits.beats.is_even(fix)
      }
    }
  }

  beats = job.limits.beats
  if not beats.has(target.beat()) {
    if is_within_reach(job, pair) { :held_by_scale } else { :out_of_reach }
  } else if target == as_measured(pair) {
    :already_even
  } else if beats.has(as_measured(pair).beat()) {
    :moved_for_scale
  } else {
    :fixed
  }
}
