// Says what a plan does to each pair, and why.
import ./beating { Target }
import ./job { Job }
import ./rules
import ./search

part proofs/advice

pub type Verdict =
  | already_even
  | fixed
  | moved_for_scale  // It was even, and moves so that its intervals to the fixed pairs are kept.
  | moved_for_tone   // It was even, and moves to match the rest of its tone.
  | out_of_reach     // Its keys can't move far enough.
  | unmatchable      // It could be made even, but not along with its tone's in-tune pairs.
  | held_by_scale    // Its keys could move far enough, but the leeway doesn't let them.
  | skipped          // Its instrument isn't on the bench.

fn can_join_its_tone(job: Job, targets: [Target], index: Int) -> Bool {
  require 0 <= index < job.pairs.size == targets.size
  claim result == rules.is_matchable(job, targets, index)

  search.can_match(job, job.group_of(index).filter(i => i == index or targets[i].is_in_tune))
}

// Whether leaving just this pair unfiled would break the leeway.
fn is_needed_by_scale(job: Job, targets: [Target], index: Int) -> Bool {
  require 0 <= index < job.pairs.size == targets.size
  claim result == not rules.keeps_scale(job, rules.sparing(job, targets, index))

  pair = job.pairs[index]
  var spared = copy targets
  spared[index] = Target { ..targets[index], low: pair.low, high: pair.high }
  (low_change, high_change) = search.interval_changes(job, spared)
  max(low_change, high_change) > job.limits.widest_change()
}

// What each verdict tells the tuner about the pair at `index`. No two are true of the same pair.
pub spec fn is_true(verdict: Verdict, job: Job, targets: [Target], index: Int) -> Bool {
  if not 0 <= index < job.pairs.size == targets.size { return false }
  pair = job.pairs[index]
  was_even = job.limits.beats.was_even(pair)
  is_in_tune = targets[index].is_in_tune
  is_untouched = rules.is_untouched(pair, targets[index])
  if pair.is_skipped {
    return verdict is :skipped and not is_in_tune and is_untouched
  }

  match verdict {
    :skipped => false
    :already_even => is_in_tune and is_untouched
    :fixed => is_in_tune and not was_even
    :moved_for_scale =>
      is_in_tune and not is_untouched and rules.is_moved_for_scale(job, targets, index)
    :moved_for_tone =>
      is_in_tune and not is_untouched and rules.is_moved_for_tone(job, targets, index)
    :out_of_reach => not is_in_tune and is_untouched and not rules.is_fixable(job, pair)
    :unmatchable => not is_in_tune
      and is_untouched
      and rules.is_fixable(job, pair)
      and not rules.is_matchable(job, targets, index)
    :held_by_scale =>
      not is_in_tune and is_untouched and rules.is_held_by_scale(job, targets, index)
  }
}

// The reasons that blame the scale are only true of the best plan.
pub fn verdict(job: Job, targets: [Target], index: Int) -> Verdict {
  require 0 <= index < job.pairs.size == targets.size
  proved require rules.is_best(job, targets)
  claim is_true(result, job, targets, index) by {
    if result is :moved_for_scale | :moved_for_tone { not_filed_in_vain(job, targets, index) }

    // A pair that stands alone always matches its tone, so only the scale can have moved it.
    if job.group_of(index).size == 1 { alone_it_matches(job, targets, index) }
  }

  (pair, target) = (job.pairs[index], targets[index])
  if pair.is_skipped { return :skipped }
  if not target.is_in_tune {
    if not search.can_fix(job, pair) { return :out_of_reach }
    return if can_join_its_tone(job, targets, index) { :held_by_scale } else { :unmatchable }
  }

  if target.low == pair.low and target.high == pair.high { return :already_even }
  if not job.limits.beats.has(pair.beat()) { return :fixed }

  // A pair that stands alone has no other reason to move, which saves a pass over all the pairs.
  if job.group_of(index).size == 1 { return :moved_for_scale }
  if is_needed_by_scale(job, targets, index) { :moved_for_scale } else { :moved_for_tone }
}
