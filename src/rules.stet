// The rules of NOTES.md, as claims state them. Each takes a job and a target for each of its pairs.
import ./beating { Target, bronze_for }
import ./job { Job }
import ./pairs { Pair }

// The interval between two pitches.
pub spec fn interval(job: Job, from: Int, to: Int) -> Int {
  job.ruler.position(to) - job.ruler.position(from)
}

pub spec fn is_untouched(pair: Pair, target: Target) -> Bool {
  target.low == pair.low and target.high == pair.high
}

pub spec fn files_nothing(job: Job, targets: [Target]) -> Bool {
  targets.size == job.pairs.size and every i, pair in job.pairs { is_untouched(pair, targets[i]) }
}

pub spec fn is_safe_move(job: Job, measured: Int, target: Int) -> Bool {
  job.ruler.has(target) and interval(job, measured, target).abs() <= job.limits.max_move
}

// Rule 1.
pub spec fn moves_safely(job: Job, targets: [Target]) -> Bool {
  targets.size == job.pairs.size and every i, pair in job.pairs {
    is_safe_move(job, pair.low, targets[i].low) and is_safe_move(job, pair.high, targets[i].high)
  }
}

// A change of two microcents is too small to tell from none, so even a leeway of 0 allows it.
pub spec fn keeps_interval(job: Job, a: Pair, b: Pair, new_a: Target, new_b: Target) -> Bool {
  low_change = interval(job, new_a.low, new_b.low) - interval(job, a.low, b.low)
  high_change = interval(job, new_a.high, new_b.high) - interval(job, a.high, b.high)
  leeway = max(job.limits.leeway, 2)
  low_change.abs() <= leeway and high_change.abs() <= leeway
}

// Rule 2.
pub spec fn keeps_scale(job: Job, targets: [Target]) -> Bool {
  targets.size == job.pairs.size and every i, a in job.pairs {
    every j, b in job.pairs { keeps_interval(job, a, b, targets[i], targets[j]) }
  }
}

// Rules 3, 4 and 9.
pub spec fn fixes_or_leaves(job: Job, targets: [Target]) -> Bool {
  targets.size == job.pairs.size and every i, pair in job.pairs {
    if targets[i].is_in_tune {
      not pair.is_skipped and job.limits.beats.is_even(targets[i])
    } else {
      is_untouched(pair, targets[i])
    }
  }
}

pub spec fn are_matched(job: Job, a: Target, b: Target) -> Bool {
  unison = job.limits.unison else 0
  if a.is_in_tune and b.is_in_tune {
    (a.low - b.low).abs() <= unison and (a.high - b.high).abs() <= unison
  }
}

// The rest of rule 3. Without a unison, no two pairs have the same tone.
pub spec fn matches_tones(job: Job, targets: [Target]) -> Bool {
  targets.size == job.tone_numbers.size and every i, a in targets {
    every j, b in targets {
      if job.tone_numbers[i] == job.tone_numbers[j] { are_matched(job, a, b) }
    }
  }
}

pub spec fn stands_alone(job: Job, index: Int) -> Bool {
  0 <= index < job.tone_numbers.size and every i, tone_number in job.tone_numbers {
    i == index or tone_number != job.tone_numbers[index]
  }
}

// All but the leeway is kept.
pub spec fn is_possible(job: Job, targets: [Target]) -> Bool {
  moves_safely(job, targets) and fixes_or_leaves(job, targets) and matches_tones(job, targets)
}

pub spec fn is_allowed(job: Job, targets: [Target]) -> Bool {
  is_possible(job, targets) and keeps_scale(job, targets)
}

pub spec fn left_out_count(targets: [Target]) -> Int {
  targets.count(target => not target.is_in_tune)
}

// Every pair that isn't skipped ends up in tune.
pub spec fn tunes_the_bench(job: Job, targets: [Target]) -> Bool {
  targets.size == job.pairs.size
    and every i, pair in job.pairs { pair.is_skipped or targets[i].is_in_tune }
}

pub spec fn total_bronze(job: Job, targets: [Target]) -> Int {
  count = min(job.pairs.size, targets.size)
  range_list(0, count).sum(i => bronze_for(job.pairs[i], targets[i]))
}

pub proof fn one_more_pair(job: Job, targets: [Target], count: Int) {
  require 0 <= count < targets.size == job.pairs.size
  claim total_bronze(job, targets[..count + 1])
    == total_bronze(job, targets[..count]) + bronze_for(job.pairs[count], targets[count])
}

// Rule 5.
pub spec fn is_as_good(job: Job, targets: [Target], rival: [Target]) -> Bool {
  left_out_count(targets) < left_out_count(rival)
    or (left_out_count(targets) == left_out_count(rival)
      and total_bronze(job, targets) <= total_bronze(job, rival))
}

// The first pair that just one of the plans has in tune is this one, and `targets` has it.
pub spec fn is_earlier_at(targets: [Target], rival: [Target], first: Int) -> Bool {
  0 <= first < targets.size == rival.size
    and targets[first].is_in_tune
    and not rival[first].is_in_tune
    and every i in 0..first { targets[i].is_in_tune == rival[i].is_in_tune }
}

pub spec fn is_earlier(targets: [Target], rival: [Target]) -> Bool {
  any first in 0..targets.size { is_earlier_at(targets, rival, first) }
}

pub spec fn has_same_pitches(targets: [Target], rival: [Target]) -> Bool {
  rival.size == targets.size
    and every i, target in targets { rival[i].low == target.low and rival[i].high == target.high }
}

// Where the plan's pitches leave a choice of which pairs are in tune, it has the earliest.
pub spec fn prefers_earliest(job: Job, targets: [Target]) -> Bool {
  every rival: List<Target> {
    if is_allowed(job, rival)
        and has_same_pitches(targets, rival)
        and left_out_count(rival) == left_out_count(targets) {
      not is_earlier(rival, targets)
    }
  }
}

// Rules 1 to 5 together.
pub spec fn is_best(job: Job, targets: [Target]) -> Bool {
  is_allowed(job, targets) and every rival: List<Target> {
    if is_allowed(job, rival) { is_as_good(job, targets, rival) }
  }
}

// Safe moves could make the pair even, if the rest of the scale didn't matter.
pub spec fn is_fixable(job: Job, pair: Pair) -> Bool {
  any fix: Target {
    is_safe_move(job, pair.low, fix.low)
      and is_safe_move(job, pair.high, fix.high)
      and job.limits.beats.is_even(fix)
  }
}

// If the leeway didn't matter, the pair could be in tune along with its tone's in-tune pairs.
pub spec fn is_matchable(job: Job, targets: [Target], index: Int) -> Bool {
  0 <= index < job.pairs.size == targets.size and any rival: List<Target> {
    is_possible(job, rival) and rival[index].is_in_tune and every i, target in targets {
      if job.tone_numbers[i] == job.tone_numbers[index] and target.is_in_tune {
        rival[i].is_in_tune
      }
    }
  }
}

// "Fixing it as well would bend the scale too far": safe moves could put the pair in tune, but
// every plan that does so, and gives up none of the in-tune pairs, breaks the leeway.
pub spec fn is_held_by_scale(job: Job, targets: [Target], index: Int) -> Bool {
  0 <= index < job.pairs.size == targets.size
    and is_fixable(job, job.pairs[index])
    and is_matchable(job, targets, index)
    and every rival: List<Target> {
      if is_possible(job, rival) and rival[index].is_in_tune and keeps_in_tune(targets, rival) {
        not keeps_scale(job, rival)
      }
    }
}

pub spec fn keeps_in_tune(targets: [Target], rival: [Target]) -> Bool {
  rival.size == targets.size and every i, target in targets {
    if target.is_in_tune { rival[i].is_in_tune }
  }
}

// The plan, but with one pair counted as in tune just as it was measured.
pub spec fn sparing(job: Job, targets: [Target], index: Int) -> [Target] {
  if not 0 <= index < job.pairs.size == targets.size { return targets }
  targets.with_item_at(index, Target { low: job.pairs[index].low, high: job.pairs[index].high })
}

// "Keeps the scale": the pair was even as it was measured, but to follow the rest of the plan and
// leave this pair alone would break the leeway.
pub spec fn is_moved_for_scale(job: Job, targets: [Target], index: Int) -> Bool {
  0 <= index < job.pairs.size == targets.size
    and job.limits.beats.was_even(job.pairs[index])
    and not keeps_scale(job, sparing(job, targets, index))
}

// "Matches its tone": the pair was even, and the scale would let it be, but it would be too far
// from an in-tune pair of its tone.
pub spec fn is_moved_for_tone(job: Job, targets: [Target], index: Int) -> Bool {
  0 <= index < job.pairs.size == targets.size
    and job.limits.beats.was_even(job.pairs[index])
    and keeps_scale(job, sparing(job, targets, index))
    and not matches_tones(job, sparing(job, targets, index))
}
