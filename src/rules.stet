// The rules of NOTES.md, as claims state them. Each takes a job and a target for each of its pairs.
import ./beating { Target, bronze_for }
import ./job { Job }
import ./readings { Pair }

// The interval between two pitches.
pub spec fn interval(job: Job, from: Int, to: Int) -> Int {
  job.ruler.position(to) - job.ruler.position(from)
}

pub spec fn is_untouched(pair: Pair, target: Target) -> Bool {
  target.low == pair.low and target.high == pair.high
}

pub spec fn is_safe_move(job: Job, measured: Int, target: Int) -> Bool {
  job.ruler.has(target) and interval(job, measured, target).abs() <= job.limits.max_move
}

// Rule 1.
pub spec fn moves_safely(job: Job, targets: [Target]) -> Bool {
  targets.size == job.pairs.size and every i, pair in job.pairs {
    is_safe_move(job, pair.low, targets[i].low) and is_safe_move(job, pair.high, targets[i].high)
  }
}

pub spec fn keeps_interval(job: Job, a: Pair, b: Pair, new_a: Target, new_b: Target) -> Bool {
  low_change = interval(job, new_a.low, new_b.low) - interval(job, a.low, b.low)
  high_change = interval(job, new_a.high, new_b.high) - interval(job, a.high, b.high)
  low_change.abs() <= job.limits.leeway and high_change.abs() <= job.limits.leeway
}

// Rule 2.
pub spec fn keeps_scale(job: Job, targets: [Target]) -> Bool {
  targets.size == job.pairs.size and every i, a in job.pairs {
    every j, b in job.pairs { keeps_interval(job, a, b, targets[i], targets[j]) }
  }
}

// Rules 3 and 4.
pub spec fn fixes_or_leaves(job: Job, targets: [Target]) -> Bool {
  targets.size == job.pairs.size and every i, pair in job.pairs {
    job.limits.beats.is_even(targets[i]) or is_untouched(pair, targets[i])
  }
}

pub spec fn is_allowed(job: Job, targets: [Target]) -> Bool {
  moves_safely(job, targets) and keeps_scale(job, targets) and fixes_or_leaves(job, targets)
}

pub spec fn uneven_count(job: Job, targets: [Target]) -> Int {
  targets.count(target => not job.limits.beats.is_even(target))
}

pub spec fn total_bronze(job: Job, targets: [Target]) -> Int {
  count = min(job.pairs.size, targets.size)
  range_list(0, count).sum(i => bronze_for(job.pairs[i], targets[i]))
}

// Rule 5.
pub spec fn is_as_good(job: Job, targets: [Target], rival: [Target]) -> Bool {
  uneven_count(job, targets) < uneven_count(job, rival)
    or (uneven_count(job, targets) == uneven_count(job, rival)
      and total_bronze(job, targets) <= total_bronze(job, rival))
}
