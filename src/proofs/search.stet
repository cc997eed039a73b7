// Why the search misses no plan.
part of search

spec fn fits(job: Job, bands: Bands, pair: Pair, target: Target) -> Bool {
  job.ruler.has(target.low)
    and job.ruler.has(target.high)
    and bands.low.least <= rules.interval(job, pair.low, target.low) <= bands.low.most
    and bands.high.least <= rules.interval(job, pair.high, target.high) <= bands.high.most
    and (job.limits.beats.is_even(target) or rules.is_untouched(pair, target))
}

spec fn all_fit(job: Job, bands: Bands, targets: [Target]) -> Bool {
  targets.size == job.pairs.size
    and every i, pair in job.pairs { fits(job, bands, pair, targets[i]) }
}

spec fn side_fits(job: Job, side: Side, band: Band, targets: [Target]) -> Bool {
  targets.size == job.pairs.size and every i, pair in job.pairs {
    pitch = if side is :low { targets[i].low } else { targets[i].high }
    job.ruler.has(pitch) and band.least <= rules.interval(job, side.key(pair), pitch) <= band.most
  }
}

// Each plan that keeps the scale within `whole` is within `part` too.
spec fn loses_no_plan(job: Job, side: Side, whole: Band, part: Band) -> Bool {
  every rival: List<Target> {
    if side_fits(job, side, whole, rival) and rules.keeps_scale(job, rival) {
      side_fits(job, side, part, rival)
    }
  }
}

spec fn is_inside(inner: Bands, outer: Bands) -> Bool {
  outer.low.least <= inner.low.least
    and inner.low.most <= outer.low.most
    and outer.high.least <= inner.high.least
    and inner.high.most <= outer.high.most
}

// Each split leaves less of this, so the search ends.
spec fn room(bands: Bands) -> Int {
  max(bands.low.most - bands.low.least, 0) + max(bands.high.most - bands.high.least, 0)
}

spec fn is_in_reach(job: Job, bands: Bands) -> Bool {
  widest = Band { least: -job.limits.max_move, most: job.limits.max_move }
  is_inside(bands, Bands { low: widest, high: widest })
}

spec fn is_scored(job: Job, plan: Plan) -> Bool {
  plan.score.left_out == rules.left_out_count(plan.targets)
    and plan.score.filing == rules.total_bronze(job, plan.targets)
}

spec fn is_as_good_for(job: Job, pair: Pair, target: Target, rival: Target) -> Bool {
  (is_even, rival_is_even) = (job.limits.beats.is_even(target), job.limits.beats.is_even(rival))
  (is_even and not rival_is_even)
    or (is_even == rival_is_even
      and beating.bronze_for(pair, target) <= beating.bronze_for(pair, rival))
}

// What `draft` returns: the best plan that fits the bands, if any does.
spec fn is_draft(job: Job, bands: Bands, drafted: Plan?) -> Bool {
  (if drafted is some(plan) { all_fit(job, bands, plan.targets) and is_scored(job, plan) })
    and every rival: List<Target> {
      if all_fit(job, bands, rival) {
        drafted is some(plan) and rules.is_as_good(job, plan.targets, rival)
      }
    }
}

proof fn free_only_if_untouched(job: Job, targets: [Target], count: Int) {
  require 0 <= count <= job.pairs.size == targets.size
  claim rules.total_bronze(job, targets[..count]) >= 0
  claim (rules.total_bronze(job, targets[..count]) == 0)
    == every i in 0..count { rules.is_untouched(job.pairs[i], targets[i]) }

  if count > 0 {
    free_only_if_untouched(job, targets, count - 1)
    rules.one_more_pair(job, targets, count - 1)
  }
}
