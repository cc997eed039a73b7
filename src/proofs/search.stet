// Why the search misses no plan.
part of search

spec fn fits(job: Job, bands: Bands, pair: Pair, target: Target) -> Bool {
  job.ruler.has(target.low)
    and job.ruler.has(target.high)
    and bands.low.least <= rules.interval(job, pair.low, target.low) <= bands.low.most
    and bands.high.least <= rules.interval(job, pair.high, target.high) <= bands.high.most
    and if target.is_in_tune {
      not pair.is_skipped and job.limits.beats.is_even(target)
    } else {
      rules.is_untouched(pair, target)
    }
}

spec fn all_fit(job: Job, bands: Bands, targets: [Target]) -> Bool {
  targets.size == job.pairs.size
    and every i, pair in job.pairs { fits(job, bands, pair, targets[i]) }
}

spec fn side_fits(job: Job, side: Side, band: Band, targets: [Target]) -> Bool {
  targets.size == job.pairs.size and every i, pair in job.pairs {
    pitch = if side is :low { targets[i].low } else { targets[i].high }
    job.ruler.has(pitch) and band.least <= rules.interval(job, side.key(pair), pitch) <= band.most
  }
}

// Each plan that keeps the scale within `whole` is within `part` too.
spec fn loses_no_plan(job: Job, side: Side, whole: Band, part: Band) -> Bool {
  every rival: List<Target> {
    if side_fits(job, side, whole, rival) and rules.keeps_scale(job, rival) {
      side_fits(job, side, part, rival)
    }
  }
}

spec fn is_inside(inner: Bands, outer: Bands) -> Bool {
  outer.low.least <= inner.low.least
    and inner.low.most <= outer.low.most
    and outer.high.least <= inner.high.least
    and inner.high.most <= outer.high.most
}

// Each split leaves less of this, so the search ends.
spec fn room(bands: Bands) -> Int {
  max(bands.low.most - bands.low.least, 0) + max(bands.high.most - bands.high.least, 0)
}

spec fn is_in_reach(job: Job, bands: Bands) -> Bool {
  widest = Band { least: -job.limits.max_move, most: job.limits.max_move }
  is_inside(bands, Bands { low: widest, high: widest })
}

spec fn is_scored(job: Job, plan: Plan) -> Bool {
  plan.score.left_out_count == rules.left_out_count(plan.targets)
    and plan.score.filing == rules.total_bronze(job, plan.targets)
}

spec fn is_as_good_for(pair: Pair, target: Target, rival: Target) -> Bool {
  (target.is_in_tune and not rival.is_in_tune)
    or (target.is_in_tune == rival.is_in_tune
      and beating.bronze_for(pair, target) <= beating.bronze_for(pair, rival))
}

spec fn is_best_for_each_pair(job: Job, bands: Bands, targets: [Target]) -> Bool {
  all_fit(job, bands, targets) and every rival: List<Target> {
    if all_fit(job, bands, rival) {
      every i, pair in job.pairs { is_as_good_for(pair, targets[i], rival[i]) }
    }
  }
}

// A plan within the bands that keeps the rules.
spec fn is_rival(job: Job, bands: Bands, rival: [Target]) -> Bool {
  all_fit(job, bands, rival) and rules.matches_tones(job, rival) and rules.keeps_scale(job, rival)
}

spec fn is_member(job: Job, bands: Bands, pair: Pair, member: Member) -> Bool {
  member.pair == pair and every target: Target {
    beating.is_candidate(target, member.lows, member.highs, job.limits.beats)
      == (target.is_in_tune and fits(job, bands, pair, target))
  }
}

// Some of one tone's pairs, each listed once.
pub spec fn is_of_one_tone(job: Job, group: [Int]) -> Bool {
  (every i in group { 0 <= i < job.pairs.size }) and every k, i in group {
    every l, j in group {
      job.tone_numbers[i] == job.tone_numbers[j] and (i != j or k == l)
    }
  }
}

spec fn group_fits(job: Job, bands: Bands, group: [Int], tuned: [Target]) -> Bool {
  tuned.size == group.size
    and matching.all_match(tuned, job.limits.widest_gap())
    and every k, i in group {
      0 <= i < job.pairs.size and fits(job, bands, job.pairs[i], tuned[k])
    }
}

proof fn its_part_fits(job: Job, bands: Bands, group: [Int], rival: [Target]) {
  require is_of_one_tone(job, group)
    and all_fit(job, bands, rival)
    and rules.matches_tones(job, rival)
  claim group_fits(job, bands, group, targets_at(rival, group))
}

spec fn beats_rivals_at(job: Job, bands: Bands, group: [Int], tuned: [Target]) -> Bool {
  opaque
  every rival: List<Target> {
    if is_rival(job, bands, rival) {
      matching.is_as_good(pairs_at(job, group), tuned, targets_at(rival, group))
    }
  }
}

spec fn is_tone_draft(job: Job, bands: Bands, group: [Int], tuned: [Target]) -> Bool {
  opaque
  group_fits(job, bands, group, tuned) and beats_rivals_at(job, bands, group, tuned)
}

proof fn alone_is_its_own_tone(job: Job, bands: Bands, group: [Int], targets: [Target]) {
  require is_best_for_each_pair(job, bands, targets)
    and is_of_one_tone(job, group)
    and group.size < 2
  claim is_tone_draft(job, bands, group, targets_at(targets, group))
}

// Each of the plan's tones is as good as it can be within the bands, though it may not fit them.
spec fn beats_rivals(job: Job, bands: Bands, drafted: Plan?) -> Bool {
  if drafted is some(plan) {
    (every target in plan.targets { job.ruler.has(target.low) and job.ruler.has(target.high) })
      and rules.fixes_or_leaves(job, plan.targets)
      and rules.matches_tones(job, plan.targets)
      and every group in job.groups {
        beats_rivals_at(job, bands, group, targets_at(plan.targets, group))
      }
  }
}

// What `draft` returns: a plan that fits the bands and is as good as any rival, if there's a rival.
spec fn is_draft(job: Job, bands: Bands, drafted: Plan?) -> Bool {
  (if drafted is some(plan) { all_fit(job, bands, plan.targets) and is_scored(job, plan) })
    and beats_rivals(job, bands, drafted)
    and every rival: List<Target> {
      if is_rival(job, bands, rival) {
        drafted is some(plan) and outranks(job, plan.targets, rival)
      }
    }
}

proof fn tones_make_a_draft(job: Job, bands: Bands, plan: Plan) {
  spec targets = plan.targets

  require targets.size == job.pairs.size and is_scored(job, plan)
  require every group in job.groups { is_tone_draft(job, bands, group, targets_at(targets, group)) }

  claim is_draft(job, bands, plan)

  prove every i, pair in job.pairs { fits(job, bands, pair, targets[i]) } by {
    spec group = job.groups[job.tone_numbers[i]]
    prove group_fits(job, bands, group, targets_at(targets, group)) and group.has(i)
  }

  prove every i, a in targets {
    every j, b in targets {
      if job.tone_numbers[i] == job.tone_numbers[j] { rules.are_matched(job, a, b) }
    }
  } by {
    spec group = job.groups[job.tone_numbers[i]]
    prove if job.tone_numbers[i] == job.tone_numbers[j] { group.has(i) and group.has(j) }
  }

  prove every rival: List<Target> {
    if is_rival(job, bands, rival) { outranks(job, targets, rival) }
  } by {
    as_good_in_all(job, targets, rival)
  }
}

proof fn beats_fewer_rivals(job: Job, outer: Bands, inner: Bands, drafted: Plan?) {
  require beats_rivals(job, outer, drafted) and is_inside(inner, outer)
  claim beats_rivals(job, inner, drafted)

  prove every rival: List<Target> {
    if is_rival(job, inner, rival) { is_rival(job, outer, rival) }
  }
}

// A plan with the same pitches is in the same bands, and takes the same bronze.
proof fn draft_prefers_earliest(job: Job, bands: Bands, plan: Plan) {
  require is_draft(job, bands, plan)
  claim rules.prefers_earliest(job, plan.targets)

  prove every rival: List<Target> {
    if rules.is_allowed(job, rival) and rules.has_same_pitches(plan.targets, rival) {
      is_rival(job, bands, rival)
        and rules.total_bronze(job, plan.targets) == rules.total_bronze(job, rival)
    }
  }
}

proof fn free_only_if_untouched(job: Job, targets: [Target], count: Int) {
  require 0 <= count <= job.pairs.size == targets.size
  claim rules.total_bronze(job, targets[..count]) >= 0
  claim (rules.total_bronze(job, targets[..count]) == 0)
    == every i in 0..count { rules.is_untouched(job.pairs[i], targets[i]) }

  if count > 0 {
    free_only_if_untouched(job, targets, count - 1)
    rules.one_more_pair(job, targets, count - 1)
  }
}

pub spec fn puts_in_tune(job: Job, group: [Int], targets: [Target]) -> Bool {
  rules.is_possible(job, targets)
    and every i in group { 0 <= i < targets.size and targets[i].is_in_tune }
}

spec fn tuning_only(job: Job, group: [Int], tuned: [Target]) -> [Target] {
  range_list(0, job.pairs.size).map(i => {
    if group.find(i) is some(k) and k < tuned.size {
      tuned[k]
    } else {
      left_out_target(job.pairs[i])
    }
  })
}

// If the leeway doesn't matter, one tone can be tuned and all the other pairs left out.
proof fn the_rest_can_wait(job: Job, bands: Bands, group: [Int], tuned: [Target]) {
  require is_in_reach(job, bands) and group_fits(job, bands, group, tuned)
  require every target in tuned { target.is_in_tune }
  claim puts_in_tune(job, group, tuning_only(job, group, tuned))
}
