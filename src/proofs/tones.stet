// Why a plan that's as good for each tone is as good in all.
part of search

// The fallbacks only give these a value for every input. A group's indexes are all in range.
spec fn pairs_at(job: Job, group: [Int]) -> [Pair] {
  group.map(i => job.pairs.get(i) else Pair { low: 2000, high: 2000 })
}

spec fn targets_at(targets: [Target], group: [Int]) -> [Target] {
  group.map(i => targets.get(i) else Target { low: 0, high: 0 })
}

spec fn is_as_good_at(job: Job, group: [Int], targets: [Target], rival: [Target]) -> Bool {
  matching.is_as_good(pairs_at(job, group), targets_at(targets, group), targets_at(rival, group))
}

// These add up those of the first `count` pairs whose tones' numbers are below `tone_number`.
spec fn left_out_below(job: Job, targets: [Target], tone_number: Int, count: Int) -> Int {
  if not 0 < count <= job.tone_numbers.size == targets.size { return 0 }
  left_out_below(job, targets, tone_number, count - 1)
    + (if job.tone_numbers[count - 1] < tone_number and not targets[count - 1].is_in_tune {
      1
    } else {
      0
    })
}

spec fn bronze_below(job: Job, targets: [Target], tone_number: Int, count: Int) -> Int {
  if not 0 < count <= job.tone_numbers.size == targets.size { return 0 }
  bronze_below(job, targets, tone_number, count - 1)
    + (if job.tone_numbers[count - 1] < tone_number {
      beating.bronze_for(job.pairs[count - 1], targets[count - 1])
    } else {
      0
    })
}

proof fn none_to_all(job: Job, targets: [Target], count: Int) {
  require 0 <= count <= job.pairs.size == targets.size
  claim left_out_below(job, targets, 0, count) == 0 and bronze_below(job, targets, 0, count) == 0
  claim left_out_below(job, targets, job.groups.size, count)
    == rules.left_out_count(targets[..count])
  claim bronze_below(job, targets, job.groups.size, count)
    == rules.total_bronze(job, targets[..count])

  if count > 0 {
    none_to_all(job, targets, count - 1)
    rules.one_more_pair(job, targets, count - 1)
  }
}

proof fn same_start(job: Job, targets: [Target], group: [Int], index: Int, count: Int) {
  require 0 <= count <= group.size

  spec longer = group + [index]
  claim matching.bronze_up_to(pairs_at(job, longer), targets_at(targets, longer), count)
    == matching.bronze_up_to(pairs_at(job, group), targets_at(targets, group), count)

  if count > 0 { same_start(job, targets, group, index, count - 1) }
}

proof fn one_more_tone(job: Job, targets: [Target], tone_number: Int, count: Int) {
  require 0 <= count <= job.pairs.size == targets.size

  spec group = pairs_of(job.tone_numbers, tone_number, count)
  claim left_out_below(job, targets, tone_number + 1, count)
    == left_out_below(job, targets, tone_number, count)
      + rules.left_out_count(targets_at(targets, group))
  claim bronze_below(job, targets, tone_number + 1, count)
    == bronze_below(job, targets, tone_number, count)
      + matching.bronze(pairs_at(job, group), targets_at(targets, group))

  if count > 0 {
    spec earlier = pairs_of(job.tone_numbers, tone_number, count - 1)
    one_more_tone(job, targets, tone_number, count - 1)
    same_start(job, targets, earlier, count - 1, earlier.size)
  }
}

spec fn is_as_early_at(group: [Int], targets: [Target], rival: [Target]) -> Bool {
  matching.lateness(targets_at(targets, group), group.size)
    <= matching.lateness(targets_at(rival, group), group.size)
}

proof fn tone_by_tone(job: Job, targets: [Target], rival: [Target], tone_number: Int) {
  require 0 <= tone_number <= job.groups.size and job.pairs.size == targets.size == rival.size
  require every group in job.groups { is_as_good_at(job, group, targets, rival) }

  spec count = job.pairs.size
  spec pairs_gained = left_out_below(job, rival, tone_number, count)
    - left_out_below(job, targets, tone_number, count)
  spec bronze_saved =
    bronze_below(job, rival, tone_number, count) - bronze_below(job, targets, tone_number, count)
  claim pairs_gained > 0 or (pairs_gained == 0 and bronze_saved >= 0)
  claim if pairs_gained == 0 and bronze_saved == 0 {
    every done in 0..tone_number { is_as_early_at(job.groups[done], targets, rival) }
  }

  if tone_number > 0 {
    tone_by_tone(job, targets, rival, tone_number - 1)
    one_more_tone(job, targets, tone_number - 1, count)
    one_more_tone(job, rival, tone_number - 1, count)
    prove is_as_good_at(job, job.groups[tone_number - 1], targets, rival)
  }
}

proof fn earlier_in_its_tone(job: Job, targets: [Target], rival: [Target], first: Int) {
  require job.pairs.size == targets.size and rules.is_earlier_at(rival, targets, first)

  spec group = job.groups[job.tone_numbers[first]]
  claim not is_as_early_at(group, targets, rival)

  if group.find(first) is some(place) {
    matching.first_difference_decides(
      targets_at(rival, group),
      targets_at(targets, group),
      place,
      group.size,
    )
  }
}

// It's as good, and if it's no better, then it puts pairs in tune that are as early.
spec fn outranks(job: Job, targets: [Target], rival: [Target]) -> Bool {
  rules.is_as_good(job, targets, rival)
    and if rules.is_as_good(job, rival, targets) { not rules.is_earlier(rival, targets) }
}

proof fn as_good_in_all(job: Job, targets: [Target], rival: [Target]) {
  require job.pairs.size == targets.size == rival.size
  require every group in job.groups { is_as_good_at(job, group, targets, rival) }
  claim outranks(job, targets, rival)

  tone_by_tone(job, targets, rival, job.groups.size)
  none_to_all(job, targets, targets.size)
  none_to_all(job, rival, rival.size)
  prove every first in 0..rival.size {
    if rules.is_earlier_at(rival, targets, first) { not rules.is_as_good(job, rival, targets) }
  } by {
    earlier_in_its_tone(job, targets, rival, first)
  }
}
