// Why the scale is to blame: if it weren't, there would be a better plan than the best.
part of advice

proof fn one_more_even(job: Job, targets: [Target], rival: [Target], index: Int, count: Int) {
  require 0 <= index < targets.size and 0 <= count <= targets.size
  require rules.keeps_even_pairs(job, targets, rival)
  require job.limits.beats.is_even(rival[index]) and not job.limits.beats.is_even(targets[index])
  claim rules.uneven_count(job, rival[..count]) + (if index < count { 1 } else { 0 })
    <= rules.uneven_count(job, targets[..count])

  if count > 0 { one_more_even(job, targets, rival, index, count - 1) }
}

proof fn no_room_for_one_more(job: Job, targets: [Target], index: Int) {
  require 0 <= index < targets.size and rules.is_best(job, targets)
  require rules.is_fixable(job, job.pairs[index]) and not job.limits.beats.is_even(targets[index])
  claim rules.is_held_by_scale(job, targets, index)

  prove every rival: List<Target> {
    if rules.keeps_even_pairs(job, targets, rival) and job.limits.beats.is_even(rival[index]) {
      rules.uneven_count(job, rival) < rules.uneven_count(job, targets)
    }
  } by {
    one_more_even(job, targets, rival, index, targets.size)
  }
}

proof fn saves_its_bronze(job: Job, targets: [Target], index: Int, count: Int) {
  require 0 <= index < targets.size == job.pairs.size and 0 <= count <= targets.size

  spec pair = job.pairs[index]
  spec rival = targets.with_item_at(index, as_measured(pair))
  claim rules.total_bronze(job, rival[..count])
    == rules.total_bronze(job, targets[..count])
      - (if index < count { beating.bronze_for(pair, targets[index]) } else { 0 })

  if count > 0 {
    saves_its_bronze(job, targets, index, count - 1)
    rules.one_more_pair(job, targets, count - 1)
    rules.one_more_pair(job, rival, count - 1)
  }
}

proof fn not_filed_in_vain(job: Job, targets: [Target], index: Int) {
  require 0 <= index < targets.size and rules.is_best(job, targets)
  require job.limits.beats.is_even(as_measured(job.pairs[index]))
  require not rules.is_untouched(job.pairs[index], targets[index])
  claim rules.is_moved_for_scale(job, targets, index)

  spec rival = targets.with_item_at(index, as_measured(job.pairs[index]))
  saves_its_bronze(job, targets, index, targets.size)
  prove beating.bronze_for(job.pairs[index], targets[index]) > 0
  prove rules.uneven_count(job, rival) == rules.uneven_count(job, targets)
  prove rules.moves_safely(job, rival) and rules.fixes_or_leaves(job, rival)
  prove not rules.is_as_good(job, targets, rival)
}
