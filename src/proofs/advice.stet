// Why the scale or the tone is to blame: if neither were, there would be a better plan than the
// best. Fixing one more pair is plainly better, so only sparing a good pair needs these lemmas.
part of advice

proof fn saves_its_bronze(job: Job, targets: [Target], index: Int, count: Int) {
  require 0 <= index < targets.size == job.pairs.size and 0 <= count <= targets.size

  spec pair = job.pairs[index]
  spec rival = rules.sparing(job, targets, index)
  claim rules.total_bronze(job, rival[..count])
    == rules.total_bronze(job, targets[..count])
      - (if index < count { beating.bronze_for(pair, targets[index]) } else { 0 })

  if count > 0 {
    saves_its_bronze(job, targets, index, count - 1)
    rules.one_more_pair(job, targets, count - 1)
    rules.one_more_pair(job, rival, count - 1)
  }
}

proof fn not_filed_in_vain(job: Job, targets: [Target], index: Int) {
  require 0 <= index < targets.size and rules.is_best(job, targets)
  require job.limits.beats.was_even(job.pairs[index])
  require not rules.is_untouched(job.pairs[index], targets[index])
  claim rules.is_moved_for_scale(job, targets, index)
    or rules.is_moved_for_tone(job, targets, index)

  spec rival = rules.sparing(job, targets, index)
  saves_its_bronze(job, targets, index, targets.size)
  prove beating.bronze_for(job.pairs[index], targets[index]) > 0

  // The rival is better and keeps the other rules, so it has to be the scale or its tone that it
  // breaks.
  prove rules.moves_safely(job, rival) and rules.fixes_or_leaves(job, rival)
}

proof fn alone_it_matches(job: Job, targets: [Target], index: Int) {
  require rules.stands_alone(job, index) and rules.matches_tones(job, targets)
  claim rules.matches_tones(job, rules.sparing(job, targets, index))
}

// So without a unison, "in tune" means even, for a pair that isn't skipped.
pub proof fn alone_it_is_in_tune_if_even(job: Job, targets: [Target], index: Int) {
  require rules.stands_alone(job, index) and rules.is_best(job, targets)
  claim targets[index].is_in_tune
    == (job.limits.beats.is_even(targets[index]) and not job.pairs[index].is_skipped)

  if job.limits.beats.is_even(targets[index]) and not targets[index].is_in_tune {
    alone_it_matches(job, targets, index)
  }
}
