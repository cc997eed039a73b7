// Why the clusters miss no targets that keep the scale.
part of clusters

pub spec fn keeps_scale(job: Job, tone: Tone, targets: [Target]) -> Bool {
  targets.size == tone.members.size and every i, a in tone.members {
    every j, b in tone.members {
      rules.keeps_interval(job, a.pair, b.pair, targets[i], targets[j])
    }
  }
}

spec fn meet_at(job: Job, flat: Key, sharp: Key, new_flat: Int, new_sharp: Int) -> Bool {
  narrowing =
    rules.interval(job, flat.measured, new_flat) - rules.interval(job, sharp.measured, new_sharp)
  flat.pitches.has(new_flat)
    and sharp.pitches.has(new_sharp)
    and new_sharp - new_flat <= job.limits.widest_gap()
    and narrowing <= job.limits.widest_change()
}

spec fn meet(job: Job, flat: Key, sharp: Key) -> Bool {
  opaque
  any new_flat: Int {
    any new_sharp: Int { meet_at(job, flat, sharp, new_flat, new_sharp) }
  }
}

spec fn is_cluster_for(job: Job, span: Span, flattest: Key, keys: [Key]) -> Bool {
  span.start <= flattest.measured and every key in keys {
    if meet(job, flattest, key) { key.measured < span.end }
  }
}

spec fn has_in_tune_keys(span: Span, keys: [Key], rival: [Target]) -> Bool {
  keys.size == rival.size and every i, key in keys {
    if rival[i].is_in_tune { span.has(key.measured) }
  }
}

spec fn are_clusters(job: Job, spans: [Span], keys: [Key]) -> Bool {
  every key in keys {
    any span in spans { is_cluster_for(job, span, key, keys) }
  }
}

// The cluster of the flattest in-tune key has all the others.
proof fn in_one_cluster(job: Job, keys: [Key], spans: [Span], rival: [Target], pitches: [Int]) {
  require keys.size == rival.size == pitches.size and any target in rival { target.is_in_tune }
  require are_clusters(job, spans, keys)
  require every i, a in keys {
    every j, b in keys {
      if rival[i].is_in_tune and rival[j].is_in_tune { meet_at(job, a, b, pitches[i], pitches[j]) }
    }
  }

  claim any span in spans { has_in_tune_keys(span, keys, rival) }

  if matching.greatest(rival, keys.map(key => -key.measured), keys.size) is some(flattest) {
    prove every j, key in keys {
      if rival[j].is_in_tune { meet(job, keys[flattest], key) }
    } by {
      prove meet_at(job, keys[flattest], key, pitches[flattest], pitches[j])
    }
  }
}

spec fn is_rival(job: Job, tone: Tone, rival: [Target]) -> Bool {
  tone.allows(rival) and keeps_scale(job, tone, rival) and any target in rival { target.is_in_tune }
}

// The rival is allowed, and its in-tune pairs were all measured in these spans.
spec fn is_in_cluster(tone: Tone, lows: Span, highs: Span, rival: [Target]) -> Bool {
  tone.allows(rival) and every i, member in tone.members {
    if rival[i].is_in_tune { was_measured_in(member, lows, highs) }
  }
}

spec fn beats_cluster(tone: Tone, lows: Span, highs: Span, targets: [Target]) -> Bool {
  every rival: List<Target> {
    if is_in_cluster(tone, lows, highs, rival) { matching.is_as_good(tone.pairs(), targets, rival) }
  }
}
