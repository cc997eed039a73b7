// Keeps a tone's draft from counting on pairs that the leeway will never let match.
//
// The interval between two keys of one tone is part of the scale, so they can only be brought
// together by the leeway. If they miss by a hair, the search wouldn't find that out until its bands
// were within a hair of the leeway, and it would have to do so for every place that they can be. So
// a tone is tuned one cluster at a time, of pairs that were measured near enough to each other.
import ./beating { Target, left_out_target }
import ./job { Job }
import ./matching { Member, Tone }
import ./ruler { Reading, Span }
import ./rules

part proofs/clusters

// A key, and the pitches that it may take.
data Key { measured: Reading, pitches: Span }

// Whether `flat` can come within a unison of `sharp`, and not narrow their interval too far.
fn can_meet(job: Job, flat: Key, sharp: Key) -> Bool {
  claim if meet(job, flat, sharp) { result }

  unison = job.limits.widest_gap()
  if sharp.pitches.end <= sharp.pitches.start { return false }
  for pitch in max(flat.pitches.start, sharp.pitches.start - unison)..flat.pitches.end {
    invariant every new_flat: Int {
      every new_sharp: Int {
        if meet_at(job, flat, sharp, new_flat, new_sharp) { new_flat >= pitch }
      }
    }

    furthest = min(pitch + unison, sharp.pitches.end - 1)
    narrowing = job.ruler.shift(flat.measured, pitch) - job.ruler.shift(sharp.measured, furthest)
    if narrowing <= job.limits.widest_change() { return true }
  }

  false
}

// The readings from this key's up to the sharpest that it can meet.
fn cluster_from(job: Job, flattest: Key, keys: [Key]) -> Span {
  claim is_cluster_for(job, result, flattest, keys)

  var top = flattest.measured
  for key in keys {
    if key.measured > top and can_meet(job, flattest, key) { top = key.measured }
  }

  Span { start: flattest.measured, end: top + 1 }
}

fn is_inside(inner: Span, outer: Span) -> Bool {
  outer.start <= inner.start and inner.end <= outer.end
}

// Keys that can all meet have their readings in one of these spans.
fn clusters(job: Job, keys: [Key]) -> List<Span> {
  claim are_clusters(job, result, keys)

  var spans = List<Span>()
  for i, key in keys {
    invariant every done in keys[..i] {
      any span in spans { is_cluster_for(job, span, done, keys) }
    }

    cluster = cluster_from(job, key, keys)
    if spans.any(span => is_inside(cluster, span)) { continue }
    spans.retain(span => not is_inside(span, cluster))
    spans.push(cluster)
  }

  spans
}

// Returns the clusters of the tone's low keys, and of its high keys.
fn clusters_of(job: Job, tone: Tone) -> (List<Span>, List<Span>) {
  require tone.unison == job.limits.widest_gap()
  claim every rival: List<Target> {
    if is_rival(job, tone, rival) {
      any lows in result.0 {
        any highs in result.1 { is_in_cluster(tone, lows, highs, rival) }
      }
    }
  }

  low_keys = tone.members.map(member => Key { measured: member.pair.low, pitches: member.lows })
  high_keys = tone.members.map(member => Key { measured: member.pair.high, pitches: member.highs })
  (low_clusters, high_clusters) = (clusters(job, low_keys), clusters(job, high_keys))
  prove every rival: List<Target> {
    if is_rival(job, tone, rival) {
      any lows in low_clusters {
        any highs in high_clusters { is_in_cluster(tone, lows, highs, rival) }
      }
    }
  } by {
    in_one_cluster(job, low_keys, low_clusters, rival, rival.map(target => target.low))
    in_one_cluster(job, high_keys, high_clusters, rival, rival.map(target => target.high))
  }

  (low_clusters, high_clusters)
}

fn was_measured_in(member: Member, lows: Span, highs: Span) -> Bool {
  lows.has(member.pair.low) and highs.has(member.pair.high)
}

// Gives the members that were measured outside these spans no pitches, so that they're left out.
fn limited_to(tone: Tone, lows: Span, highs: Span) -> Tone {
  claim result.pairs() == tone.pairs()
  claim every rival: List<Target> {
    result.allows(rival) == is_in_cluster(tone, lows, highs, rival)
  }

  members = tone.members.map(member => {
    if was_measured_in(member, lows, highs) { member } else { Member.without_pitches(member.pair) }
  })

  Tone { members, beats: tone.beats, unison: tone.unison }
}

// Replaces `best` if the members that were measured in these spans can do better.
fn try_cluster(tone: Tone, lows: Span, highs: Span, edit best: List<Target>) {
  proved require tone.allows(best)
  claim tone.allows(best) and matching.is_as_good(tone.pairs(), best, old best)
  claim beats_cluster(tone, lows, highs, best)

  outside = tone.members.count(member => not was_measured_in(member, lows, highs))
  prove every rival: List<Target> {
    if is_in_cluster(tone, lows, highs, rival) { outside <= rules.left_out_count(rival) }
  }

  if outside > best.count(target => not target.is_in_tune) { return }
  targets = limited_to(tone, lows, highs).best_ignoring_scale()
  if tone.prefers(targets, best) { best = targets }
}

// Returns targets that are as good as any that keep the scale, though they may not keep it.
pub fn draft_targets(job: Job, tone: Tone) -> List<Target> {
  require tone.unison == job.limits.widest_gap()
  claim tone.allows(result)
  claim every rival: List<Target> {
    if tone.allows(rival) and keeps_scale(job, tone, rival) {
      matching.is_as_good(tone.pairs(), result, rival)
    }
  }

  (low_clusters, high_clusters) = clusters_of(job, tone)
  var best = tone.members.map(member => left_out_target(member.pair))
  spec untouched = best
  prove every rival: List<Target> {
    if tone.allows(rival) {
      rival == untouched or any target in rival { target.is_in_tune }
    }
  }

  for i, lows in low_clusters {
    invariant tone.allows(best) and matching.is_as_good(tone.pairs(), best, untouched)
    invariant every done in low_clusters[..i] {
      every highs in high_clusters { beats_cluster(tone, done, highs, best) }
    }

    spec before = best
    for j, highs in high_clusters {
      invariant tone.allows(best) and matching.is_as_good(tone.pairs(), best, before)
      invariant every done in high_clusters[..j] { beats_cluster(tone, lows, done, best) }

      try_cluster(tone, lows, highs, edit best)
    }
  }

  best
}
