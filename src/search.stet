// Finds the plan that puts the most pairs in tune, and among those the one with the least filing.
//
// An interval changes by the difference of its two keys' shifts. So the scale is kept just when all
// the low keys' shifts fit in one band as wide as the leeway, and all the high keys' in another.
// Once the bands are chosen, each tone can be tuned by itself.
//
// The bands are found by branch and bound. They start as wide as a key may move, and a draft tunes
// each tone within them. No plan in those bands is better than the draft. If it bends the scale,
// the band at fault is split in two, and each half is searched unless its draft is no better than
// the best plan so far.
import ./beating { Target, cheapest, filing_for, left_out_target }
import ./cents { Microcents }
import ./clusters
import ./job { Job, is_group, pairs_of }
import ./matching { Member, Tone }
import ./pairs { Pair }
import ./ruler { Allowance, Reading }
import ./rules

part proofs/search, proofs/tones

// The shifts that a key may make.
data Band { least: Microcents, most: Microcents }

data Bands { low: Band, high: Band }

type Side = low | high

data Score { left_out_count: Int, filing: i128 }

data Plan { targets: List<Target>, score: Score }

fn Band.has(self, shift: Microcents) -> Bool { @least <= shift <= @most }

fn Band.width(self) -> Microcents { @most - @least }

// The halves overlap, so that shifts within `leeway` of each other are all in one of them.
fn Band.halves(self, leeway: Microcents) -> (Band, Band) {
  middle = @least + (@width() - leeway) / 2
  (Band { least: @least, most: middle + leeway }, Band { least: middle + 1, most: @most })
}

// A pair that's left alone is still part of the scale.
fn Bands.can_leave_alone(self) -> Bool { @low.has(0) and @high.has(0) }

// The bands that let every key move by `reach`, up or down.
fn bands_within(reach: Allowance) -> Bands {
  band = Band { least: -reach, most: reach }
  Bands { low: band, high: band }
}

fn Side.key(self, pair: Pair) -> Reading {
  if self is :low { pair.low } else { pair.high }
}

fn Score.is_better_than(self, other: Score) -> Bool {
  @left_out_count < other.left_out_count
    or (@left_out_count == other.left_out_count and @filing < other.filing)
}

fn scored(job: Job, take targets: List<Target>) -> Plan {
  require targets.size == job.pairs.size
  claim result.targets == old targets and is_scored(job, result)

  var left_out_count = 0, filing: i128 = 0
  for i, pair in job.pairs {
    invariant filing == rules.total_bronze(job, targets[..i])

    proof rules.one_more_pair(job, targets, i)
    if not targets[i].is_in_tune { left_out_count += 1 }
    filing += filing_for(pair, targets[i])
  }

  Plan { targets, score: Score { left_out_count, filing } }
}

// The pitches that a pair's keys may take within the bands. A skipped pair gets none, so that it's
// never put in tune.
fn member_within(job: Job, pair: Pair, bands: Bands) -> Member {
  require job.ruler.has(pair.low) and job.ruler.has(pair.high)
  claim is_member(job, bands, pair, result)

  // Returning early for a skipped pair would keep the loop in `draft_pairs` from being vectorized,
  // and a large gamelan would take half as long again.
  lows = job.ruler.reached(pair.low, bands.low.least, bands.low.most)
  highs = job.ruler.reached(pair.high, bands.high.least, bands.high.most)
  if pair.is_skipped { Member.without_pitches(pair) } else { Member { pair, lows, highs } }
}

// The cheapest way to make a pair even within the bands, if there is one.
fn tune_alone(job: Job, pair: Pair, bands: Bands) -> Target? {
  require job.ruler.has(pair.low) and job.ruler.has(pair.high)

  member = member_within(job, pair, bands)
  cheapest(pair, member.lows, member.highs, job.limits.beats)
}

// Returns none if the pair can't be put in tune within the bands, nor left as it is.
fn draft_pair(job: Job, pair: Pair, bands: Bands) -> Target? {
  require job.ruler.has(pair.low) and job.ruler.has(pair.high)
  claim if result is some(target) { fits(job, bands, pair, target) }
  claim every rival: Target {
    if fits(job, bands, pair, rival) {
      result is some(target) and is_as_good_for(pair, target, rival)
    }
  }

  if tune_alone(job, pair, bands) is some(target) { return target }
  if bands.can_leave_alone() { left_out_target(pair) } else { none }
}

// The best target for each pair by itself, with no regard for its tone or the leeway.
fn draft_pairs(job: Job, bands: Bands) -> List<Target>? {
  claim if result is some(targets) { is_best_for_each_pair(job, bands, targets) }
  claim if result is none {
    every rival: List<Target> { not all_fit(job, bands, rival) }
  }

  var targets = List<Target>()
  for i, pair in job.pairs {
    invariant targets.size == i

    // The targets so far fit the bands,
    invariant every j in 0..i { fits(job, bands, job.pairs[j], targets[j]) }

    // and no plan within the bands does better for any of their pairs.
    invariant every rival: List<Target> {
      if all_fit(job, bands, rival) {
        every j in 0..i { is_as_good_for(job.pairs[j], targets[j], rival[j]) }
      }
    }

    targets.push(try draft_pair(job, pair, bands))
  }

  targets
}

// The pairs at these indexes, as one tone whose keys stay within the bands.
fn tone_within(job: Job, group: [Int], bands: Bands) -> Tone {
  proved require every i in group { 0 <= i < job.pairs.size }
  claim result.beats == job.limits.beats and result.unison == job.limits.widest_gap()
  claim result.members.size == group.size
    and every k, i in group { is_member(job, bands, job.pairs[i], result.members[k]) }

  members = group.map(i => member_within(job, job.pairs[i], bands))
  Tone { members, beats: job.limits.beats, unison: job.limits.widest_gap() }
}

// Returns targets for a tone's pairs, or none if they can't all be put in tune within the bands,
// nor any left as it is.
fn tune_afresh(job: Job, group: [Int], bands: Bands) -> List<Target>? {
  proved require is_of_one_tone(job, group)
  claim if result is some(tuned) { is_tone_draft(job, bands, group, tuned) }
  claim if result is none {
    every rival: List<Target> { not is_rival(job, bands, rival) }
  }

  tone = tone_within(job, group, bands)
  tuned = clusters.draft_targets(job, tone)
  prove tone.pairs() == pairs_at(job, group)
  prove every rival: List<Target> {
    if is_rival(job, bands, rival) {
      matching.is_as_good(pairs_at(job, group), tuned, targets_at(rival, group))
        and (bands.can_leave_alone() or rules.left_out_count(tuned) == 0)
    }
  } by {
    its_part_fits(job, bands, group, rival)
    prove tone.allows(targets_at(rival, group))
    prove bands.can_leave_alone() or every target in targets_at(rival, group) { target.is_in_tune }
  }

  if bands.can_leave_alone() or tuned.all(target => target.is_in_tune) { tuned } else { none }
}

fn stays_within(job: Job, bands: Bands, pair: Pair, target: Target) -> Bool {
  bands.low.has(job.ruler.shift(pair.low, target.low))
    and bands.high.has(job.ruler.shift(pair.high, target.high))
}

fn draft_tone(job: Job, tone_number: Int, bands: Bands, wider: Plan?) -> List<Target>? {
  require 0 <= tone_number < job.groups.size
  proved require beats_rivals(job, bands, wider)
  claim if result is some(tuned) { is_tone_draft(job, bands, job.groups[tone_number], tuned) }
  claim if result is none {
    every rival: List<Target> { not is_rival(job, bands, rival) }
  }

  // A tone is slow to tune, and most splits leave most tones as they were.
  group = job.groups[tone_number]
  if wider is some(plan)
      and group.all(i => stays_within(job, bands, job.pairs[i], plan.targets[i])) {
    return group.map(i => plan.targets[i])
  }

  tune_afresh(job, group, bands)
}

// Gives the pairs at these indexes these targets.
fn set_targets(edit targets: List<Target>, group: [Int], tuned: [Target]) {
  require group.size == tuned.size
  proved require every k, i in group {
    0 <= i < targets.size and every earlier in 0..k { group[earlier] != i }
  }

  claim targets.size == old targets.size and targets_at(targets, group) == tuned
  claim every i, target in targets { group.has(i) or target == (old targets)[i] }

  for k, index in group { targets[index] = tuned[k] }
}

// A plan that's as good as any within the bands, though it may break the leeway. `wider` is the
// draft for the bands that these were split from.
fn draft(job: Job, bands: Bands, wider: Plan?) -> Plan? {
  proved require beats_rivals(job, bands, wider)
  claim is_draft(job, bands, result) by {
    if result is some(plan) { tones_make_a_draft(job, bands, plan) }
  }

  // Tuning a pair alone is quick, and tuning a tone is slow. So every pair is first tuned alone,
  // which settles those that share no tone. For the rest it's only a test: if any pair has no
  // target in these bands, there's no draft, and no time has been spent on a tone.
  var targets = try draft_pairs(job, bands)
  prove every group in job.groups {
    if group.size < 2 { is_tone_draft(job, bands, group, targets_at(targets, group)) }
  } by {
    alone_is_its_own_tone(job, bands, group, targets)
  }

  // Pairs that share a tone have to match, so they're tuned again, together.
  for tone_number, group in job.groups {
    invariant every number, other in job.groups {
      if number < tone_number or other.size < 2 {
        is_tone_draft(job, bands, other, targets_at(targets, other))
      }
    }

    if group.size < 2 { continue }
    spec before = targets
    set_targets(edit targets, group, try draft_tone(job, tone_number, bands, wider))
    prove every number, other in job.groups {
      if number != tone_number { targets_at(targets, other) == targets_at(before, other) }
    }
  }

  scored(job, targets)
}

// The most that any interval changes when its keys make these shifts.
fn spread(shifts: [Microcents]) -> Microcents {
  claim every a in shifts {
    every b in shifts { a - b <= result }
  }

  claim result == 0 or any a in shifts {
    any b in shifts { a - b == result }
  }

  if shifts.min() is some(least) and shifts.max() is some(most) { most - least } else { 0 }
}

// Returns the most that any interval changes among the low keys, and among the high keys.
pub fn interval_changes(job: Job, targets: [Target]) -> (Microcents, Microcents) {
  require targets.size == job.pairs.size
  claim (max(result.0, result.1) <= job.limits.widest_change()) == rules.keeps_scale(job, targets)
  claim every bands: Bands {
    if all_fit(job, bands, targets) and not targets.is_empty() {
      result.0 <= bands.low.most - bands.low.least
        and result.1 <= bands.high.most - bands.high.least
    }
  }

  var lows = List<Microcents>(), highs = List<Microcents>()
  for i, pair in job.pairs {
    invariant lows.size == i and highs.size == i
    invariant every j in 0..i {
      lows[j] == rules.interval(job, job.pairs[j].low, targets[j].low)
        and highs[j] == rules.interval(job, job.pairs[j].high, targets[j].high)
    }

    lows.push(job.ruler.shift(pair.low, targets[i].low))
    highs.push(job.ruler.shift(pair.high, targets[i].high))
  }

  (spread(lows), spread(highs))
}

// Cuts off the ends of a band, where no shift that `key` can make in it is within the leeway.
fn trimmed_for_key(job: Job, band: Band, key: Reading) -> Band {
  require job.ruler.has(key)
  claim band.least <= result.least and result.most <= band.most
  claim every pitch: Int {
    spec shift = rules.interval(job, key, pitch)
    if job.ruler.has(pitch) and band.least <= shift <= band.most {
      result.least <= max(band.least, shift - job.limits.widest_change())
        and result.most >= min(band.most, shift + job.limits.widest_change())
    }
  }

  // Even an octave down, the key's steps are under 3 / key octaves, so such a leeway spans them.
  leeway = job.limits.widest_change()
  if leeway * key >= 3 * cents.octave { return band }

  pitches = job.ruler.reached(key, band.least, band.most)
  if pitches.end <= pitches.start { return band }
  Band {
    least: max(band.least, job.ruler.shift(key, pitches.start) - leeway),
    most: min(band.most, job.ruler.shift(key, pitches.end - 1) + leeway),
  }
}

// If the leeway is finer than the keys' steps of 0.01 Hz, there are long stretches of a band where
// they can't all keep the scale. Left in, each would be searched for every part of the other band.
fn trimmed(job: Job, band: Band, side: Side) -> Band {
  claim band.least <= result.least and result.most <= band.most
  claim loses_no_plan(job, side, band, result)

  var rest = band
  loop {
    invariant loses_no_plan(job, side, band, rest)
    decreases max(rest.most - rest.least + 1, 0)

    before = rest
    for pair in job.pairs { rest = trimmed_for_key(job, rest, side.key(pair)) }

    if rest == before { return rest }
  }
}

// Splits a band in which the targets bend the scale, or returns none if they keep it.
fn split(job: Job, bands: Bands, targets: [Target]) -> (Bands, Bands)? {
  require targets.size == job.pairs.size
  claim if result is none { rules.keeps_scale(job, targets) }
  claim if result is some((flat, sharp)) {
    every rival: List<Target> {
      if all_fit(job, bands, rival) and rules.keeps_scale(job, rival) {
        all_fit(job, flat, rival) or all_fit(job, sharp, rival)
      }
    }
  }

  claim if result is some((flat, sharp)) and all_fit(job, bands, targets) {
    is_inside(flat, bands) and is_inside(sharp, bands)
  }

  claim if result is some((flat, sharp)) and all_fit(job, bands, targets) {
    room(flat) < room(bands) and room(sharp) < room(bands)
  }

  leeway = job.limits.widest_change()
  (low_change, high_change) = interval_changes(job, targets)
  if low_change <= leeway and high_change <= leeway { return none }

  if high_change <= leeway or (low_change > leeway and bands.low.width() >= bands.high.width()) {
    (flat, sharp) = bands.low.halves(leeway)
    (
      Bands { ..bands, low: trimmed(job, flat, :low) },
      Bands { ..bands, low: trimmed(job, sharp, :low) },
    )
  } else {
    (flat, sharp) = bands.high.halves(leeway)
    (
      Bands { ..bands, high: trimmed(job, flat, :high) },
      Bands { ..bands, high: trimmed(job, sharp, :high) },
    )
  }
}

// Replaces `best` if there's a better plan within the bands, whose draft is `drafted`.
fn explore(job: Job, bands: Bands, drafted: Plan?, edit best: Plan) {
  proved require is_in_reach(job, bands) and is_draft(job, bands, drafted)
  proved require rules.is_allowed(job, best.targets) and is_scored(job, best)
  claim rules.is_allowed(job, best.targets) and is_scored(job, best)
  claim rules.is_as_good(job, best.targets, (old best).targets)
  claim best == old best or rules.prefers_earliest(job, best.targets)
  claim every rival: List<Target> {
    if is_rival(job, bands, rival) { rules.is_as_good(job, best.targets, rival) }
  }

  decreases room(bands)

  plan = drafted else return
  if not plan.score.is_better_than(best.score) { return }
  (flat, sharp) = split(job, bands, plan.targets) else {
    proof draft_prefers_earliest(job, bands, plan)
    best = plan
    return
  }

  // Narrower bands have no new rivals, so each half may keep this draft's tones where they fit.
  proof beats_fewer_rivals(job, bands, flat, drafted)
  proof beats_fewer_rivals(job, bands, sharp, drafted)

  // Trying the more promising half first often rules out the other.
  flat_draft = draft(job, flat, drafted)
  sharp_draft = draft(job, sharp, drafted)
  if flat_draft is some(f) and sharp_draft is some(s) and s.score.is_better_than(f.score) {
    explore(job, sharp, sharp_draft, edit best)
    explore(job, flat, flat_draft, edit best)
  } else {
    explore(job, flat, flat_draft, edit best)
    explore(job, sharp, sharp_draft, edit best)
  }
}

// Returns the best plan that keeps every rule, as a target for each pair. A pair that can't be
// fixed keeps its measured pitches.
pub fn best_targets(job: Job) -> List<Target> {
  claim terminates
  claim rules.is_allowed(job, result)
  claim every rival: List<Target> {
    if rules.is_allowed(job, rival) { rules.is_as_good(job, result, rival) }
  }

  claim rules.prefers_earliest(job, result)

  // No filing leaves the low partner level with the high one, or above it.
  claim every i, pair in job.pairs {
    rules.is_untouched(pair, result[i]) or result[i].low < result[i].high
  }

  // No key of a skipped pair is filed.
  claim every i, pair in job.pairs {
    if pair.is_skipped {
      rules.is_untouched(pair, result[i]) and not result[i].is_in_tune
    }
  }

  // No bronze is filed in vain: unless more pairs end up in tune, every key is left as it is.
  claim every today: List<Target> {
    if rules.is_allowed(job, today)
        and rules.files_nothing(job, today)
        and rules.left_out_count(result) >= rules.left_out_count(today) {
      rules.files_nothing(job, result)
    }
  } by {
    free_only_if_untouched(job, today, job.pairs.size)
    free_only_if_untouched(job, result, job.pairs.size)
  }

  var best = scored(job, job.pairs.map(left_out_target))

  // The first plan to beat is the best one that files nothing.
  (still, widest) = (bands_within(0), bands_within(job.limits.max_move))
  explore(job, still, draft(job, still, none), edit best)
  explore(job, widest, draft(job, widest, none), edit best)
  best.targets
}

// Whether safe moves could make this pair even, whatever its tone and the leeway.
pub fn can_fix(job: Job, pair: Pair) -> Bool {
  require job.ruler.has(pair.low) and job.ruler.has(pair.high)
  claim result == (not pair.is_skipped and rules.is_fixable(job, pair))

  tune_alone(job, pair, bands_within(job.limits.max_move)) is not none
}

// Whether safe moves could put these pairs of one tone in tune together, whatever the leeway.
pub fn can_match(job: Job, group: [Int]) -> Bool {
  proved require is_of_one_tone(job, group)
  claim result == any rival: List<Target> { puts_in_tune(job, group, rival) }

  bands = bands_within(job.limits.max_move)
  tone = tone_within(job, group, bands)
  tuned = tone.best_ignoring_scale()
  prove every rival: List<Target> {
    if puts_in_tune(job, group, rival) { rules.left_out_count(tuned) == 0 }
  } by {
    prove tone.allows(targets_at(rival, group))
    prove every target in targets_at(rival, group) { target.is_in_tune }
  }

  prove if tuned.all(target => target.is_in_tune) {
    puts_in_tune(job, group, tuning_only(job, group, tuned))
  } by {
    the_rest_can_wait(job, bands, group, tuned)
  }

  tuned.all(target => target.is_in_tune)
}
