import random

// Tunes to 7 Hz, with `room` for each key to move either way. A pair that's left out is none.
fn lows_for(readings: [(Int, Int)], room: Int, unison: Unison) -> List<Int?> {
  members = readings.map(((low, high)) => Member {
    pair: Pair { low, high },
    lows: Span { start: low - room, end: low + room + 1 },
    highs: Span { start: high - room, end: high + room + 1 },
  })

  tone = Tone { members, beats: Beats { slowest: 700, fastest: 700 }, unison }
  tone.best_ignoring_scale().map(target => if target.is_in_tune { some(target.low) } else { none })
}

test "the sharper of two pairs is lowered, and only to the edge of the unison" {
  expect lows_for([(30_000, 30_700), (30_200, 30_900)], 300, 50) == [30_000, 30_050]
}

test "one pair is raised if that spares lowering two" {
  readings = [(30_000, 30_700), (30_200, 30_900), (30_200, 30_900)]
  expect lows_for(readings, 300, 0) == [30_200, 30_200, 30_200]
}

test "two pairs that need filing outweigh one that's even" {
  readings = [(31_000, 31_700), (30_000, 30_710), (30_000, 30_720)]
  expect lows_for(readings, 100, 0) == [none, 30_000, 30_000]
}

test "of pairs that can't match, the cheaper is put in tune, or else the earlier" {
  expect lows_for([(30_000, 30_710), (31_000, 31_700)], 100, 0) == [none, 31_000]
  expect lows_for([(30_000, 30_700), (31_000, 31_700)], 100, 0) == [30_000, none]
  expect lows_for([(31_000, 31_700), (30_000, 30_700)], 100, 0) == [31_000, none]
}

test "two pairs don't match just because a third is near both" {
  readings = [(30_100, 30_800), (30_000, 30_700), (30_050, 30_750)]
  expect lows_for(readings, 0, 50) == [30_100, none, 30_050]
}

fn rank(tone: Tone, targets: [Target]) -> (Int, Int, List<Bool>) {
  are_left_out = targets.map(target => not target.is_in_tune)
  var bronze = 0
  for i, member in tone.members { bronze += filing_for(member.pair, targets[i]) }
  (are_left_out.count(is_out => is_out), bronze, are_left_out)
}

// The search's bands can give a key no pitches, or none near its own.
fn any_span(edit rng: random.Rng) -> Span {
  start = 3000 + rng.below(20)
  Span { start, end: start + rng.below(25) }
}

test "it does as well as trying every window" (seed: u64) {
  var rng = random.new(seed), members = List<Member>()
  for _ in 0..=rng.below(8) {
    pair = Pair { low: 3000 + rng.below(40), high: 3000 + rng.below(40) }
    members.push(Member { pair, lows: any_span(edit rng), highs: any_span(edit rng) })
  }

  tone = Tone {
    members,
    beats: Beats { slowest: 3, fastest: 3 + rng.below(8) },
    unison: rng.below(6),
  }

  var best = rank(tone, members.map(member => left_out_target(member.pair)))
  for low in 3000..3050 {
    for high in 3000..3050 {
      window = Window { low, high }
      tried = rank(
        tone,
        members.map(member => tone.tune(member, window) else left_out_target(member.pair)),
      )
      if tried < best { best = tried }
    }
  }

  expect rank(tone, tone.best_ignoring_scale()) == best
}
