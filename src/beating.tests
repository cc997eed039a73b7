const seven = Beats { slowest: 700, fastest: 700 }

fn around(pitch: Int, room: Int) -> Span { Span { start: pitch - room, end: pitch + room + 1 } }

fn tune(low: Int, high: Int, room: Int, beats: Beats = seven) -> Target? {
  cheapest(Pair { low, high }, around(low, room), around(high, room), beats)
}

test "an even pair stays where it is" {
  expect tune(30_000, 30_700, 100) == Target { low: 30_000, high: 30_700 }
}

test "lowering is the cheaper way, so it's used first" {
  expect tune(30_000, 30_600, 200) == Target { low: 29_900, high: 30_600 }
  expect tune(30_000, 30_800, 200) == Target { low: 30_000, high: 30_700 }
}

test "the partner makes up what one key has no room for" {
  expect tune(30_000, 30_600, 60) == Target { low: 29_940, high: 30_640 }
  expect tune(30_000, 30_600, 50) == Target { low: 29_950, high: 30_650 }
  expect tune(30_000, 30_600, 49) is none
}

test "a crossed pair isn't even, though it beats at the right rate" {
  expect tune(30_700, 30_000, 100) is none
  expect tune(30_700, 30_000, 700) == Target { low: 30_000, high: 30_700 }
}

test "filing stops as soon as the beat is near enough" {
  near_seven = Beats { slowest: 680, fastest: 720 }
  expect tune(30_000, 30_600, 200, near_seven) == Target { low: 29_920, high: 30_600 }
}

test "an empty span has no target" {
  nowhere = Span { start: 30_000, end: 30_000 }
  expect cheapest(Pair { low: 30_000, high: 30_700 }, nowhere, around(30_700, 9), seven) is none
}
