// Why no other targets for a tone are better.
part of matching

pub spec fn Tone.pairs(self) -> [Pair] { @members.map(member => member.pair) }

// Each member is in tune within its spans, or else untouched.
pub spec fn Tone.allows(self, targets: [Target]) -> Bool {
  targets.size == @members.size
    and (every i, member in @members {
      is_candidate(targets[i], member.lows, member.highs, @beats)
        or targets[i] == left_out_target(member.pair)
    })
    and all_match(targets, @unison)
}

pub spec fn all_match(targets: [Target], unison: Int) -> Bool {
  every a in targets {
    every b in targets {
      if a.is_in_tune and b.is_in_tune { a.low - b.low <= unison and a.high - b.high <= unison }
    }
  }
}

pub spec fn bronze(pairs: [Pair], targets: [Target]) -> Int {
  bronze_up_to(pairs, targets, targets.size)
}

pub spec fn bronze_up_to(pairs: [Pair], targets: [Target], count: Int) -> Int {
  claim result >= 0

  if not 0 < count <= min(pairs.size, targets.size) { return 0 }
  bronze_up_to(pairs, targets, count - 1) + bronze_for(pairs[count - 1], targets[count - 1])
}

// A binary number with a 1 for each pair that's left out, so it's least for the earliest choice.
pub spec fn lateness(targets: [Target], count: Int) -> Int {
  if not 0 < count <= targets.size { return 0 }
  2 * lateness(targets, count - 1) + (if targets[count - 1].is_in_tune { 0 } else { 1 })
}

pub spec fn is_as_good(pairs: [Pair], targets: [Target], rival: [Target]) -> Bool {
  if left_out_count(targets) != left_out_count(rival) {
    left_out_count(targets) < left_out_count(rival)
  } else if bronze(pairs, targets) != bronze(pairs, rival) {
    bronze(pairs, targets) < bronze(pairs, rival)
  } else {
    lateness(targets, targets.size) <= lateness(rival, rival.size)
  }
}

pub spec fn agree_up_to(a: [Target], b: [Target], count: Int) -> Bool {
  0 <= count <= a.size == b.size and every i in 0..count { a[i].is_in_tune == b[i].is_in_tune }
}

proof fn same_choice(a: [Target], b: [Target], count: Int) {
  require agree_up_to(a, b, count)
  claim lateness(a, count) == lateness(b, count)
  claim left_out_count(a[..count]) == left_out_count(b[..count])

  if count > 0 { same_choice(a, b, count - 1) }
}

pub proof fn first_difference_decides(a: [Target], b: [Target], first: Int, count: Int) {
  require agree_up_to(a, b, first) and first < count <= a.size
  require a[first].is_in_tune != b[first].is_in_tune
  claim if a[first].is_in_tune {
    lateness(a, count) < lateness(b, count)
  } else {
    lateness(a, count) > lateness(b, count)
  }

  if count > first + 1 { first_difference_decides(a, b, first, count - 1) }
}

spec fn Tone.fits(self, member: Member, window: Window, target: Target) -> Bool {
  is_candidate(target, member.lows, member.highs, @beats)
    and window.low - @unison <= target.low <= window.low
    and window.high - @unison <= target.high <= window.high
}

spec fn Tone.all_fit(self, chosen: [Bool], window: Window, targets: [Target]) -> Bool {
  chosen.size == targets.size == @members.size and every i, member in @members {
    if chosen[i] {
      @fits(member, window, targets[i])
    } else {
      targets[i] == left_out_target(member.pair)
    }
  }
}

// No targets in the window take less than `least`.
spec fn Tone.costs_at_least(self, chosen: [Bool], window: Window, least: Int) -> Bool {
  every rival: List<Target> {
    if @all_fit(chosen, window, rival) { least <= bronze(@pairs(), rival) }
  }
}

spec fn Tone.is_cheapest_in(self, chosen: [Bool], window: Window, targets: [Target]) -> Bool {
  @all_fit(chosen, window, targets) and @costs_at_least(chosen, window, bronze(@pairs(), targets))
}

proof fn pair_by_pair(pairs: [Pair], targets: [Target], rival: [Target], count: Int) {
  require 0 <= count <= pairs.size and pairs.size == targets.size == rival.size
  require every i, pair in pairs { bronze_for(pair, targets[i]) <= bronze_for(pair, rival[i]) }
  claim bronze_up_to(pairs, targets, count) <= bronze_up_to(pairs, rival, count)

  if count > 0 { pair_by_pair(pairs, targets, rival, count - 1) }
}

// Why it's enough to look at a window's neighbors: between any two plans lie two more, halfway
// rounded down and halfway rounded up, which keep the limits and together take no more bronze.

type Rounding = down | up

spec fn halfway(a: Int, b: Int, rounding: Rounding) -> Int {
  (a + b + (if rounding is :up { 1 } else { 0 })) >> 1
}

spec fn distance(a: Window, b: Window) -> Int {
  max((a.low - b.low).abs(), (a.high - b.high).abs())
}

spec fn window_between(a: Window, b: Window, rounding: Rounding) -> Window {
  Window { low: halfway(a.low, b.low, rounding), high: halfway(a.high, b.high, rounding) }
}

spec fn target_between(a: Target, b: Target, rounding: Rounding) -> Target {
  Target { ..a, low: halfway(a.low, b.low, rounding), high: halfway(a.high, b.high, rounding) }
}

spec fn targets_between(a: [Target], b: [Target], rounding: Rounding) -> [Target] {
  range_list(0, min(a.size, b.size)).map(i => target_between(a[i], b[i], rounding))
}

proof fn key_is_convex(key: ruler.Reading, a: Int, b: Int) {
  spec down = halfway(a, b, :down)
  spec up = halfway(a, b, :up)
  claim filing.bronze(key, down) + filing.bronze(key, up)
    <= filing.bronze(key, a) + filing.bronze(key, b)

  prove max(down - key, 0) + max(up - key, 0) <= max(a - key, 0) + max(b - key, 0)
  prove max(key - down, 0) + max(key - up, 0) <= max(key - a, 0) + max(key - b, 0)
}

proof fn bronze_is_convex(pairs: [Pair], a: [Target], b: [Target], count: Int) {
  require 0 <= count <= pairs.size and pairs.size == a.size == b.size
  claim bronze_up_to(pairs, targets_between(a, b, :down), count)
      + bronze_up_to(pairs, targets_between(a, b, :up), count)
    <= bronze_up_to(pairs, a, count) + bronze_up_to(pairs, b, count)

  if count > 0 {
    spec last = count - 1
    bronze_is_convex(pairs, a, b, last)
    key_is_convex(pairs[last].low, a[last].low, b[last].low)
    key_is_convex(pairs[last].high, a[last].high, b[last].high)
  }
}

spec fn Tone.is_cheapest_near(self, chosen: [Bool], window: Window, targets: [Target]) -> Bool {
  every near: Window {
    if distance(window, near) <= 1 { @costs_at_least(chosen, near, bronze(@pairs(), targets)) }
  }
}

proof fn cheapest_anywhere(
  tone: Tone,
  chosen: [Bool],
  here: Window,
  targets: [Target],
  there: Window,
  rival: [Target],
) {
  require tone.all_fit(chosen, here, targets) and tone.all_fit(chosen, there, rival)
  require tone.is_cheapest_near(chosen, here, targets)
  claim bronze(tone.pairs(), targets) <= bronze(tone.pairs(), rival)
  decreases distance(here, there)

  if distance(here, there) > 1 {
    (down, up) = (targets_between(targets, rival, :down), targets_between(targets, rival, :up))
    cheapest_anywhere(tone, chosen, here, targets, window_between(here, there, :down), down)
    cheapest_anywhere(tone, chosen, here, targets, window_between(here, there, :up), up)
    bronze_is_convex(tone.pairs(), targets, rival, targets.size)
  }
}

// Why the lowest windows miss no choice of members.

// Which of the first `count` pairs, among those in tune, has the greatest value.
pub spec fn greatest(targets: [Target], values: [Int], count: Int) -> Int? {
  claim if result is some(top) {
    0 <= top < count <= targets.size == values.size and targets[top].is_in_tune
  }

  claim if count <= targets.size == values.size {
    every i in 0..count {
      if targets[i].is_in_tune { result is some(top) and values[i] <= values[top] }
    }
  }

  if not 0 < count <= targets.size == values.size { return none }
  earlier = greatest(targets, values, count - 1)
  if not targets[count - 1].is_in_tune { return earlier }
  if earlier is some(top) and values[top] >= values[count - 1] { top } else { count - 1 }
}

spec fn choice_of(targets: [Target]) -> [Bool] { targets.map(target => target.is_in_tune) }

spec fn window_of(targets: [Target]) -> Window {
  low = greatest(targets, targets.map(target => target.low), targets.size)
  high = greatest(targets, targets.map(target => target.high), targets.size)
  if low is some(i) and high is some(j) {
    Window { low: targets[i].low, high: targets[j].high }
  } else {
    Window { low: 0, high: 0 }
  }
}

spec fn lowered(target: Target, window: Window) -> Target {
  Target { low: min(target.low, window.low), high: min(target.high, window.high) }
}

// The rival's in-tune pairs can all be lowered into the window.
spec fn Tone.admits(self, window: Window, rival: [Target]) -> Bool {
  rival.size == @members.size and every i, member in @members {
    if rival[i].is_in_tune { @fits(member, window, lowered(rival[i], window)) }
  }
}

spec fn Tone.are_lowest(self, own: [Window]) -> Bool {
  own.size == @members.size and every i, member in @members {
    own[i].low == max(member.lows.start, member.highs.start - @beats.fastest)
      and own[i].high == max(member.highs.start, member.lows.start + @beats.slowest)
  }
}

spec fn higher(a: Window, b: Window) -> Window {
  Window { low: max(a.low, b.low), high: max(a.high, b.high) }
}

proof fn can_be_lowered(tone: Tone, own: [Window], windows: [Window], rival: [Target]) {
  require tone.are_lowest(own) and tone.allows(rival) and any target in rival { target.is_in_tune }
  require every a in own {
    every b in own { windows.has(higher(a, b)) }
  }

  claim any window in windows { tone.admits(window, rival) }

  if greatest(rival, own.map(window => window.low), rival.size) is some(i)
      and greatest(rival, own.map(window => window.high), rival.size) is some(j) {
    prove tone.admits(higher(own[i], own[j]), rival)
  }
}

spec fn size_of(chosen: [Bool]) -> Int { chosen.count(is_chosen => is_chosen) }

// The choice is the rival's own, or a larger one.
spec fn covers(chosen: [Bool], rival: [Bool]) -> Bool {
  chosen == rival or size_of(chosen) > size_of(rival)
}

spec fn Tone.is_cheapest_for(self, chosen: [Bool], targets: [Target]) -> Bool {
  @allows(targets) and choice_of(targets) == chosen and every rival: List<Target> {
    if @allows(rival) and choice_of(rival) == chosen {
      bronze(@pairs(), targets) <= bronze(@pairs(), rival)
    }
  }
}

proof fn counts_add_up(targets: [Target]) {
  claim size_of(choice_of(targets)) + left_out_count(targets) == targets.size
}

proof fn beats_what_it_covers(tone: Tone, chosen: [Bool], targets: [Target], rival: [Target]) {
  require tone.is_cheapest_for(chosen, targets)
    and tone.allows(rival)
    and covers(chosen, choice_of(rival))
  claim is_as_good(tone.pairs(), targets, rival)

  counts_add_up(targets)
  counts_add_up(rival)
  if chosen == choice_of(rival) {
    prove every i in 0..rival.size { choice_of(rival)[i] == choice_of(targets)[i] }
    same_choice(targets, rival, rival.size)
  }
}
