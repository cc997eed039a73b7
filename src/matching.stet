// Tunes the pairs of one tone together, given the pitches that each of their keys may take.
//
// Pairs match just when their low keys all fit in one range as wide as the unison, and their high
// keys in another. Once that window is chosen, each pair can be tuned by itself. A few windows are
// enough to find the largest sets of pairs that can match. Each set's window is then moved for as
// long as that saves bronze. The filing is convex, so where it stops, no other window is cheaper.
import ./beating { Beats, Target, bronze_for, cheapest, filing_for, is_candidate, left_out_target }
import ./filing
import ./pairs { Pair }
import ./ruler { Centihertz, Span }
import ./rules { left_out_count }

part proofs/matching

// How far apart two keys of one tone may be.
pub type Unison = Centihertz where 0 <= it <= 2_000_000

// A pair, and the pitches that its keys may take.
pub data Member { pair: Pair, lows: Span, highs: Span }

// A member whose keys may take no pitches, so that it's never put in tune.
pub fn Member.without_pitches(pair: Pair) -> Member {
  nowhere = Span { start: 0, end: 0 }
  Member { pair, lows: nowhere, highs: nowhere }
}

// The pairs that are to match, and what counts as matching.
pub data Tone { members: List<Member>, beats: Beats, unison: Unison }

// The highest pitches that the low keys and the high keys may take. They may be a unison lower.
data Window { low: Centihertz, high: Centihertz }

// Which members are to be in tune, and a window that they can all reach.
data Choice { chosen: List<Bool>, window: Window }

fn part_below(span: Span, top: Centihertz, unison: Unison) -> Span {
  Span { start: max(span.start, top - unison), end: min(span.end, top + 1) }
}

fn Tone.tune(self, member: Member, window: Window) -> Target? {
  claim if result is some(target) { @fits(member, window, target) }
  claim every rival: Target {
    if @fits(member, window, rival) {
      result is some(target) and bronze_for(member.pair, target) <= bronze_for(member.pair, rival)
    }
  }

  lows = part_below(member.lows, window.low, @unison)
  highs = part_below(member.highs, window.high, @unison)
  cheapest(member.pair, lows, highs, @beats)
}

// Returns none if a chosen member can't be made even in the window.
fn Tone.tune_chosen(self, chosen: [Bool], window: Window) -> List<Target>? {
  require chosen.size == @members.size
  claim if result is some(targets) { @is_cheapest_in(chosen, window, targets) }
  claim if result is none {
    every rival: List<Target> { not @all_fit(chosen, window, rival) }
  }

  var targets = List<Target>()
  for i, member in @members {
    invariant targets.size == i

    invariant every rival: List<Target> {
      if @all_fit(chosen, window, rival) {
        every j in 0..i {
          bronze_for(@members[j].pair, targets[j]) <= bronze_for(@members[j].pair, rival[j])
        }
      }
    }

    targets.push(if chosen[i] { try @tune(member, window) } else { left_out_target(member.pair) })
  }

  prove every rival: List<Target> {
    if @all_fit(chosen, window, rival) { bronze(@pairs(), targets) <= bronze(@pairs(), rival) }
  } by {
    pair_by_pair(@pairs(), targets, rival, targets.size)
  }

  targets
}

fn Tone.filing(self, targets: [Target]) -> i128 {
  require targets.size == @members.size
  claim result == bronze(@pairs(), targets)

  var total: i128 = 0
  for i, member in @members { total += filing_for(member.pair, targets[i]) }

  total
}

// No even target has either key lower than this.
fn Member.lowest_window(self, beats: Beats) -> Window {
  Window {
    low: max(@lows.start, @highs.start - beats.fastest),
    high: max(@highs.start, @lows.start + beats.slowest),
  }
}

// Members that can match can do so in one of these, since their window can be lowered until one of
// them stops its low side, and one its high side.
fn Tone.lowest_windows(self) -> List<Window> {
  claim every rival: List<Target> {
    if @allows(rival) and (any target in rival { target.is_in_tune }) {
      any window in result { @admits(window, rival) }
    }
  }

  own = @members.map(member => member.lowest_window(@beats))
  var windows = copy own
  for i, a in own {
    invariant every done in own[..i] {
      every b in own {
        if done.low > b.low { windows.has(higher(done, b)) }
      }
    }

    for b in own {
      if a.low > b.low and b.high > a.high { windows.push(Window { low: a.low, high: b.high }) }
    }
  }

  prove every rival: List<Target> {
    if @allows(rival) and (any target in rival { target.is_in_tune }) {
      any window in windows { @admits(window, rival) }
    }
  } by {
    can_be_lowered(self, own, windows, rival)
  }

  windows
}

// Which members can be made even in the window.
fn Tone.able_to_reach(self, window: Window) -> List<Bool> {
  claim every rival: List<Target> {
    if @admits(window, rival) { covers(result, choice_of(rival)) }
  }

  @members.map(member => @tune(member, window) is not none)
}

// Each way to put as many members in tune as can be.
fn Tone.largest_choices(self) -> List<Choice> {
  claim every rival: List<Target> {
    if @allows(rival) and (any target in rival { target.is_in_tune }) {
      any choice in result { covers(choice.chosen, choice_of(rival)) }
    }
  }

  windows = @lowest_windows()
  var choices = List<Choice>(), most = 0
  for i, window in windows {
    invariant every choice in choices { size_of(choice.chosen) == most }
    invariant most == 0 or not choices.is_empty()
    invariant every rival: List<Target> {
      if any done in windows[..i] { @admits(done, rival) } {
        most > size_of(choice_of(rival))
          or any choice in choices { choice.chosen == choice_of(rival) }
      }
    }

    chosen = @able_to_reach(window)
    count = chosen.count(is_chosen => is_chosen)
    if count > most {
      choices.clear()
      most = count
    }

    if count == most and not choices.any(choice => choice.chosen == chosen) {
      choices.push(Choice { chosen, window })
    }
  }

  choices
}

// Looks a step away in each of the eight directions, for a window that takes less than `least`.
fn Tone.cheaper_neighbor(
  self,
  chosen: [Bool],
  window: Window,
  step: Centihertz,
  least: i128,
) -> (Window, List<Target>)? {
  require chosen.size == @members.size
  claim if result is some((neighbor, targets)) {
    @is_cheapest_in(chosen, neighbor, targets) and bronze(@pairs(), targets) < least
  }

  claim if result is none and step == 1 {
    every near: Window {
      if distance(window, near) == 1 { @costs_at_least(chosen, near, least) }
    }
  }

  for low in -1..2 {
    for high in -1..2 {
      if low == 0 and high == 0 { continue }
      neighbor = Window { low: window.low + low * step, high: window.high + high * step }
      if @tune_chosen(chosen, neighbor) is some(targets) and @filing(targets) < least {
        return (neighbor, targets)
      }
    }
  }

  none
}

// Puts the chosen members in tune with the least filing. Long steps come first, to save time.
fn Tone.settle(self, choice: Choice) -> List<Target> {
  claim @is_cheapest_for(choice.chosen, result)

  var window = choice.window
  var targets = @tune_chosen(choice.chosen, window) else panic("they can all reach their window")
  var step = 1
  for member in @members { step = max(step, (member.lows.end - member.lows.start) / 2) }

  while step > 0 {
    invariant @is_cheapest_in(choice.chosen, window, targets)
    invariant step > 0 or @is_cheapest_near(choice.chosen, window, targets)
    decreases (step, bronze(@pairs(), targets))

    if @cheaper_neighbor(choice.chosen, window, step, @filing(targets)) is some(found) {
      (window, targets) = found
    } else {
      step /= 2
    }
  }

  prove every rival: List<Target> {
    if @allows(rival) and choice_of(rival) == choice.chosen {
      bronze(@pairs(), targets) <= bronze(@pairs(), rival)
    }
  } by {
    cheapest_anywhere(self, choice.chosen, window, targets, window_of(rival), rival)
  }

  targets
}

// The most pairs in tune come first, then the least filing, and then the earliest pairs.
pub fn Tone.prefers(self, targets: [Target], rival: [Target]) -> Bool {
  require targets.size == rival.size == @members.size
  claim result == not is_as_good(@pairs(), rival, targets)

  score = (targets.count(target => not target.is_in_tune), @filing(targets))
  rival_score = (rival.count(target => not target.is_in_tune), @filing(rival))
  if score != rival_score { return score < rival_score }
  for i, target in targets {
    if target.is_in_tune != rival[i].is_in_tune {
      proof first_difference_decides(targets, rival, i, targets.size)
      return target.is_in_tune
    }
  }

  false
}

// Returns the best target for each member, with no regard for the leeway. One that isn't put in
// tune keeps its measured pitches.
pub fn Tone.best_ignoring_scale(self) -> List<Target> {
  claim @allows(result)
  claim every rival: List<Target> {
    if @allows(rival) { is_as_good(@pairs(), result, rival) }
  }

  var best = @members.map(member => left_out_target(member.pair))
  spec untouched = best
  prove every rival: List<Target> {
    if @allows(rival) {
      rival == untouched or any target in rival { target.is_in_tune }
    }
  }

  choices = @largest_choices()
  for i, choice in choices {
    invariant every rival: List<Target> {
      if @allows(rival) and (any done in choices[..i] { covers(done.chosen, choice_of(rival)) }) {
        is_as_good(@pairs(), best, rival)
      }
    }

    targets = @settle(choice)
    prove every rival: List<Target> {
      if @allows(rival) and covers(choice.chosen, choice_of(rival)) {
        is_as_good(@pairs(), targets, rival)
      }
    } by {
      beats_what_it_covers(self, choice.chosen, targets, rival)
    }

    if @prefers(targets, best) { best = targets }
  }

  best
}
