// Tunes the pairs of one tone together, given the pitches that each of their keys may take.
//
// Pairs match just when their low keys all fit in one range as wide as the unison, and their high
// keys in another. Once that window is chosen, each pair can be tuned by itself. A few windows are
// enough to find the largest sets of pairs that can match. Each set's window is then moved for as
// long as that saves bronze. The filing is convex, so where it stops, no other window is cheaper.
import ./beating { Beats, Target, as_measured, cheapest, filing_for }
import ./readings { Pair }
import ./ruler { Centihertz, Span }

// How far apart two keys of one tone may be.
pub type Unison = Centihertz where 0 <= it <= 2_000_000

// A pair, and the pitches that its keys may take.
pub data Member { pair: Pair, lows: Span, highs: Span }

pub data Tone { members: List<Member>, beats: Beats, unison: Unison }

// The highest pitches that the low keys and the high keys may take. They may be a unison lower.
data Window { low: Centihertz, high: Centihertz }

// Which members are to be in tune, and a window that they can all reach.
data Choice { chosen: List<Bool>, window: Window }

fn part_below(span: Span, top: Centihertz, unison: Unison) -> Span {
  Span { start: max(span.start, top - unison), end: min(span.end, top + 1) }
}

fn Tone.tune(self, member: Member, window: Window) -> Target? {
  lows = part_below(member.lows, window.low, @unison)
  highs = part_below(member.highs, window.high, @unison)
  cheapest(member.pair, lows, highs, @beats)
}

// Returns none if a chosen member can't be made even in the window.
fn Tone.tune_chosen(self, chosen: [Bool], window: Window) -> List<Target>? {
  require chosen.size == @members.size

  var targets = List<Target>()
  for i, member in @members {
    targets.push(if chosen[i] { try @tune(member, window) } else { as_measured(member.pair) })
  }

  targets
}

fn Tone.filing(self, targets: [Target]) -> i128 {
  require targets.size == @members.size

  var total: i128 = 0
  for i, member in @members { total += filing_for(member.pair, targets[i]) }
  total
}

// No even target has either key lower than this.
fn Member.lowest_window(self, beats: Beats) -> Window {
  Window {
    low: max(@lows.start, @highs.start - beats.fastest),
    high: max(@highs.start, @lows.start + beats.slowest),
  }
}

// Members that can match can do so in one of these, since their window can be lowered until one of
// them stops its low side, and one its high side.
fn Tone.lowest_windows(self) -> List<Window> {
  own = @members.map(member => member.lowest_window(@beats))
  var windows = copy own
  for a in own {
    for b in own {
      if a.low > b.low and b.high > a.high { windows.push(Window { low: a.low, high: b.high }) }
    }
  }

  windows
}

// Each way to put as many members in tune as can be.
fn Tone.largest_choices(self) -> List<Choice> {
  var choices = List<Choice>(), most = 0
  for window in @lowest_windows() {
    chosen = @members.map(member => @tune(member, window) is not none)
    count = chosen.count(is_chosen => is_chosen)
    if count > most {
      choices.clear()
      most = count
    }

    if count == most and not choices.any(choice => choice.chosen == chosen) {
      choices.push(Choice { chosen, window })
    }
  }

  choices
}

// Looks a step away in each of the eight directions, for a window that takes less than `filing`.
fn Tone.cheaper_neighbor(
  self,
  chosen: [Bool],
  window: Window,
  step: Centihertz,
  filing: i128,
) -> (Window, List<Target>)? {
  require chosen.size == @members.size

  for low in -1..2 {
    for high in -1..2 {
      if low == 0 and high == 0 { continue }
      neighbor = Window { low: window.low + low * step, high: window.high + high * step }
      if @tune_chosen(chosen, neighbor) is some(targets) and @filing(targets) < filing {
        return (neighbor, targets)
      }
    }
  }

  none
}

// Puts the chosen members in tune with the least filing. Long steps come first, to save time.
fn Tone.settle(self, choice: Choice) -> List<Target> {
  var window = choice.window
  var targets = @tune_chosen(choice.chosen, window) else panic("they can all reach their window")
  var step = 1
  for member in @members { step = max(step, (member.lows.end - member.lows.start) / 2) }

  while step > 0 {
    if @cheaper_neighbor(choice.chosen, window, step, @filing(targets)) is some(found) {
      (window, targets) = found
    } else {
      step /= 2
    }
  }

  targets
}

// The most pairs in tune come first, then the least filing, and then the earliest pairs.
pub fn Tone.prefers(self, targets: [Target], rival: [Target]) -> Bool {
  require targets.size == rival.size == @members.size

  score = (targets.count(target => not target.is_in_tune), @filing(targets))
  rival_score = (rival.count(target => not target.is_in_tune), @filing(rival))
  if score != rival_score { return score < rival_score }
  for i, target in targets {
    if target.is_in_tune != rival[i].is_in_tune { return target.is_in_tune }
  }

  false
}

// Returns a target for each member. One that isn't put in tune keeps its measured pitches.
pub fn Tone.best_targets(self) -> List<Target> {
  var best = @members.map(member => as_measured(member.pair))
  for choice in @largest_choices() {
    targets = @settle(choice)
    if @prefers(targets, best) { best = targets }
  }

  best
}
