// What the tuner asks for: the pairs as they were measured, and the limits on tuning them.
import ./beating { Beats }
import ./matching { Unison }
import ./pairs { Pair }
import ./ruler { Allowance, Ruler }

pub data Limits {
  beats: Beats,
  max_move: Allowance,     // how far any key may move, up or down
  leeway: Allowance,       // how much any interval may change
  unison: Unison? = none,  // how far apart the keys of one tone may be, if tones are matched
}

// An interval's change is worked out from four of the ruler's figures, each rounded by up to half a
// microcent. So one that doesn't change at all can seem to, by this much.
const rounding = 2

// The leeway as the ruler measures it.
pub fn Limits.widest_change(self) -> Allowance { max(@leeway, rounding) }

// Without a unison every pair stands alone, so a key is only compared with itself.
pub fn Limits.widest_gap(self) -> Unison { @unison else 0 }

pub type Job {
  pub readonly pairs: List<Pair>,
  pub readonly tone_numbers: List<Int>,  // for each pair, a number that just its tone's pairs have
  pub readonly groups: List<List<Int>>,  // for each such number, the indexes of its pairs
  pub readonly limits: Limits,
  pub readonly ruler: Ruler,
} where every pair in pairs { ruler.has(pair.low) and ruler.has(pair.high) }
  // The search only tries the ruler's pitches, so it has to have all that a key may move to.
  claim every pair in @pairs {
    @ruler.covers(pair.low, @limits.max_move) and @ruler.covers(pair.high, @limits.max_move)
  }

  claim @tone_numbers.size == @pairs.size
    and every tone_number in @tone_numbers { 0 <= tone_number < @groups.size }
  claim @limits.unison is not none or every i, tone_number in @tone_numbers { tone_number == i }
  claim every tone_number, group in @groups {
    group == pairs_of(@tone_numbers, tone_number, @tone_numbers.size)
  }
  claim every tone_number, group in @groups {
    is_group(group, @tone_numbers, tone_number, @tone_numbers.size)
  }

// The group has just those of the first `count` pairs that have the tone, in order.
pub spec fn is_group(group: [Int], tone_numbers: [Int], tone_number: Int, count: Int) -> Bool {
  count <= tone_numbers.size
    and (every i in group { 0 <= i < count and tone_numbers[i] == tone_number })
    and (every i in 0..count {
      if tone_numbers[i] == tone_number { group.has(i) }
    })
    and every k, i in group {
      every earlier in 0..k { group[earlier] < i }
    }
}

pub spec fn pairs_of(tone_numbers: [Int], tone_number: Int, count: Int) -> [Int] {
  claim if count <= tone_numbers.size { is_group(result, tone_numbers, tone_number, count) }

  if not 0 < count <= tone_numbers.size { return [] }
  earlier = pairs_of(tone_numbers, tone_number, count - 1)
  if tone_numbers[count - 1] == tone_number { earlier + [count - 1] } else { earlier }
}

fn grouped(tone_numbers: [Int]) -> List<List<Int>> {
  require every tone_number in tone_numbers { 0 <= tone_number < tone_numbers.size }
  claim result.size == tone_numbers.size
  claim every tone_number, group in result {
    group == pairs_of(tone_numbers, tone_number, tone_numbers.size)
  }

  var groups = List.filled(tone_numbers.size, List<Int>())
  for i, tone_number in tone_numbers {
    invariant every number, group in groups { group == pairs_of(tone_numbers, number, i) }

    groups[tone_number].push(i)
  }

  groups
}

// The indexes of the pairs that have the same tone as this one, including its own.
pub fn Job.group_of(self, index: Int) -> [Int] { @groups[@tone_numbers[index]] }

pub fn Job.new(pairs: [Pair], tone_numbers: [Int], limits: Limits) -> Job {
  require not pairs.is_empty()
  require tone_numbers.size == pairs.size
    and every tone_number in tone_numbers { 0 <= tone_number < tone_numbers.size }
  require limits.unison is not none or every i, tone_number in tone_numbers { tone_number == i }
  claim if succeeds {
    result.pairs == pairs and result.tone_numbers == tone_numbers and result.limits == limits
  }

  claim if succeeds { result.ruler.is_confirmed() }

  pitches = pairs.map(pair => pair.low) + pairs.map(pair => pair.high)
  lowest = pitches.min() else panic("there's a pair")
  highest = pitches.max() else panic("there's a pair")
  Job {
    pairs,
    tone_numbers,
    groups: grouped(tone_numbers),
    limits,
    ruler: Ruler.around(lowest, highest, limits.max_move),
  }
}
