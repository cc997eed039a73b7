// What the tuner asks for: the pairs as they were measured, and the limits on tuning them.
import ./beating { Beats }
import ./matching { Unison }
import ./pairs { Pair }
import ./ruler { Allowance, Ruler }

pub data Limits {
  beats: Beats,
  max_move: Allowance,     // how far any key may move, up or down
  leeway: Allowance,       // how much any interval may change
  unison: Unison? = none,  // how far apart the keys of one tone may be, if tones are matched
}

// An interval's change is worked out from four of the ruler's figures, each rounded by up to half a
// microcent. So one that doesn't change at all can seem to, by this much.
const rounding = 2

// The leeway as the ruler measures it.
pub fn Limits.widest_change(self) -> Allowance { max(@leeway, rounding) }

// Without a unison every pair stands alone, so a key is only compared with itself.
pub fn Limits.widest_gap(self) -> Unison { @unison else 0 }

pub type Job {
  pub readonly pairs: List<Pair>,
  pub readonly tones: List<Int>,  // for each pair, a number that just the pairs of its tone have
  pub readonly groups: List<List<Int>>,  // for each such number, the indexes of its pairs
  pub readonly limits: Limits,
  pub readonly ruler: Ruler,
} where every pair in pairs { ruler.has(pair.low) and ruler.has(pair.high) }
  // The search only tries the ruler's pitches, so it has to have all that a key may move to.
  claim every pair in @pairs {
    @ruler.covers(pair.low, @limits.max_move) and @ruler.covers(pair.high, @limits.max_move)
  }

  claim @tones.size == @pairs.size and every tone in @tones { 0 <= tone < @groups.size }
  claim @limits.unison is not none or every i, tone in @tones { tone == i }
  claim every tone, group in @groups { group == pairs_of(@tones, tone, @tones.size) }
  claim every tone, group in @groups { is_group(group, @tones, tone, @tones.size) }

// The group has just those of the first `count` pairs that have the tone, in order.
pub spec fn is_group(group: [Int], tones: [Int], tone: Int, count: Int) -> Bool {
  count <= tones.size
    and (every i in group { 0 <= i < count and tones[i] == tone })
    and (every i in 0..count {
      if tones[i] == tone { group.has(i) }
    })
    and every k, i in group {
      every earlier in 0..k { group[earlier] < i }
    }
}

pub spec fn pairs_of(tones: [Int], tone: Int, count: Int) -> [Int] {
  claim if count <= tones.size { is_group(result, tones, tone, count) }

  if not 0 < count <= tones.size { return [] }
  earlier = pairs_of(tones, tone, count - 1)
  if tones[count - 1] == tone { earlier + [count - 1] } else { earlier }
}

fn grouped(tones: [Int]) -> List<List<Int>> {
  require every tone in tones { 0 <= tone < tones.size }
  claim result.size == tones.size
  claim every tone, group in result { group == pairs_of(tones, tone, tones.size) }

  var groups = List.filled(tones.size, List<Int>())
  for i, tone in tones {
    invariant every number, group in groups { group == pairs_of(tones, number, i) }

    groups[tone].push(i)
  }

  groups
}

// The indexes of the pairs that have the same tone as this one, including its own.
pub fn Job.group_of(self, index: Int) -> [Int] { @groups[@tones[index]] }

pub fn Job.new(pairs: [Pair], tones: [Int], limits: Limits) -> Job {
  require not pairs.is_empty()
  require tones.size == pairs.size and every tone in tones { 0 <= tone < tones.size }
  require limits.unison is not none or every i, tone in tones { tone == i }
  claim if succeeds {
    result.pairs == pairs and result.tones == tones and result.limits == limits
  }

  claim if succeeds { result.ruler.is_confirmed() }

  pitches = pairs.map(pair => pair.low) + pairs.map(pair => pair.high)
  lowest = pitches.min() else panic("there's a pair")
  highest = pitches.max() else panic("there's a pair")
  Job {
    pairs,
    tones,
    groups: grouped(tones),
    limits,
    ruler: Ruler.around(lowest, highest, limits.max_move),
  }
}
