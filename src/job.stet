// What the tuner asks for: the pairs as they were measured, and the limits on tuning them.
import ./beating { Beats }
import ./readings { Pair }
import ./ruler { Allowance, Ruler }

pub data Limits {
  beats: Beats,
  max_move: Allowance,  // how far any key may move, up or down
  leeway: Allowance,    // how much any interval may change
}

// An interval's change is worked out from four of the ruler's figures, each rounded by up to half a
// microcent. So one that doesn't change at all can seem to, by this much.
const rounding = 2

// The leeway as the ruler measures it.
pub fn Limits.widest_change(self) -> Allowance { max(@leeway, rounding) }

pub type Job {
  pub readonly pairs: List<Pair>,
  pub readonly limits: Limits,
  pub readonly ruler: Ruler,
} where every pair in pairs { ruler.has(pair.low) and ruler.has(pair.high) }
  // The search only tries the ruler's pitches, so it has to have all that a key may move to.
  claim every pair in @pairs {
    @ruler.covers(pair.low, @limits.max_move) and @ruler.covers(pair.high, @limits.max_move)
  }

pub fn Job.new(pairs: [Pair], limits: Limits) -> Job {
  require not pairs.is_empty()
  claim if succeeds { result.pairs == pairs and result.limits == limits }
  claim if succeeds { result.ruler.is_confirmed() }

  pitches = pairs.map(pair => pair.low) + pairs.map(pair => pair.high)
  lowest = pitches.min() else panic("there's a pair")
  highest = pitches.max() else panic("there's a pair")
  Job { pairs, limits, ruler: Ruler.around(lowest, highest, limits.max_move) }
}
