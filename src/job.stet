// What the tuner asks for: the pairs as they were measured, and the limits on tuning them.
import ./beating { Beats }
import ./readings { Pair }
import ./ruler { Allowance, Ruler }

pub data Limits {
  beats: Beats,
  max_move: Allowance,  // how far any key may move, up or down
  leeway: Allowance,    // how much any interval may change
}

pub data Job { pairs: List<Pair>, limits: Limits, ruler: Ruler }
  where every pair in pairs { ruler.has(pair.low) and ruler.has(pair.high) }

pub fn Job.new(pairs: [Pair], limits: Limits) -> Job {
  require not pairs.is_empty()

  pitches = pairs.map(pair => pair.low) + pairs.map(pair => pair.high)
  lowest = pitches.min() else panic("there's a pair")
  highest = pitches.max() else panic("there's a pair")
  Job { pairs, limits, ruler: Ruler.around(lowest, highest, limits.max_move) }
}
