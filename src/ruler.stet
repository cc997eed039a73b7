// A table of where each pitch lies in cents. It's filled in once, so that the search can compare
// any two pitches by a subtraction, without floats and without calling C.
import ./cents { Microcents }

part proofs/ruler

// Pitches and beat rates are whole hundredths of a hertz.
pub type Centihertz = Int

// The same, as the tuner reads and writes them.
pub type Hertz = Decimal(2)

// A measured pitch is one that can be heard: 20 Hz to 20,000 Hz.
pub type Reading = Centihertz where 2000 <= it <= 2_000_000

pub fn to_reading(cell: Str) -> Reading? { Reading.of((try Hertz.read(cell.trim())).units) }

// A limit on a change of pitch or of an interval, up to an octave.
pub type Allowance = Microcents where 0 <= it <= cents.octave

// A target is within an octave of a reading, with a step to spare.
pub type Pitch = Centihertz where 999 <= it <= 4_000_001

// How far a pitch is above 1 Hz.
type Mark = Microcents where 0 <= it <= 16 * cents.octave

// The pitches from `start` up to `end`, which is left out.
pub data Span { start: Centihertz, end: Centihertz }

pub fn Span.has(self, pitch: Centihertz) -> Bool { @start <= pitch < @end }

pub type Ruler { first: Pitch, marks: List<Mark> }
  where marks.is_sorted() and Pitch.of(first + marks.size) is not none

// Whether `upper` is at most `reach` microcents above `lower`, by the definition of a cent and not
// by a ruler. It's upper / lower <= 2^(reach / 1,200,000,000), raised to a power that makes it
// exact.
spec fn is_at_most_above(lower: Int, upper: Int, reach: Int) -> Bool {
  opaque
  upper.power(1_200_000_000) <= Int(2).power(reach) * lower.power(1_200_000_000)
}

// The ruler has every pitch that's truly within `reach` of `measured`, up or down.
pub spec fn Ruler.covers(self, measured: Int, reach: Int) -> Bool {
  every pitch: Int {
    if pitch > 0
        and is_at_most_above(measured, pitch, reach)
        and is_at_most_above(pitch, measured, reach) {
      @has(pitch)
    }
  }
}

// Returns a ruler with every pitch that's within `reach` of the readings `lowest..=highest`.
pub fn Ruler.around(lowest: Reading, highest: Reading, reach: Allowance) -> Ruler {
  require lowest <= highest
  claim if succeeds { result.is_confirmed() }
  claim if succeeds {
    every measured in lowest..=highest { result.covers(measured, reach) }
  } by {
    reaches_far_enough(result, lowest, highest, reach)
  }

  // Up to an octave, 2^x is at most 1 + x, so these ends are far enough out.
  first = lowest * cents.octave / (cents.octave + reach)
  last = highest * (cents.octave + reach) / cents.octave
  ratios = List.filled_by(last + 1 - first, step => F64(first + step) / 100.0)
  Ruler { first, marks: cents.from_ratios(ratios).map(mark => Mark(mark)) }
}

pub fn Ruler.has(self, pitch: Centihertz) -> Bool { @first <= pitch < @first + @marks.size }

// Where a pitch lies, in cents above 1 Hz.
pub spec fn Ruler.position(self, pitch: Int) -> Int {
  if @first <= pitch < @first + @marks.size { @marks[pitch - @first] } else { 0 }
}

// Each figure belongs to its own pitch: exp2 turned it back into that pitch in hertz.
pub spec fn Ruler.is_confirmed(self) -> Bool {
  every pitch: Pitch {
    if @has(pitch) { cents.is_confirmed(@position(pitch), F64(pitch) / 100.0) }
  }
}

// The interval from one pitch to another, which is negative if it falls.
pub fn Ruler.shift(self, from: Centihertz, to: Centihertz) -> Microcents {
  require @has(from) and @has(to)
  claim result == @position(to) - @position(from)

  @marks[to - @first] - @marks[from - @first]
}

// The pitches that `from` reaches by a shift of `least..=most`.
pub fn Ruler.reached(self, from: Centihertz, least: Microcents, most: Microcents) -> Span {
  require @has(from)
  claim every pitch: Int {
    result.has(pitch) == (@has(pitch) and least <= @position(pitch) - @position(from) <= most)
  }

  origin = @marks[from - @first]
  Span {
    start: @first + @marks.partition_point(mark => mark - origin < least),
    end: @first + @marks.partition_point(mark => mark - origin <= most),
  }
}
