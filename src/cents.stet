// Turns frequency ratios into cents with glibc's log2, and checks each answer with its exp2.
import ./libm { Libm }

// Intervals are whole millionths of a cent, so that all the arithmetic after this module is exact.
pub type Microcents = Int

pub const cent = 1_000_000
pub const octave = 1200 * cent

// Rounding to a microcent changes a ratio by up to 2.9 parts in 10^10.
const max_relative_error = 3.0e-10

pub type ConversionFailed {}

// This is false if either number is a NaN.
fn is_same_ratio(original: F64, converted_back: F64) -> Bool {
  (converted_back - original).abs() <= original * max_relative_error
}

// Rule 6: exp2 was given this very figure, in octaves, and answered with the ratio. The numbers are
// written out, so that a slip in the constants above can't change the rule too.
pub spec fn is_confirmed(interval: Int, ratio: F64) -> Bool {
  any Libm.exp2(asked) returned answers {
    any i in 0..min(asked.size, answers.size) {
      identical(asked[i], F64(interval) / 1.2e9) and (answers[i] - ratio).abs() <= ratio * 3.0e-10
    }
  }
}

pub fn from_ratios(ratios: [F64]) -> List<Microcents> {
  claim if succeeds {
    result.size == ratios.size and every i, ratio in ratios { is_confirmed(result[i], ratio) }
  }

  var intervals = List<Microcents>()
  for octaves in Libm.log2(ratios) {
    intervals.push((octaves * F64(octave)).round().to_int() else fail ConversionFailed {})
  }

  // Convert back from the rounded figures, since those are the ones that get used.
  converted_back = Libm.exp2(intervals.map(interval => F64(interval) / F64(octave)))
  if intervals.size != ratios.size or converted_back.size != ratios.size {
    fail ConversionFailed {}
  }

  for i, ratio in ratios {
    if not is_same_ratio(ratio, converted_back[i]) { fail ConversionFailed {} }
  }

  intervals
}
