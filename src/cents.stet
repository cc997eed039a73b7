// Turns frequency ratios into cents with glibc's log2, and checks each answer with its exp2.
import ./libm { Libm }

// Intervals are whole millionths of a cent, so that all the arithmetic after this module is exact.
pub type Microcents = Int

pub const cent = 1_000_000
pub const octave = 1200 * cent

// Rounding to a microcent changes a ratio by up to 2.9 parts in 10^10.
const max_relative_error = 3.0e-10

pub type ConversionFailed {}

// This is false if either number is a NaN.
fn is_same_ratio(original: F64, converted_back: F64) -> Bool {
  (converted_back - original).abs() <= original * max_relative_error
}

pub fn from_ratios(ratios: [F64]) -> List<Microcents> {
  claim if succeeds { result.size == ratios.size }

  var intervals = List<Microcents>()
  for octaves in Libm.log2(ratios) {
    intervals.push((octaves * F64(octave)).round().to_int() else fail ConversionFailed {})
  }

  // Convert back from the rounded figures, since those are the ones that get used.
  converted_back = Libm.exp2(intervals.map(interval => F64(interval) / F64(octave)))
  if intervals.size != ratios.size or converted_back.size != ratios.size {
    fail ConversionFailed {}
  }

  for i, ratio in ratios {
    if not is_same_ratio(ratio, converted_back[i]) { fail ConversionFailed {} }
  }

  intervals
}
