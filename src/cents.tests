// These tests call the real glibc, except where they plant a wrong answer.

test "well-known intervals" {
  expect from_ratios([1.0, 2.0, 0.5, 1.5, 1.25])
    == [0, 1_200_000_000, -1_200_000_000, 701_955_001, 386_313_714]
  expect from_ratios([]).is_empty()
}

test "a ratio that has no logarithm is refused" {
  expect from_ratios([each(0.0, -1.0, F64.infinity())]) fails ConversionFailed {}
}

test "exp2 catches a log2 that's off by two millionths of a cent, in any position" {
  var answers: List<F64> = [1.0, 2.0, 3.0]
  answers[each(0..3)] += each(-2.0, 2.0) / F64(octave)
  Libm.log2.answer_next(answers)
  expect from_ratios([2.0, 4.0, 8.0]) fails ConversionFailed {}
}

test "an answer of the wrong length is refused" {
  Libm.log2.answer_next([1.0])
  expect from_ratios([2.0, 4.0]) fails ConversionFailed {}

  Libm.exp2.answer_next([2.0])
  expect from_ratios([2.0, 4.0]) fails ConversionFailed {}
}

test "a NaN from exp2 doesn't pass for a match" {
  Libm.exp2.answer_next([F64.infinity() - F64.infinity()])
  expect from_ratios([2.0]) fails ConversionFailed {}
}

test "exp2 catches right figures that are in each other's places" {
  Libm.log2.answer_next([2.0, 1.0])
  expect from_ratios([2.0, 4.0]) fails ConversionFailed {}
}
