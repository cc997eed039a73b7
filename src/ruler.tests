import ./cents { cent, octave }

test "shifts are the usual cents" {
  ruler = Ruler.around(44_000, 44_000, octave)
  expect ruler.shift(44_000, 88_000) == octave
  expect ruler.shift(44_000, 22_000) == -octave
  expect ruler.shift(44_000, 66_000) / 1000 == 701_955
}

test "ten cents either side of 440 Hz is 437.47 to 442.54 Hz" {
  ruler = Ruler.around(44_000, 44_000, 20 * cent)
  expect ruler.reached(44_000, -10 * cent, 10 * cent) == Span { start: 43_747, end: 44_255 }
  expect ruler.reached(44_000, 0, 0) == Span { start: 44_000, end: 44_001 }
  expect not ruler.reached(44_000, 1, 2).has(each(44_000, 44_001))
}

// This uses Stet's own logarithm, and not glibc's.
fn cents_between(from: Int, to: Int) -> F64 { 1200.0 * (F64(to) / F64(from)).ln() / F64(2).ln() }

test "the ruler has every pitch that's within reach" {
  reading = each(2000, 2001, 13_579, 250_000)
  reach = each(0, 1, 25, 600, 1199, 1200)
  ruler = Ruler.around(reading, reading, reach * cent)
  expect ruler.has(reading)
  expect cents_between(ruler.first - 1, reading) > F64(reach)
  expect cents_between(reading, ruler.first + ruler.marks.size) > F64(reach)
}

// The proofs rely on glibc's exp2, so this compares the figures with another logarithm.
test "each figure is its pitch's distance from 1 Hz, to the nearest millionth of a cent" {
  reading = each(2000, 13_579, 2_000_000)
  ruler = Ruler.around(reading, reading, 5 * cent)
  for step, mark in ruler.marks {
    expect (F64(mark) - cents_between(100, ruler.first + step) * 1.0e6).abs() < 0.501
  }
}

test "the longest ruler passes its checks" {
  ruler = Ruler.around(2000, 2_000_000, octave)
  expect ruler.has(1000) and ruler.has(4_000_000)
}
