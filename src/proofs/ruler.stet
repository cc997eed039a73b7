// Why the ruler is long enough: from 0 to 1, 2^x is at most 1 + x. Here x is r / n.
part of ruler

// The curve of a^(k + 1) lies above its tangent at b.
proof fn above_tangent(a: Int, b: Int, k: Int) {
  require a >= 1 and b >= 1 and k >= 0
  claim a.power(k + 1) >= b.power(k) * ((k + 1) * a - k * b)

  if k > 0 {
    above_tangent(a, b, k - 1)
    spec rest = b.power(k - 1)
    prove k * rest * (a - b) * (a - b) >= 0
  }
}

// (1 + r / n)^n is 2^r when n is r, and grows with n.
proof fn below_chord(r: Int, n: Int) {
  require 0 <= r <= n
  claim Int(2).power(r) * n.power(n) <= (n + r).power(n)
  decreases n

  if r == n {
    power_of_product(2, n, n)
  } else if r > 0 {
    spec k = n - 1
    below_chord(r, k)
    above_tangent(k * (n + r), n * (k + r), k)
    power_of_product(k, n + r, n)
    power_of_product(n, k + r, k)
    prove k * k.power(k) * (n + r).power(n) >= n.power(k) * (k + r).power(k) * (k * n)
    prove k.power(k) * (n + r).power(n) >= n.power(k) * (k + r).power(k) * n
    prove n.power(n) == n * n.power(k)
    prove k.power(k) * (n + r).power(n) >= k.power(k) * (Int(2).power(r) * n.power(n))
  }
}

proof fn power_keeps_order(low: Int, high: Int, n: Int) {
  require 1 <= low < high and n >= 1
  claim low.power(n) < high.power(n)
}

proof fn ratio_is_below_chord(lower: Int, upper: Int, r: Int, n: Int) {
  require lower >= 1 and upper >= 1 and 0 <= r <= n and n >= 1
  require upper.power(n) <= Int(2).power(r) * lower.power(n)
  claim upper * n <= lower * (n + r)

  below_chord(r, n)
  power_of_product(upper, n, n)
  power_of_product(lower, n + r, n)
  if upper * n > lower * (n + r) { power_keeps_order(lower * (n + r), upper * n, n) }
}

proof fn reach_is_below_chord(lower: Int, upper: Int, reach: Allowance) {
  require lower >= 1 and upper >= 1
  claim if is_at_most_above(lower, upper, reach) {
    upper * cents.octave <= lower * (cents.octave + reach)
  }

  if is_at_most_above(lower, upper, reach) {
    ratio_is_below_chord(lower, upper, reach, cents.octave)
  }
}

proof fn reaches_far_enough(ruler: Ruler, lowest: Reading, highest: Reading, reach: Allowance) {
  require ruler.first <= lowest * cents.octave / (cents.octave + reach)
  require ruler.first + ruler.marks.size > highest * (cents.octave + reach) / cents.octave
  claim every measured in lowest..=highest { ruler.covers(measured, reach) }

  prove every measured in lowest..=highest { ruler.covers(measured, reach) } by {
    prove every pitch: Int {
      if pitch > 0
          and is_at_most_above(measured, pitch, reach)
          and is_at_most_above(pitch, measured, reach) {
        ruler.has(pitch)
      }
    } by {
      reach_is_below_chord(measured, pitch, reach)
      reach_is_below_chord(pitch, measured, reach)
    }
  }
}
