// Why `cheapest` can't be beaten.
part of beating

spec fn nearest(measured: Reading, span: Span) -> Int {
  max(span.start, min(measured, span.end - 1))
}

// From the nearest pitch in a span, every step either way costs its full rate.
proof fn costs_from_nearest(measured: Reading, span: Span, pitch: Int) {
  require span.start <= pitch < span.end

  spec start = nearest(measured, span)
  claim filing.bronze(measured, pitch)
    == filing.bronze(measured, start)
      + raising_rate(measured) * max(pitch - start, 0)
      + lowering_rate(measured) * max(start - pitch, 0)
}

// Of two ways to share a change, the one that gives more to the cheaper key costs less.
proof fn cheaper_key_first(cheap: Int, dear: Int, a: Int, b: Int, rival_a: Int, rival_b: Int) {
  require 0 <= cheap <= dear and a + b <= rival_a + rival_b and b <= rival_b
  claim cheap * a + dear * b <= cheap * rival_a + dear * rival_b
}

// `target` has the least filing if it moves each key from its nearest pitch no further than
// `rival` does, or if it trades a move of the dearer key for one of the cheaper.
proof fn is_no_dearer(pair: Pair, lows: Span, highs: Span, target: Target, rival: Target) {
  require lows.has(target.low) and highs.has(target.high)
  require lows.has(rival.low) and highs.has(rival.high)

  spec low = nearest(pair.low, lows)
  spec high = nearest(pair.high, highs)
  spec widens = target.low <= low
    and target.high >= high
    and target.high - target.low <= rival.high - rival.low
    and if lowering_rate(pair.low) <= raising_rate(pair.high) {
      target.high <= max(rival.high, high)
    } else {
      target.low >= min(rival.low, low)
    }

  spec narrows = target.low >= low
    and target.high <= high
    and target.high - target.low >= rival.high - rival.low
    and if raising_rate(pair.low) <= lowering_rate(pair.high) {
      target.high >= min(rival.high, high)
    } else {
      target.low <= max(rival.low, low)
    }

  require widens or narrows

  claim bronze_for(pair, target) <= bronze_for(pair, rival)

  costs_from_nearest(pair.low, lows, rival.low)
  costs_from_nearest(pair.high, highs, rival.high)
  if widens {
    (low_rate, high_rate) = (lowering_rate(pair.low), raising_rate(pair.high))
    (drop, rise) = (low - target.low, target.high - high)
    (rival_drop, rival_rise) = (max(low - rival.low, 0), max(rival.high - high, 0))
    if low_rate <= high_rate {
      cheaper_key_first(low_rate, high_rate, drop, rise, rival_drop, rival_rise)
    } else {
      cheaper_key_first(high_rate, low_rate, rise, drop, rival_rise, rival_drop)
    }
  } else {
    (low_rate, high_rate) = (raising_rate(pair.low), lowering_rate(pair.high))
    (rise, drop) = (target.low - low, high - target.high)
    (rival_rise, rival_drop) = (max(rival.low - low, 0), max(high - rival.high, 0))
    if low_rate <= high_rate {
      cheaper_key_first(low_rate, high_rate, rise, drop, rival_rise, rival_drop)
    } else {
      cheaper_key_first(high_rate, low_rate, drop, rise, rival_drop, rival_rise)
    }
  }
}
