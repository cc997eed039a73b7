// Estimates how much bronze comes off a key when its pitch is changed.
//
// A key is taken to be a bar that weighs 1 kg at 300 Hz, and half as much for each octave up.
// Filing its ends raises it: 1% of pitch takes about 1/2% of its weight. Scraping under its middle
// lowers it: 1% of pitch takes about 1/3% of its weight.
import ./ruler { Centihertz, Reading }

pub type Nanograms = Int

// A key's weight times its pitch: 1 kg in nanograms, by 300 Hz in centihertz.
const weight_by_pitch = 1_000_000_000_000 * 30_000

// The bronze that it takes to raise or lower a key by one centihertz.
pub fn raising_rate(measured: Reading) -> Nanograms { weight_by_pitch / 2 / (measured * measured) }
pub fn lowering_rate(measured: Reading) -> Nanograms { weight_by_pitch / 3 / (measured * measured) }

// The code and the claims share those rates, so this ties them to README.md's formula. A centihertz
// is 1 / measured of the pitch, and takes a half or a third as much of the weight.
pub proof fn rates_follow_the_weight(measured: Reading) {
  spec kilogram = 1_000_000_000_000
  spec weight = kilogram * 300 * 100 / measured
  claim raising_rate(measured) == weight / measured / 2
  claim lowering_rate(measured) == weight / measured / 3
}

// The estimate as claims use it, for any target.
pub spec fn bronze(measured: Reading, target: Int) -> Int {
  raising_rate(measured) * max(target - measured, 0)
    + lowering_rate(measured) * max(measured - target, 0)
}

pub fn estimate(measured: Reading, target: Centihertz) -> Nanograms {
  claim result == bronze(measured, target)

  // No change of pitch is free.
  claim if target == measured { result == 0 } else { result > 0 }

  if target >= measured {
    raising_rate(measured) * (target - measured)
  } else {
    lowering_rate(measured) * (measured - target)
  }
}

test "1% of a 1 kg key's pitch takes 5 g to raise, or 3.3 g to lower" {
  expect estimate(30_000, 30_300) / 1_000_000 == 4999
  expect estimate(30_000, 29_700) / 1_000_000 == 3333
  expect estimate(30_000, 30_000) == 0
}
