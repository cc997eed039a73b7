// A pair of keys as it was measured, which is all that the search knows of a row.
import ./ruler { Centihertz, Reading }

// Two matching keys. `low` is on the pengumbang and `high` is on the pengisep, whichever of them
// measures higher today. A skipped pair can't be filed, but it's still part of the scale.
pub data Pair { low: Reading, high: Reading, is_skipped: Bool = false }

// The beat as it was measured. It's negative if the keys have crossed.
pub fn Pair.beat(self) -> Centihertz { @high - @low }
