// Arithmetic on runs of loads.

import ./units { Load }

pub type Percent = Int where 0 <= it <= 100

pub fn share(load: Load, percent: Percent) -> Load { load * percent / 100 }

pub fn mean(loads: [Load]) -> Load {
  require loads.size > 0

  var total: i128 = 0
  for load in loads { total += load }
  Int(total / loads.size)
}

pub fn median(loads: [Load]) -> Load {
  require loads.size > 0

  sorted = loads.sorted()
  (sorted[(loads.size - 1) / 2] + sorted[loads.size / 2]) / 2
}

// The distance from the lowest load to the highest.
pub fn spread(loads: [Load]) -> Size {
  first = loads.first() else return 0
  var low = first, high = first
  for load in loads { (low, high) = (min(low, load), max(high, load)) }
  high - low
}

// The mean of each run of `width` loads.
pub fn moving_means(loads: [Load], width: Size) -> List<Load> {
  require 0 < width <= loads.size

  List.filled_by(loads.size - width + 1, start => mean(loads[start..start + width]))
}
