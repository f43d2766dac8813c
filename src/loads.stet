// Arithmetic on runs of loads.

import ./units { Load }

pub type Percent = Int where 0 <= it <= 100

pub fn share(load: Load, percent: Percent) -> Load { load * percent / 100 }

// Whether a value is no lower than the lowest load, and no higher than the highest.
pub spec fn is_amid(value: Int, loads: [Load]) -> Bool {
  (any low in loads { low <= value }) and (any high in loads { value <= high })
}

pub fn mean(loads: [Load]) -> Load {
  require loads.size > 0
  claim is_amid(result, loads)

  var total: i128 = 0
  spec low = loads.min() else 0
  spec high = loads.max() else 0
  for done, load in loads {
    invariant low * done <= total <= high * done

    total += load
  }

  Int(total / loads.size)
}

pub fn median(loads: [Load]) -> Load {
  require loads.size > 0
  claim is_amid(result, loads)

  sorted = loads.sorted()
  (sorted[(loads.size - 1) / 2] + sorted[loads.size / 2]) / 2
}

// The distance from the lowest load to the highest.
pub fn spread(loads: [Load]) -> Size {
  claim every high in loads {
    every low in loads { high - low <= result }
  }

  first = loads.first() else return 0
  var low = first, high = first
  for done, load in loads {
    invariant every earlier in loads[..done] { low <= earlier <= high }

    (low, high) = (min(low, load), max(high, load))
  }

  high - low
}

// The mean of each run of `width` loads.
pub fn moving_means(loads: [Load], width: Size) -> List<Load> {
  require 0 < width <= loads.size
  claim every level in result { is_amid(level, loads) }

  List.filled_by(loads.size - width + 1, start => mean(loads[start..start + width]))
}
