// Works out an animal's figures from its history. They're medians, since any weight may be wrong.

import ./herd { Weighing }
import ./units { Millis }

const day_ms = 86_400_000

const weight_window_ms = 7 * day_ms

// With fewer, one wrong weight could pull the median outside the others.
const fewest_for_median = 3

// In grams.
pub fn weight(history: [Weighing], now: Millis) -> i32? {
  weighings = usable(history, now, weight_window_ms)
  if weighings.size < fewest_for_median { return none }
  median_grams(weighings)
}

fn usable(history: [Weighing], now: Millis, window_ms: Millis) -> List<Weighing> {
  history.filter(entry => entry.grade is not :suspect and 0 <= now - entry.at <= window_ms)
}

fn median_grams(weighings: [Weighing]) -> i32 {
  require weighings.size > 0

  i32(median(weighings.map(entry => Int(entry.grams))))
}

// Unlike `loads.median`, it has room for any time, and always rounds down.
fn median(take values: List<Int>) -> Int {
  require values.size > 0

  values.sort()
  Int((i128(values[(values.size - 1) / 2]) + values[values.size / 2]).floor_div(2))
}
