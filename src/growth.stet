// Works out an animal's figures from its history. They're medians, since any weight may be wrong.

import ./herd { Weighing }
import ./units { Millis }

const day_ms = 86_400_000

const weight_window_ms = 7 * day_ms
const gain_window_ms = 42 * day_ms
const shortest_gain_ms = 14 * day_ms

// With fewer, one wrong weight could pull the median outside the others.
const fewest_for_median = 3

// In grams.
pub fn weight(history: [Weighing], now: Millis) -> i32? {
  weighings = usable(history, now, weight_window_ms)
  if weighings.size < fewest_for_median { return none }
  median_grams(weighings)
}

// In grams a day.
pub fn gain(history: [Weighing], now: Millis) -> i32? {
  var weighings = usable(history, now, gain_window_ms)
  third = weighings.size / 3
  if third < fewest_for_median { return none }

  // A restore or a clock that was set back can leave a history out of order. The sort is stable.
  weighings.sort_by(entry => entry.at)
  oldest = weighings.first_items(third)
  newest = weighings.last_items(third)
  elapsed_ms = median_time(newest) - median_time(oldest)
  if elapsed_ms < shortest_gain_ms { return none }

  change = Int(median_grams(newest)) - median_grams(oldest)
  i32(change * day_ms / elapsed_ms)
}

fn usable(history: [Weighing], now: Millis, window_ms: Millis) -> List<Weighing> {
  history.filter(entry => entry.grade is not :suspect and 0 <= now - entry.at <= window_ms)
}

fn median_grams(weighings: [Weighing]) -> i32 {
  require weighings.size > 0

  i32(median(weighings.map(entry => Int(entry.grams))))
}

fn median_time(weighings: [Weighing]) -> Millis {
  require weighings.size > 0

  median(weighings.map(entry => Int(entry.at)))
}

// Unlike `loads.median`, it has room for any time, and always rounds down.
fn median(take values: List<Int>) -> Int {
  require values.size > 0

  values.sort()
  Int((i128(values[(values.size - 1) / 2]) + values[values.size / 2]).floor_div(2))
}
