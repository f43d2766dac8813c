// Works out an animal's figures from its history. They're medians, since any weight may be wrong.

import ./herd { Weighing }
import ./units { Millis }

const day_ms = 86_400_000

const weight_window_ms = 7 * day_ms
const gain_window_ms = 42 * day_ms
const shortest_gain_ms = 14 * day_ms

// With fewer, one wrong weight could pull the median outside the others.
const fewest_for_median = 3

spec fn is_this_week(entry: Weighing, now: Int) -> Bool {
  entry.grade is :good | :fair and now - 604_800_000 <= entry.at <= now
}

// Three usable weights in the week give a weight, with at least half of them on each side of it.
pub spec fn is_middle_weight(given: i32?, history: [Weighing], now: Int) -> Bool {
  week = history.filter(entry => is_this_week(entry, now))
  grams = given else return week.size < 3
  week.size >= 3
    and 2 * week.count(entry => entry.grams <= grams) >= week.size
    and 2 * week.count(entry => entry.grams >= grams) >= week.size
}

// **One wrong weight.** With two weights on each side, there's still one whichever is left out.
pub spec fn outvotes_any_one(given: i32?, history: [Weighing], now: Int) -> Bool {
  week = history.filter(entry => is_this_week(entry, now))
  grams = given else return true
  week.count(entry => entry.grams <= grams) >= 2 and week.count(entry => entry.grams >= grams) >= 2
}

// In grams.
pub fn weight(history: [Weighing], now: Millis) -> i32? {
  claim is_middle_weight(result, history, now)
  claim outvotes_any_one(result, history, now)

  weighings = usable(history, now, weight_window_ms)
  if weighings.size < fewest_for_median { return none }
  median_grams(weighings)
}

// In grams a day.
pub fn gain(history: [Weighing], now: Millis) -> i32? {
  var weighings = usable(history, now, gain_window_ms)
  third = weighings.size / 3
  if third < fewest_for_median { return none }

  // A restore or a clock that was set back can leave a history out of order. The sort is stable.
  weighings.sort_by(entry => entry.at)
  oldest = weighings.first_items(third)
  newest = weighings.last_items(third)
  elapsed_ms = median_time(newest) - median_time(oldest)
  if elapsed_ms < shortest_gain_ms { return none }

  change = Int(median_grams(newest)) - median_grams(oldest)
  i32(change * day_ms / elapsed_ms)
}

fn usable(history: [Weighing], now: Millis, window_ms: Millis) -> List<Weighing> {
  history.filter(entry => entry.grade is not :suspect and 0 <= now - entry.at <= window_ms)
}

fn median_grams(weighings: [Weighing]) -> i32 {
  require weighings.size > 0
  claim 2 * weighings.count(entry => entry.grams <= result) >= weighings.size
  claim 2 * weighings.count(entry => entry.grams >= result) >= weighings.size

  i32(median(weighings.map(entry => Int(entry.grams))))
}

fn median_time(weighings: [Weighing]) -> Millis {
  require weighings.size > 0

  median(weighings.map(entry => Int(entry.at)))
}

// Unlike `loads.median`, it has room for any time, and always rounds down.
fn median(take values: List<Int>) -> Int {
  require values.size > 0
  claim 2 * (old values).count(value => value <= result) >= old values.size
  claim 2 * (old values).count(value => value >= result) >= old values.size

  values.sort()
  Int((i128(values[(values.size - 1) / 2]) + values[values.size / 2]).floor_div(2))
}
