// When a crossing gets its outcome, and the times and settings that are refused.

import ../src/outcome { Outcome }
import ../src/site { Settings }
import ../weigher as library {
  Weigher, cross, daisy, good, hold, kept_read_count, maisie, started, take_verdicts, time_of,
}

test "a crossing's outcome is given once, when the tag delay has passed" {
  var weigher = started()
  cross(edit weigher, [daisy])
  hold(edit weigher, 0, 1960)
  expect weigher.next_outcome() is none
  hold(edit weigher, 0, 20)
  verdict = good(daisy)
  expect weigher.next_outcome()
    == Outcome { number: 1, start: 1020, end: 5020, tags_after: 519, zero: 0, verdict }
  hold(edit weigher, 0, 10_000)
  weigher.flush()
  expect weigher.next_outcome() is none
}

test "with no tag delay, the outcome comes with the sample that shows the crossing is over" {
  var weigher = started(Settings { tag_delay_ms: 0 })
  cross(edit weigher, [daisy])
  hold(edit weigher, 0, 440)
  expect weigher.push_sample(5519, 0) == :occupied and take_verdicts(edit weigher).is_empty()
  expect weigher.push_sample(5520, 0) == :empty and take_verdicts(edit weigher) == [good(daisy)]
}

test "one sample after a silence brings every outcome that's due, and no other" {
  var weigher = started(Settings { tag_delay_ms: 60_000 })
  for tag in [daisy, maisie, daisy] {
    cross(edit weigher, [tag])
    hold(edit weigher, 0, 1000)
  }

  // The crossings ended at 5020, 10_080 and 15_140.
  _ = weigher.push_sample(75_140, 0)
  expect take_verdicts(edit weigher) == [good(daisy), good(maisie)]
  weigher.push_tag(15_140, maisie)
  _ = weigher.push_sample(75_141, 0)
  expect take_verdicts(edit weigher) == [:rejected(:several_tags)]
}

test "an animal that camps by the reader blocks the platform, and its reads don't pile up" {
  var weigher = started()
  for second in 0..300 {
    state = weigher.push_sample(time_of(weigher), 400_000)
    expect state == if second <= 120 { :occupied } else { :blocked }
    weigher.push_tag(time_of(weigher), daisy)
    hold(edit weigher, 400_000, 1000)
  }

  expect kept_read_count(weigher) <= 2
  hold(edit weigher, 0, 3000)
  expect take_verdicts(edit weigher) == [:rejected(:too_long)] and weigher.zero() == 0
}

test "a bad time is refused, and a repeated one isn't" {
  var weigher = started()
  expect weigher.push_sample(-1, 0) fails :negative
  expect weigher.push_tag(Int.min_value(), daisy) fails :negative
  expect weigher.push_sample(999, 400_000) fails :out_of_order
  expect weigher.push_sample(1000, 0) == :empty
}

test "settings that could never weigh anything are refused" {
  expect Weigher.new(Settings {}, each(-50_001, 3_000_001)) fails :zero_out_of_range
  expect Weigher.new(Settings { detect_grams: each(-1, 0, 1_200_000) }, 0) fails :bad_threshold
}
