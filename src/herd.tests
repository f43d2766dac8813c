const day = 86_400_000

fn weight(kilos: Int, tag: Tag = 7) -> Weight {
  Weight { tag, grams: i32(kilos * 1000), grade: :good }
}

// A herd whose one animal had these weights on day 20.
fn herd_with(kilos: [Int], history_size: u16 = 32) -> Herd {
  var herd = Herd.new(history_size)
  for earlier in kilos { herd.record(20 * day, weight(earlier)) }
  herd
}

test "a history keeps the latest weights, oldest first" {
  expect herd_with([1, 2, 3], 2).history(7).map(entry => Int(entry.grams)) == [2000, 3000]
  expect herd_with([1, 2, 3], 0).history(7).is_empty()
  expect herd_with([1, 2, 3]).history(8).is_empty()
}

test "a change of over 10% is doubted, and a first weight isn't" {
  kilos = each(359, 360, 440, 441)
  expect herd_with([400]).doubts(21 * day, weight(kilos)) == (kilos is 359 | 441)
  expect not herd_with([400]).doubts(21 * day, weight(kilos, tag: 8))
}

test "one wrong weight casts no doubt on the next, and a real change is soon believed" {
  expect not herd_with([400, 520]).doubts(21 * day, weight(400))
  expect herd_with([500, 500, 500, 500, 500, 440, 440]).doubts(21 * day, weight(440))
  expect not herd_with([500, 500, 500, 500, 500, 440, 440, 440]).doubts(21 * day, weight(440))
}

test "only the last five weights are compared" {
  expect herd_with([440, 500, 500, 500, 440, 440]).doubts(21 * day, weight(440))
}

test "old weights don't outvote a recent one" {
  var herd = herd_with([280, 280, 280, 280])
  herd.record(40 * day, weight(510))
  expect herd.doubts(41 * day, weight(280))
}

test "weights over two weeks away aren't compared, even if a clock put them in the future" {
  expect herd_with([400]).doubts(each(6 * day, 34 * day), weight(500))
  expect not herd_with([400]).doubts(each(0, 34 * day + 1, Int.max_value()), weight(500))
}
