const day = 86_400_000

fn weighed(at: Int, grams: Int) -> Weighing { Weighing { at, grams: i32(grams), grade: :good } }

test "two weights give none, and three their middle one" {
  expect weight([weighed(0, 5), weighed(0, 1)], 0) is none
  expect weight([weighed(0, 5), weighed(0, 1), weighed(0, 2)], 0) == 2
}

test "the heaviest weights at the latest time have a median" {
  now = Int.max_value()
  history = [0, 0, 1, 1].map(less => weighed(now, i32.max_value() - less))
  expect weight(history, now) == i32.max_value() - 1
}
