const day = 86_400_000

fn weighed(at: Int, grams: Int) -> Weighing { Weighing { at, grams: i32(grams), grade: :good } }

test "two weights give none, and three their middle one" {
  expect weight([weighed(0, 5), weighed(0, 1)], 0) is none
  expect weight([weighed(0, 5), weighed(0, 1), weighed(0, 2)], 0) == 2
}

test "the heaviest weights at the latest time have a median" {
  now = Int.max_value()
  history = [0, 0, 1, 1].map(less => weighed(now, i32.max_value() - less))
  expect weight(history, now) == i32.max_value() - 1
}

// Three weights of `from` grams at time 0, and six of `to` grams at `at`.
fn step_up(from: Int, to: Int, at: Int) -> List<Weighing> {
  List.filled(3, weighed(0, from)) + List.filled(6, weighed(at, to))
}

test "a gain counts fractions of a day and rounds toward zero, and 0 isn't none" {
  at = 14 * day + day / 2
  expect gain(step_up(400_000, 410_000, at), at) == 689
  expect gain(step_up(410_000, 400_000, at), at) == -689
  expect gain(step_up(400_000, each(399_999, 400_000), at), at) == 0
}

test "weights that tie in time fall into thirds in the history's order" {
  // The oldest third is 1400, 1400 and 2800, and the newest is 4200, 2800 and 2800.
  early = [1400, 2800, 1400, 1, 1].map(grams => weighed(0, grams))
  late = [9000, 9000, 9000, 4200, 2800, 2800].map(grams => weighed(14 * day, grams))
  expect gain(each(early + late, late + early), 14 * day) == 100
}

test "the largest change at the latest times has a gain" {
  now = Int.max_value()
  history =
    List.filled(6, weighed(now - 14 * day, 1)) + List.filled(6, weighed(now, i32.max_value()))
  expect gain(history, now) == 153_391_689
}
