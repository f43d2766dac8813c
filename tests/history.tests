// Each animal's history, from crossings and from `restore`.

import ../src/herd { Weighing }
import ../src/outcome { Weight }
import ../src/site { Settings }
import ../weigher as library { cross, daisy, good, hold, maisie, saved, started, take_verdicts }

test "a weight goes in its animal's history, and a rejected crossing in nobody's" {
  var weigher = started()
  cross(edit weigher, [daisy])
  hold(edit weigher, 0, 3000)
  cross(edit weigher, [daisy, maisie], 520_000)
  hold(edit weigher, 0, 3000)
  cross(edit weigher, [daisy], 1_300_000)
  hold(edit weigher, 0, 3000)
  expect take_verdicts(edit weigher) == [good(daisy), :rejected(:several_tags), :rejected(:crowded)]
  expect weigher.history(daisy) == [Weighing { at: 1020, grams: 500_000, grade: :good }]
  expect weigher.history(maisie).is_empty()
}

test "a weight that's far from a restored history is suspect" {
  var weigher = started()
  weigher.restore(0, saved(daisy, 410_000, :fair))
  cross(edit weigher, [daisy])
  hold(edit weigher, 0, 3000)
  expect take_verdicts(edit weigher)
    == [:weighed(Weight { tag: daisy, grams: 500_000, grade: :suspect })]
  expect weigher.history(daisy).map(entry => entry.grade) == [:fair, :suspect]
}

test "a full history loses its oldest weight, and the other animals keep theirs" {
  var weigher = started(Settings { history_size: 2 })
  weigher.restore(1, saved(maisie, 300_000))
  for at in 2..=4 { weigher.restore(at, saved(daisy, 490_000)) }

  cross(edit weigher, [daisy])
  hold(edit weigher, 0, 3000)
  expect weigher.history(daisy).map(entry => Int(entry.at)) == [4, 1020]
  expect weigher.history(maisie) == [Weighing { at: 1, grams: 300_000, grade: :good }]
}

test "the standard settings keep an animal's last 128 weights" {
  var weigher = started()
  for at in 0..140 { weigher.restore(at, saved(daisy, 500_000)) }

  expect weigher.history(daisy).size == 128
}

test "a weight that no crossing could have given isn't restored" {
  var weigher = started()
  expect weigher.restore(-1, saved(daisy, 1)) fails :negative_time
  expect weigher.restore(0, saved(daisy, 0)) fails :not_positive
  expect weigher.history(daisy).is_empty()
}
