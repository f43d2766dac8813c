// Who is on the roll, when each was last seen, and who is overdue.

import ../src/muster { Report }
import ../src/site { Settings }
import ../weigher as library {
  SavedWeight, Weigher, cross, daisy, day, feed, good, hold, last_seen_of, lone_cow, maisie, saved,
  sightings, standard_settings, started, take_verdicts,
}

test "an animal was last seen at its latest read or restored weight, even a suspect one" {
  var weigher = started(Settings { history_size: each(0, 2) })
  weigher.push_tag(100, daisy)
  weigher.restore(50, saved(daisy, 500_000))
  expect last_seen_of(weigher, daisy) == 100
  weigher.restore(200, saved(daisy, 280_000, :suspect))
  weigher.push_tag(150, daisy)
  weigher.flush()
  expect last_seen_of(weigher, daisy) == 200
  expect last_seen_of(weigher, maisie) is none
}

test "a read that's too late puts nobody on the roll" {
  var weigher = started()
  cross(edit weigher, [daisy])
  hold(edit weigher, 0, 3000)
  expect weigher.push_tag(4000, each(daisy, maisie)) fails :too_late
  expect last_seen_of(weigher, daisy) == 3000 and last_seen_of(weigher, maisie) is none
}

test "a last-seen time that's set back stays so through a waiting weight, until the next read" {
  var weigher = started()
  cross(edit weigher, [daisy])
  weigher.set_last_seen(10, daisy)
  hold(edit weigher, 0, 3000)
  expect take_verdicts(edit weigher) == [good(daisy)] and last_seen_of(weigher, daisy) == 10
  weigher.push_tag(9000, daisy)
  expect last_seen_of(weigher, daisy) == 9000
}

test "setting last seen doesn't name a crossing" {
  var weigher = started()
  weigher.set_last_seen(3000, daisy)
  cross(edit weigher, [])
  hold(edit weigher, 0, 3000)
  expect take_verdicts(edit weigher) == [:rejected(:no_tag)]
    and last_seen_of(weigher, daisy) == 3000
}

test "nothing that's refused puts an animal in a report" {
  var weigher = Weigher.new(standard_settings(), 0)
  expect weigher.report(-1) fails :negative
  expect weigher.set_last_seen(-1, 7) fails :negative
  expect weigher.push_tag(-1, 7) fails :negative
  expect weigher.restore(0, SavedWeight { tag: 7, grams: 500_000, grade: 3 }) fails :unknown_grade
  _ = weigher.push_sample(0, 0)
  expect weigher.push_tag(60_001, 7) fails :too_early
  expect weigher.report(0)
    == Report { animals: [], head_count: 0, overdue_count: 0, mean_grams: none, mean_gain: none }
}

test "animals that were read and never weighed are reported, and overdue after 48 hours" {
  var weigher = Weigher.new(standard_settings(), 0)
  weigher.push_tag(3500, 9)
  weigher.push_tag(100, 3)
  weigher.push_tag(50, 3)
  feed(edit weigher, lone_cow(0, 8000), [(3000, 7)])
  weigher.flush()
  expect take_verdicts(edit weigher) == [:rejected(:several_tags)]
  expect sightings(weigher, 172_803_000) == [(3, 100, true), (7, 3000, false), (9, 3500, false)]
  expect sightings(weigher, 172_803_001) == [(3, 100, true), (7, 3000, true), (9, 3500, false)]

  report = weigher.report(172_803_000)
  expect report.head_count == 3 and report.overdue_count == 1
  for animal in report.animals {
    expect animal.grams is none and animal.gain is none
    expect weigher.history(animal.tag).is_empty()
  }
}

test "an animal that was last seen far in the future is overdue, until that's put right" {
  var weigher = Weigher.new(standard_settings(), 0)
  weigher.push_tag(10 * day, 7)
  weigher.push_tag(day, 7)
  expect sightings(weigher, day) == [(7, 10 * day, true)]
  weigher.set_last_seen(day, 7)
  expect sightings(weigher, day) == [(7, day, false)]
}

test "overdue_ms is the limit in both directions" {
  limit = each(0, 1000, 60 * day)
  var weigher = started(Settings { overdue_ms: u64(limit) })
  weigher.set_last_seen(100 * day, 7)
  direction = each(-1, 1)
  expect weigher.report(100 * day + direction * limit).overdue_count == 0
  expect weigher.report(100 * day + direction * (limit + 1)).overdue_count == 1
}
