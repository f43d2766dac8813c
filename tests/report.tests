// The weights and gains in a report.

import ../src/muster { Animal, Report }
import ../src/units { Tag }
import ../src/walks { flat_walk }
import ../weigher as library {
  SavedWeight, Weigher, day, feed, good, lone_cow, sampled, saved, standard_settings, take_verdicts,
}

const nine_days = [0, 1, 2, 7, 8, 9, 14, 15, 16]
const growing_kilos = [400, 401, 402, 404, 404, 404, 408, 411, 250]

// A time and a weight for each of the nine days.
fn on_nine_days(tag: Tag, kilos: [Int]) -> List<(Int, SavedWeight)> {
  List.filled_by(9, i => (nine_days[i] * day, saved(tag, i32(kilos[i] * 1000))))
}

fn restored_from(records: [(Int, SavedWeight)]) -> Weigher {
  var weigher = Weigher.new(standard_settings(), 0)
  for (at, weight) in records { weigher.restore(at, weight) }
  weigher
}

test "a weight counts in a report as soon as it's judged, whether or not its outcome is taken" {
  var weigher = Weigher.new(standard_settings(), 0)
  weigher.set_last_seen(3000, 9)
  feed(edit weigher, lone_cow(0, 8980), [(3000, 7)])
  feed(edit weigher, sampled(9000, 16_980, at => flat_walk(520_000, 9000, at)), [(11_000, 7)])
  feed(edit weigher, sampled(17_000, 22_980, at => flat_walk(510_000, 17_000, at)), [(19_000, 7)])
  expect weigher.report(22_980).animals[0] is Animal { tag: 7, last_seen: 19_000, grams: none, .. }
  _ = weigher.push_sample(23_000, 0)
  expect weigher.report(23_000).animals[0].grams == 510_000
  expect take_verdicts(edit weigher) == [good(7, 500_000), good(7, 520_000), good(7, 510_000)]
}

test "the reported weight leaves out what's suspect, in the future or over 7 days old" {
  var weigher = Weigher.new(standard_settings(), 0)
  weigher.restore(day, saved(7, 500_000))
  weigher.restore(2 * day, saved(7, 280_000, :suspect))
  weigher.restore(3 * day, saved(7, 510_001, :fair))
  weigher.restore(4 * day, saved(7, 490_000))
  weigher.restore(5 * day, saved(7, 900_000))
  expect weigher.report(3 * day).animals[0].grams is none
  expect weigher.report(4 * day).animals[0].grams == 500_000
  expect weigher.report(8 * day).animals[0].grams == 505_000
  expect weigher.report(8 * day + 1).animals[0].grams == 510_001
}

test "a gain needs nine weights in 42 days, which may be restored in either order" {
  records = on_nine_days(7, growing_kilos)
  weigher = restored_from(each(records, records.reversed()))
  expect weigher.report(16 * day).animals
    == [Animal { tag: 7, last_seen: 16 * day, is_overdue: false, grams: 406_000, gain: 500 }]
  expect weigher.report(42 * day).animals
    == [Animal { tag: 7, last_seen: 16 * day, is_overdue: true, grams: none, gain: 500 }]
  expect weigher.report(42 * day + 1).animals[0].gain is none
}

test "a gain needs its median times to be a full 14 days apart" {
  var records = on_nine_days(7, growing_kilos)
  records[7].0 = 15 * day - 1
  expect restored_from(records).report(16 * day).animals[0].gain is none
}

test "the herd's means are over the animals that have each figure, overdue or not" {
  wasting_kilos = [300, 300, 300, 298, 298, 298, 288, 288, 288]
  var weigher = restored_from(on_nine_days(8, wasting_kilos) + on_nine_days(7, growing_kilos))
  long_tag: Tag = 18_446_744_073_709_551_615
  weigher.set_last_seen(0, long_tag)
  expect weigher.report(16 * day) == Report {
    animals: [
      Animal { tag: 7, last_seen: 16 * day, is_overdue: false, grams: 406_000, gain: 500 },
      Animal { tag: 8, last_seen: 16 * day, is_overdue: false, grams: 288_000, gain: -857 },
      Animal { tag: long_tag, last_seen: 0, is_overdue: true, grams: none, gain: none },
    ],
    head_count: 3,
    overdue_count: 1,
    mean_grams: 347_000,
    mean_gain: -178,
  }

  later = weigher.report(19 * day)
  expect later.overdue_count == 3 and later.mean_grams == 348_000 and later.mean_gain == -178
}

test "more weights than a history holds have to be restored oldest first" {
  records = List.filled_by(200, i => ((i + 1) * day, saved(7, i32(400_500 + 500 * i))))
  animal = Animal { tag: 7, last_seen: 200 * day, is_overdue: false, grams: 498_250, gain: 500 }
  expect restored_from(records).report(200 * day).animals == [animal]
  expect restored_from(records.reversed()).report(200 * day).animals
    == [Animal { ..animal, grams: none, gain: none }]
}
