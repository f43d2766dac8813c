import ./units { Millis, Tag }
import ./walks { Walk, loads_of }

// A crossing that tags fit from 500 to 5050, if it's one usual walk.
fn crossing_of(walks: [Walk]) -> Crossing {
  loads = loads_of(walks)
  end = 1000 + 50 * loads.size
  var crossing = Crossing {
    number: 1,
    start: 1000,
    end,
    tags_after: 499,
    rivals_after: 499,
    zero: 0,
    traced_from: 1000,
  }

  for load in loads { crossing.trace.add(load, 50) }
  crossing.trace.add(0, 500)
  crossing
}

fn judged(crossing: Crossing, heard: [(Millis, Tag)]) -> Verdict {
  var reads = Reads.new()
  for (at, tag) in heard { reads.add(at, tag) }
  reads.gather_until(crossing.end)
  verdict(crossing, reads, Herd.new(32), Settings {})
}

fn lone_cow() -> Crossing { crossing_of([Walk { sway: 0.0 }]) }

test "one tag gets the weight, however often it's read and whoever is read outside the crossing" {
  weighed = Verdict.weighed(Weight { tag: 7, grams: 450_000, grade: :good })
  expect judged(lone_cow(), [(each(500, 5050), 7)]) == weighed
  expect judged(lone_cow(), [(5051, 9), (3000, 7), (499, 8), (2000, 7), (2000, 7)]) == weighed
}

test "with no tag, nobody gets the weight" {
  expect judged(lone_cow(), []) == :rejected(:no_tag)
  expect judged(lone_cow(), [(499, 7), (5051, 7)]) == :rejected(:no_tag)
}

test "one read of a second tag outweighs any number of the first" {
  rival = each(500, 2000, 5050)
  expect judged(lone_cow(), [(2000, 7), (2100, 7), (rival, 0), (2200, 7)])
    == :rejected(:several_tags)
}

test "a tagged cow isn't given the weight of her untagged calf" {
  pair = crossing_of([Walk {}, Walk { grams: 90_000, start: 1500 }])
  expect judged(pair, [(2000, 7)]) == :rejected(:crowded)
}

test "a flaw rejects a crossing that looks perfect" {
  flawed = Crossing { ..lone_cow(), flaw: :interrupted }
  expect judged(flawed, [(2000, 7)]) == :rejected(:interrupted)
}
