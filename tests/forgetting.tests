// Taking a tag off the roll, and what that does to its reads.

import random
import ../src/herd { Weighing }
import ../src/muster { Animal, Report }
import ../src/outcome { Verdict }
import ../src/units { Tag }
import ../weigher as library {
  Weigher, day, feed, good, lone_cow, saved, sightings, standard_settings, take_verdicts,
}

const walk_weighing = Weighing { at: 1000, grams: 500_000, grade: :good }

// A slow model of the walk's verdict, from every tag that was read during it, and those of them
// that were read since they were last forgotten.
fn expected_verdict(ever_read: Set<Tag>, still_read: Set<Tag>) -> Verdict {
  tag = still_read.keys().first() else return :rejected(:no_tag)
  if ever_read.size == 1 { good(tag) } else { :rejected(:several_tags) }
}

test "a forgotten tag leaves the report and loses its history, and the other animals don't" {
  var weigher = Weigher.new(standard_settings(), 0)
  for days in 1..=3 {
    weigher.restore(days * day, saved(7, 500_000))
    weigher.restore(days * day, saved(8, 300_000))
  }

  weigher.set_last_seen(0, 9)
  expect weigher.report(3 * day)
    is Report { head_count: 3, overdue_count: 1, mean_grams: some(400_000), .. }

  // The second time, neither tag is on the roll.
  rounds: List<List<Tag>> = [[7, 9], [7, 5]]
  for tags in rounds {
    for tag in tags { weigher.forget(tag) }
    expect weigher.report(3 * day) == Report {
      animals: [
        Animal { tag: 8, last_seen: 3 * day, is_overdue: false, grams: 300_000, gain: none },
      ],
      head_count: 1,
      overdue_count: 0,
      mean_grams: 300_000,
      mean_gain: none,
    }

    expect weigher.history(7).is_empty()
    expect weigher.history(8)
      == [1, 2, 3].map(days => Weighing { at: days * day, grams: 300_000, grade: :good })
  }
}

test "a forgotten tag comes back as a new animal, whatever its old weights and last seen" {
  var weigher = Weigher.new(standard_settings(), 0)
  for _ in 0..3 { weigher.restore(0, saved(7, 300_000)) }
  weigher.set_last_seen(10 * day, 7)
  weigher.forget(7)
  feed(edit weigher, lone_cow(0, 8000), [(3000, 7)])
  expect take_verdicts(edit weigher) == [good(7)] and weigher.history(7) == [walk_weighing]
  expect sightings(weigher, 8000) == [(7, 3000, false)]
}

test "a tag that's forgotten before its crossing has an outcome gets no weight" {
  var weigher = Weigher.new(standard_settings(), 0)
  forget_at = each(3500, 6980)
  feed(edit weigher, lone_cow(0, forget_at), [(3000, 7)])
  weigher.forget(7)
  feed(edit weigher, lone_cow(forget_at + 20, 8000))
  expect take_verdicts(edit weigher) == [:rejected(:no_tag)]
  expect weigher.history(7).is_empty() and sightings(weigher, 8000).is_empty()
}

test "an outcome that's ready keeps its weight when its tag is forgotten" {
  var weigher = Weigher.new(standard_settings(), 0)
  feed(edit weigher, lone_cow(0, 7000), [(3000, 7)])
  weigher.forget(7)
  feed(edit weigher, lone_cow(7020, 8000))
  expect take_verdicts(edit weigher) == [good(7)]
  expect weigher.history(7).is_empty() and sightings(weigher, 8000).is_empty()
}

test "a tag that's forgotten and read again in one crossing gets its weight" {
  var weigher = Weigher.new(standard_settings(), 0)
  feed(edit weigher, lone_cow(0, 3500), [(3000, 7)])
  weigher.forget(7)
  weigher.push_tag(3500, 7)
  feed(edit weigher, lone_cow(3520, 8000))
  expect take_verdicts(edit weigher) == [good(7)] and weigher.history(7) == [walk_weighing]
  expect sightings(weigher, 8000) == [(7, 3500, false)]
}

test "a new read may have the time of a void one, and is void too if it's forgotten again" {
  var weigher = Weigher.new(standard_settings(), 0)
  feed(edit weigher, lone_cow(0, 3500), [(3000, 7)])
  weigher.forget(7)
  weigher.push_tag(3000, 7)
  is_forgotten_again = each(false, true)
  if is_forgotten_again { weigher.forget(7) }
  feed(edit weigher, lone_cow(3520, 8000))
  if is_forgotten_again {
    expect take_verdicts(edit weigher) == [:rejected(:no_tag)]
    expect sightings(weigher, 8000).is_empty()
  } else {
    expect take_verdicts(edit weigher) == [good(7)]
    expect sightings(weigher, 8000) == [(7, 3000, false)]
  }
}

test "a forgotten tag's read names no weight, even if it came ahead of its samples" {
  var weigher = Weigher.new(standard_settings(), 0)
  weigher.push_tag(3000, 7)
  weigher.forget(7)
  feed(edit weigher, lone_cow(0, 8000))
  expect take_verdicts(edit weigher) == [:rejected(:no_tag)] and sightings(weigher, 8000).is_empty()
}

test "enrolling a forgotten tag again doesn't bring back its reads" {
  var weigher = Weigher.new(standard_settings(), 0)
  feed(edit weigher, lone_cow(0, 3500), [(3000, 7)])
  weigher.forget(7)
  match each(0..3) {
    0 => weigher.push_tag(100, 7)
    1 => weigher.restore(100, saved(7, 500_000))
    else => weigher.set_last_seen(100, 7)
  }

  feed(edit weigher, lone_cow(3520, 8000))
  expect take_verdicts(edit weigher) == [:rejected(:no_tag)]
  expect sightings(weigher, 8000) == [(7, 100, false)]
}

test "forgetting a stray doesn't give its weight to a bystander, whenever that's read" {
  var weigher = Weigher.new(standard_settings(), 0)
  is_read_first = each(false, true)
  reads: List<(Int, Tag)> = if is_read_first { [(3000, 8), (3000, 7)] } else { [(3000, 7)] }
  feed(edit weigher, lone_cow(0, 3500), reads)
  weigher.forget(7)
  if not is_read_first { weigher.push_tag(3000, 8) }
  feed(edit weigher, lone_cow(3520, 8000))
  expect take_verdicts(edit weigher) == [:rejected(:several_tags)] and weigher.history(8).is_empty()
  expect sightings(weigher, 8000) == [(8, 3000, false)]
}

test "a crossing whose tags are both forgotten has no tag, even if it's a flush that judges it" {
  var weigher = Weigher.new(standard_settings(), 0)
  feed(edit weigher, lone_cow(0, 6000), [(3000, 7), (3000, 8)])
  weigher.forget(7)
  weigher.forget(8)
  weigher.flush()
  expect take_verdicts(edit weigher) == [:rejected(:no_tag)] and sightings(weigher, 8000).is_empty()
}

test "forgetting a tag that was read outside a crossing doesn't cost that crossing its weight" {
  var weigher = Weigher.new(standard_settings(), 0)
  weigher.push_tag(each(499, 4981), 8)
  feed(edit weigher, lone_cow(0, 3500), [(3000, 7)])
  weigher.forget(8)
  feed(edit weigher, lone_cow(3520, 8000))
  expect take_verdicts(edit weigher) == [good(7)] and weigher.history(7) == [walk_weighing]
}

test "tags may be enrolled and forgotten in any order, before, in or after a crossing" (seed: u32) {
  var rng = random.new(seed), weigher = Weigher.new(standard_settings(), 0)
  var ever_read = Set<Tag>(), still_read = Set<Tag>(), verdict: Verdict? = none
  var last_seen = Map<Tag, Int>(), histories = Map<Tag, List<Weighing>>()
  for now in 0..=8000 by 500 {
    feed(edit weigher, lone_cow(max(now - 480, 0), now))
    if now == 7000 {
      verdict = expected_verdict(ever_read, still_read)
      if verdict is some(:weighed(weight)) {
        histories.get_or_insert(weight.tag, []).push(walk_weighing)
      }
    }

    tag = Tag(rng.below(3))
    at = rng.between(if now < 7000 { 0 } else { 4981 }, 8000)
    match rng.below(6) {
      0 | 1 => {
        weigher.push_tag(at, tag)
        last_seen[tag] = max(at, last_seen.get(tag) else at)
        if 500 <= at <= 4980 {
          ever_read.add(tag)
          still_read.add(tag)
        }
      }
      2 => {
        weigher.restore(at, saved(tag, 490_000))
        last_seen[tag] = max(at, last_seen.get(tag) else at)
        histories.get_or_insert(tag, []).push(Weighing { at, grams: 490_000, grade: :good })
      }
      3 => {
        weigher.set_last_seen(at, tag)
        last_seen[tag] = at
      }
      else => {
        weigher.forget(tag)
        last_seen.swap_remove(tag)
        histories.swap_remove(tag)
        still_read.swap_remove(tag)
      }
    }

    expect sightings(weigher, now) == last_seen.map((known, time) => (known, time, false)).sorted()
    for known in Tag(0)..3 {
      expect weigher.history(known) == (histories.get(known) else [])
    }
  }

  expect take_verdicts(edit weigher) is [given] and given == verdict
}
