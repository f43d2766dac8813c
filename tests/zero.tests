// How the zero follows mud, and how the host puts it right.

import random
import ../src/herd { Weighing }
import ../src/outcome { Outcome }
import ../src/units { Tag }
import ../src/walks { Walk, flat_walk }
import ../weigher as library {
  Weigher, cross, daisy, feed, good, hold, lone_cow, sampled, saved, standard_settings, started,
  state_of, take_verdicts, time_of,
}

// Walks an animal over and waits for `gap_ms`. It finds `mud` there, and leaves `dropped` more.
fn Weigher.cross_muddily(edit self, walk: Walk, mud: Int, dropped: Int, gap_ms: Int, period: Int) {
  start = time_of(self)
  end = start + (walk.end() + gap_ms).round_up(period)
  @push_tag(start + 1000, Tag(start))
  samples = sampled(start + period, end, at => mud + muddy_load(walk, dropped, at - start), period)
  feed(edit self, samples)
}

// The load of an animal that drops mud evenly as it walks.
fn muddy_load(walk: Walk, dropped: Int, at: Int) -> Int {
  walk.load_at(at) + dropped * min(at, walk.end()) / walk.end()
}

// When an animal steps on. The first 300 come nose to tail in mobs, and the next comes alone.
fn mob_start(animal: Int, mob_size: Int) -> Int {
  if animal < 300 { 1000 + 3000 * animal + 2000 * (animal / mob_size) } else { 1_000_000 }
}

test "mud isn't weighed with the animal" {
  var weigher = started()
  hold(edit weigher, 15_000, 80_000)
  cross(edit weigher, [daisy], mud: 15_000)
  hold(edit weigher, 15_000, 3000)
  expect weigher.zero() == 15_000
  expect weigher.next_outcome() is some(outcome)
    and outcome.zero == 15_000
    and outcome.verdict == good(daisy)
  expect weigher.next_outcome() is none
}

test "a mob with muddy feet doesn't leave the platform blocked" {
  var weigher = started()
  for ahead in 0..150 { weigher.cross_muddily(Walk {}, 300 * ahead, 300, 1000, 20) }
  hold(edit weigher, 45_000, 600_000)
  expect state_of(weigher) == :empty and weigher.zero() == 45_000
  expect take_verdicts(edit weigher).count(verdict => verdict is :weighed(_)) == 150
}

test "mobs that leave 150 g of mud a second don't block the platform" {
  mob_size = each(15, 30)
  var weigher = Weigher.new(standard_settings(), 0), next = 0
  for now in 0..=1_008_000 by 20 {
    if next <= 300 and now == mob_start(next, mob_size) + 2000 {
      weigher.push_tag(now, Tag(next))
      next += 1
    }

    var load = 450 * next
    for animal in max(next - 1, 0)..=min(next, 300) {
      load += flat_walk(500_000, mob_start(animal, mob_size), now)
    }

    expect weigher.push_sample(now, i32(load)) != :blocked
  }

  verdicts = take_verdicts(edit weigher)
  expect verdicts.count(verdict => verdict is :rejected(_)) == 300 / mob_size
  expect verdicts[300 / mob_size..] == [good(300, 500_225)]
  expect weigher.zero() == 135_450
}

test "the zero keeps up with 150 g of mud a second, however close the queue" (seed: u32) {
  var rng = random.new(seed), weigher = started(), mud = 0
  period = rng.between(20, 100)
  longest_gap = rng.between(700, 3000)
  for _ in 0..30 {
    walk = Walk.random(edit rng)
    dropped = rng.between(0, 150) * walk.end() / 1000
    weigher.cross_muddily(walk, mud, dropped, rng.between(700, longest_gap), period)
    mud += dropped
    expect (weigher.zero() - mud).abs() <= 100
  }
}

test "the zero makes up no time for a crossing with a sensor fault" {
  var weigher = Weigher.new(standard_settings(), 0)
  feed(edit weigher, sampled(0, 980, _ => 0))
  feed(edit weigher, sampled(1000, 10_980, _ => 400_000))
  _ = weigher.push_sample(11_000, 3_000_001)
  feed(edit weigher, sampled(11_020, 11_480, _ => 10_000))
  expect weigher.push_sample(11_500, 10_000) == :empty
  expect weigher.zero() == 0
}

test "a lone cow on a platform that's just been cleaned isn't called crowded" {
  var weigher = Weigher.new(standard_settings(), 60_000)
  hold(edit weigher, 0, 1000)
  cross(edit weigher, [daisy])
  hold(edit weigher, 0, 3000)
  expect take_verdicts(edit weigher) == [:rejected(:zero_shifted)]
}

test "a calf is weighed on a platform that's just been cleaned, once the zero is set" {
  var weigher = Weigher.new(standard_settings(), 60_000)
  feed(edit weigher, sampled(0, 980, _ => 0))
  weigher.set_zero(0)
  feed(edit weigher, sampled(1000, 8000, at => flat_walk(70_000, 1000, at)), [(3000, daisy)])
  expect take_verdicts(edit weigher) == [good(daisy, 70_000)]
}

test "a flush and a new zero free a blocked platform, and keep the histories and the numbering" {
  var weigher = Weigher.new(standard_settings(), 0)
  weigher.restore(0, saved(daisy, 500_000))
  feed(edit weigher, sampled(0, 980, _ => 0))
  feed(edit weigher, sampled(1000, 130_000, _ => 25_000))
  expect state_of(weigher) == :blocked
  expect weigher.set_zero(25_000) fails :crossing_under_way
  expect weigher.zero() == 0

  weigher.flush()
  expect weigher.next_outcome() is some(Outcome { number: 1, verdict: :rejected(:too_long), .. })
  weigher.set_zero(25_000)
  samples = sampled(130_020, 139_000, at => 25_000 + flat_walk(500_000, 132_000, at))
  feed(edit weigher, samples, [(134_000, daisy)])
  expect weigher.next_outcome() is some(Outcome { number: 2, zero: 25_000, verdict, .. })
    and verdict == good(daisy)
  expect weigher.history(daisy) == [
    Weighing { at: 0, grams: 500_000, grade: :good },
    Weighing { at: 132_000, grams: 500_000, grade: :good },
  ]
}

test "the zero can be set as soon as a crossing is over, and that crossing keeps its own" {
  var weigher = Weigher.new(standard_settings(), 0)
  feed(edit weigher, lone_cow(0, 5460), [(3000, daisy)])
  expect weigher.set_zero(10_000) fails :crossing_under_way
  _ = weigher.push_sample(5480, 0)
  weigher.set_zero(10_000)
  feed(edit weigher, sampled(5500, 7000, _ => 0))
  expect weigher.next_outcome() is some(Outcome { number: 1, zero: 0, verdict, .. })
    and verdict == good(daisy)
  expect weigher.zero() == 9696
}

test "a zero outside the sensor's range is refused as that, even during a crossing" {
  var weigher = Weigher.new(standard_settings(), 0)
  expect weigher.set_zero(each(-50_001, 3_000_001)) fails :out_of_range
  expect weigher.zero() == 0
  weigher.set_zero(-50_000)
  expect weigher.push_sample(0, 0) == :occupied
  expect weigher.set_zero(3_000_001) fails :out_of_range
}
