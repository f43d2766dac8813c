// Samples that are noisy, coarse or smoothed.

import random
import ../src/walks { Walk }
import ../weigher as library {
  Sample, daisy, feed, good, hold, sampled, started, take_verdicts, time_of, verdicts_of,
}

// Samples a walk and the time after it, with up to 1 kg of noise and a fifth of jitter in the
// period. It carries on from `started`.
fn noisy(walk: Walk, period: Int, edit rng: random.Rng) -> List<Sample> {
  var samples = List<Sample>(), at = 1000
  while at < walk.end() + 3000 {
    at += period + rng.between(-period / 5, period / 5)
    samples.push(Sample { at, grams: walk.load_at(at) + rng.between(-1000, 1000) })
  }

  samples
}

fn expect_weighed_at_each_rate(seed: u32) {
  var rng = random.new(seed)
  walk = Walk { ..Walk.random(edit rng), start: 1500 }
  for period in [1, 12, 33, 100] {
    var weigher = started()
    weigher.push_tag(walk.start + 1000, daisy)
    feed(edit weigher, noisy(walk, period, edit rng))
    expect take_verdicts(edit weigher) is [:weighed(weight)]
      and (weight.grams - walk.grams).abs() <= walk.grams / 50
  }
}

fn chatter_at(at: Int, bias: Int) -> Int {
  chatter = if at % 2 == 1 { 20_000 } else { -20_000 }
  match at {
    1401..=1500 | 2501..=2600 => 100_000
    1501..=2500 => chatter + 2 * bias
    else => chatter + bias
  }
}

// What a sensor reads if it moves `share` of the way to the true load at each sample.
fn smoothed(loads: [Sample], share: F64) -> List<Sample> {
  var reading = 0.0, readings = List<Sample>()
  for load in loads {
    reading += (F64(load.grams) - reading) * share
    readings.push(Sample { ..load, grams: reading.to_int() else panic("a reading is finite") })
  }

  readings
}

// How far a sensor that smooths over `ms` moves toward the load in `period`.
fn smoothing_share(ms: Int, period: Int) -> F64 { 1.0 - (-F64(period) / F64(ms)).exp() }

test "a calm animal is weighed within 2%, from 10 to 1000 noisy samples a second" (seed: u32) {
  expect_weighed_at_each_rate(seed)
}

test "a footfall that's sampled coarsely isn't a second animal" {
  expect_weighed_at_each_rate(4_008_710_914)
}

test "a front half that comes and goes as one isn't weighed at any sample rate" (seed: u32) {
  var rng = random.new(seed)
  front_half = Walk { ..Walk.random(edit rng), start: 1500, front_share: 1.0 }
  for period in [1, 12, 33, 100, 165] {
    var weigher = started()
    weigher.push_tag(front_half.start + 1000, daisy)
    feed(edit weigher, noisy(front_half, period, edit rng))
    expect take_verdicts(edit weigher) is [:rejected(_)]
  }
}

test "at ten samples a second, 0.3 s is a pause on the hind feet, as it is on the front" {
  var weigher = started()
  weigher.push_tag(2000, daisy)
  for (reading, ms) in [(275_000, 300), (500_000, 1600), (225_000, 300), (0, 3000)] {
    now = time_of(weigher)
    feed(edit weigher, sampled(now + 100, now + ms, _ => reading, period: 100))
  }

  expect take_verdicts(edit weigher) == [good(daisy)]
}

test "a sensor that chatters between two jolts isn't an animal that weighs next to nothing" {
  var weigher = started()
  bias = each(0, 500)
  weigher.push_tag(1500, daisy)
  feed(edit weigher, sampled(1001, 3000, at => chatter_at(at, bias), period: 1))
  hold(edit weigher, 0, 3000)
  expect take_verdicts(edit weigher) == [:rejected(:incomplete)]
}

test "a lone bull is weighed on a sensor that smooths its readings" {
  grams = each(500_000, 900_000, 1_100_000)
  loads = sampled(0, 15_000, at => grams / 2 * [1000, 3000].count(on => on <= at < on + 7000))
  expect verdicts_of(smoothed(loads, 0.1)) is [:weighed(weight)]
    and weight.grade is not :suspect
    and (weight.grams - grams).abs() <= grams / 100
}

test "an animal of any size that takes its time is weighed, if smoothing is up to 0.2 s" (
  seed: u32,
) {
  var rng = random.new(seed)
  for _ in 0..10 {
    walk = Walk {
      ..Walk.random(edit rng),
      grams: rng.between(150_000, 1_190_000),
      start: rng.between(1000, 1100),
      two_feet_ms: 2000,
      four_feet_ms: rng.between(4000, 6000),
      sway: 0.0,
    }

    loads = sampled(0, walk.end() + 2000, at => walk.load_at(at))
    readings = smoothed(loads, smoothing_share(rng.between(1, 200), 20))
    expect verdicts_of(readings) is [:weighed(weight)]
      and (weight.grams - walk.grams).abs() <= walk.grams / 100
  }
}

test "95% of calm bulls are weighed, within 4%, on a sensor that smooths over 0.2 s" {
  var rng = random.new(1), weighed = 0
  for _ in 0..1000 {
    walk = Walk { ..Walk.random(edit rng), grams: rng.between(800_000, 1_100_000), start: 1000 }
    loads = sampled(0, walk.end() + 2000, at => walk.load_at(at))
    if verdicts_of(smoothed(loads, smoothing_share(200, 20))) is [:weighed(weight)] {
      expect (weight.grams - walk.grams).abs() <= walk.grams / 25
      weighed += 1
    }
  }

  expect weighed >= 950
}
