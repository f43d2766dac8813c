// Telling one animal's load from two animals'.

import random
import ../src/outcome { Verdict }
import ../src/walks { Walk, flat_walk }
import ../weigher as library {
  Sample, feed, good, maisie, sampled, started, take_verdicts, verdicts_of,
}

// Samples some walks, and the time after them. It carries on from `started`.
fn together(walks: [Walk]) -> List<Sample> {
  end = walks.map(walk => walk.end()).max() else 0
  sampled(1020, end + 3000, at => walks.sum(walk => walk.load_at(at)))
}

// The verdicts on a 500 kg cow's walk from 1000, with `extra` grams added for a time.
fn verdicts_with(extra: Int, from: Int, until: Int) -> List<Verdict> {
  verdicts_of(sampled(0, 8000, at => {
    flat_walk(500_000, 1000, at) + if from <= at < until { extra } else { 0 }
  }))
}

test "a steer that runs over just ahead of an untagged cow, or behind her, doesn't get her weight" {
  var weigher = started()
  cow = Walk { grams: 500_000, start: 2800 }
  start = each(2000, cow.end())
  steer = Walk { grams: 350_000, start, two_feet_ms: 200, four_feet_ms: 250, step_ms: 150 }
  weigher.push_tag(start + 400, maisie)
  feed(edit weigher, together([cow, steer]))
  expect take_verdicts(edit weigher) == [:rejected(:crowded)]
}

test "two animals that cross one after the other never share a weight, at any pace" (seed: u32) {
  var rng = random.new(seed)
  cow = Walk { ..Walk.random(edit rng), start: 5000 }
  runner = Walk {
    ..Walk.random(edit rng),
    two_feet_ms: rng.between(150, 500),
    four_feet_ms: rng.between(100, 600),
    step_ms: rng.between(80, 150),
  }

  gap = rng.between(0, 300)
  for start in [cow.start - gap - runner.end(), cow.end() + gap] {
    var weigher = started()
    weigher.push_tag(start + runner.end() / 2, maisie)
    feed(edit weigher, together([cow, Walk { ..runner, start }]))
    expect take_verdicts(edit weigher) is not [:weighed(_)]
  }
}

test "a small calf that's aboard just before or after its mother is crowded" {
  (from, until) = each((400, 4000), (2000, 5600))
  expect verdicts_with(40_000, from, until) == [:rejected(:crowded)]
}

test "of 1,000 calves that step on within 2 s of a cow, at most a known number go unnoticed" {
  (heaviest, limit) = each((250_000, 116), (60_000, 408))
  var rng = random.new(1), unnoticed = 0
  for _ in 0..1000 {
    cow = Walk { ..Walk.random(edit rng), grams: rng.between(400_000, 650_000), start: 2500 }
    calf = Walk {
      ..Walk.random(edit rng),
      grams: rng.between(25_000, heaviest),
      start: rng.between(500, 4500),
    }

    loads = sampled(0, max(cow.end(), calf.end()) + 1000, at => cow.load_at(at) + calf.load_at(at))
    if verdicts_of(loads).any(verdict => verdict is :weighed(_)) { unnoticed += 1 }
  }

  expect unnoticed <= limit
}

test "one stray sample before or after a cow isn't a second animal" {
  at = each(600, 5400)
  expect verdicts_with(20_000, at, at + 20) == [good(7)]
}

test "a calm cow is weighed wherever a stray sample falls before or after her" (seed: u32) {
  var rng = random.new(seed)
  for _ in 0..10 {
    walk = Walk { ..Walk.random(edit rng), grams: rng.between(250_000, 1_000_000), start: 1500 }
    period = rng.between(10, 100)
    var readings = sampled(0, walk.end() + 2000, at => walk.load_at(at), period)
    at = if rng.chance(0.5) { walk.start - rng.below(600) } else { walk.end() + rng.below(600) }
    readings[at / period].grams += 20_000
    expect verdicts_of(readings).any(verdict => {
      verdict is :weighed(weight) and (weight.grams - walk.grams).abs() <= walk.grams / 50
    })
  }
}
