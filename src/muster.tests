// Compares reports with a slow model, which ranks by counting and shares no code with them.

import random
import ./herd { Weighing }
import ./outcome { Grade, Weight }

const day = 86_400_000

// How many values come before the one at `i`, with ties in the order given.
fn rank(values: [Int], i: Int) -> Int {
  values[..i].count(other => other <= values[i]) + values[i..].count(other => other < values[i])
}

fn model_median(values: [Int]) -> Int {
  var middle = List<Int>()
  for i, value in values {
    if (2 * rank(values, i) + 1 - values.size).abs() <= 1 { middle.push(value) }
  }

  middle.sum().floor_div(middle.size)
}

// The times and the weights.
fn model_usable(history: [Weighing], now: Int, days: Int) -> (List<Int>, List<Int>) {
  kept =
    history.filter(entry => entry.grade is :good | :fair and now - days * day <= entry.at <= now)
  (kept.map(entry => Int(entry.at)), kept.map(entry => Int(entry.grams)))
}

fn model_weight(history: [Weighing], now: Int) -> i32? {
  (_, weights) = model_usable(history, now, 7)
  if weights.size < 3 { none } else { i32(model_median(weights)) }
}

// The change in the median of `values`, from the oldest third to the newest.
fn model_change(values: [Int], times: [Int]) -> Int {
  var oldest = List<Int>(), newest = List<Int>()
  for i, value in values {
    if 3 * (rank(times, i) + 1) <= times.size { oldest.push(value) }
    if 3 * (times.size - rank(times, i)) <= times.size { newest.push(value) }
  }

  model_median(newest) - model_median(oldest)
}

fn model_gain(history: [Weighing], now: Int) -> i32? {
  (times, weights) = model_usable(history, now, 42)
  if times.size < 9 or model_change(times, times) < 14 * day { return none }
  toward_zero(model_change(weights, times) * day, model_change(times, times))
}

fn toward_zero(total: Int, parts: Int) -> i32 { i32(total.sign() * total.abs().floor_div(parts)) }

fn model_mean(figures: [i32?]) -> i32? {
  count = figures.count(figure => figure is not none)
  if count == 0 { none } else { toward_zero(figures.sum(figure => figure else 0), count) }
}

// Times are within 1 ms of a whole day, so that they often tie or fall at a limit.
fn time_near(days: Int, edit rng: random.Rng) -> Millis { days * day + rng.between(-1, 1) }

test "a report agrees with the model, whatever the order of the weights" (seed: u32) {
  var rng = random.new(seed), roll = Roll.new(), herd = Herd.new(u16(rng.between(0, 40)))
  var animals = List<Animal>()
  now = time_near(44, edit rng)
  for tag in reverse 0..8 {
    first_day = rng.between(1, 25)
    for _ in 0..rng.below(45) {
      grade = Grade.all[rng.below(3)]
      weight = Weight { tag: Tag(tag), grams: i32(rng.between(1, 900_000)), grade }
      days = rng.between(first_day, 46)
      herd.record(time_near(days, edit rng), weight)
    }

    days = rng.between(41, 47)
    last_seen = time_near(days, edit rng)
    roll.set_last_seen(last_seen, Tag(tag))
    animals.insert(0, Animal {
      tag: Tag(tag),
      last_seen,
      is_overdue: not now - 2 * day <= last_seen <= now + 2 * day,
      grams: model_weight(herd.history(Tag(tag)), now),
      gain: model_gain(herd.history(Tag(tag)), now),
    })
  }

  expect report(roll, herd, now, 2 * day) == Report {
    animals,
    head_count: 8,
    overdue_count: animals.count(animal => animal.is_overdue),
    mean_grams: model_mean(animals.map(animal => animal.grams)),
    mean_gain: model_mean(animals.map(animal => animal.gain)),
  }
}
