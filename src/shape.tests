import random
import ./walks { Walk, loads_of }

fn weigh(walks: [Walk], residue: Load = 0) -> Measurement { measure(loads_of(walks), residue) }

test "an animal that doesn't sway is weighed to the gram" {
  expect weigh([Walk { sway: 0.0 }]) == Measurement { grams: 450_000, grade: :good }
}

test "a calm animal is weighed within 2%, and within 0.5% if the grade is good" (seed: u32) {
  var rng = random.new(seed)
  for _ in 0..20 {
    walk = Walk.random(edit rng)
    found = weigh([walk])
    expect (found.grams - walk.grams).abs()
      <= walk.grams / if found.grade is :good { 200 } else { 50 }
  }
}

test "a long wait on two feet isn't taken for the animal" {
  expect weigh([Walk { two_feet_ms: 20_000, sway: 0.0 }]).grams == 450_000
}

test "a short stretch, a rough gait or a little fresh mud makes a weight fair" {
  expect weigh([Walk { four_feet_ms: 900 }]).grade == :fair
  expect weigh([Walk { sway: 0.1 }]).grade == :fair
  expect weigh([Walk { sway: 0.0 }], residue: 4500).grade == :good
  expect weigh([Walk { sway: 0.0 }], residue: each(4501, -4501, 13_500)).grade == :fair
}

test "an animal that runs across is too quick" {
  expect weigh([Walk { two_feet_ms: 400, four_feet_ms: each(0, 300, 600) }]) fails :too_quick
}

test "a knock is too quick" {
  expect measure(List.filled(each(0, 1, 10, 13), Load(90_000)), 0) fails :too_quick
}

test "an animal that bucks is unsteady" { expect weigh([Walk { sway: 0.14 }]) fails :unsteady }

test "an animal that puts its front feet on and backs off isn't weighed" (seed: u32) {
  var rng = random.new(seed)
  front_half = Walk { ..Walk.random(edit rng), front_share: 1.0 }
  expect weigh([front_half]) fails :incomplete
}

test "an animal that leaps on or off isn't weighed" {
  loads = loads_of([Walk {}])
  expect measure(loads[24..], 0) fails :incomplete
  expect measure(loads[..56], 0) fails :incomplete
}

test "a weight is refused if the zero turns out to be off by over 3% of it" {
  expect weigh([Walk { sway: 0.0 }], residue: each(13_501, -60_000)) fails :zero_shifted
}
