import random
import ./walks { Walk, loads_of }

fn weigh(walks: [Walk], residue: Load = 0) -> Measurement {
  measure(loads_of(walks), residue, Settings {})
}

test "an animal that doesn't sway is weighed to the gram" {
  expect weigh([Walk { sway: 0.0 }]) == Measurement { grams: 450_000, grade: :good }
}

test "a calm animal is weighed within 2%, and within 0.5% if the grade is good" (seed: u32) {
  var rng = random.new(seed)
  for _ in 0..20 {
    walk = Walk.random(edit rng)
    found = weigh([walk])
    expect (found.grams - walk.grams).abs()
      <= walk.grams / if found.grade is :good { 200 } else { 50 }
  }
}

test "a load under `detect_grams` isn't an animal, whatever its shape" {
  expect weigh([Walk { grams: 20_000, sway: 0.0 }]).grams == 20_000
  expect weigh([Walk { grams: 19_999, sway: 0.0 }]) fails :incomplete
}

test "a long wait on two feet isn't taken for the animal" {
  expect weigh([Walk { two_feet_ms: 20_000, sway: 0.0 }]).grams == 450_000
}

test "a short stretch, a rough gait or a little fresh mud makes a weight fair" {
  expect weigh([Walk { four_feet_ms: 900 }]).grade == :fair
  expect weigh([Walk { sway: 0.1 }]).grade == :fair
  expect weigh([Walk { sway: 0.0 }], residue: 4500).grade == :good
  expect weigh([Walk { sway: 0.0 }], residue: each(4501, -4501, 13_500)).grade == :fair
}

const tonne = 1_000_000

fn level(load: Int, slots: Size = 10) -> List<Load> { List.filled(slots, Load(load)) }

// Weighs three square steps. `aboard` is the middle one, apart from the slots at its edges.
fn weigh_steps(
  aboard: [Load],
  front: [Load] = level(550_000),
  hind: [Load] = level(450_000),
) -> Measurement {
  edge = level(tonne, 2)
  measure(front + edge + aboard + edge + hind, 0, Settings {})
}

fn tonne_graded(grade: Grade) -> Measurement { Measurement { grams: tonne, grade } }

test "a stretch is good from 1 s, and fair from 0.5 s" {
  expect weigh_steps(level(tonne, 20)) == tonne_graded(:good)
  expect weigh_steps(level(tonne, each(19, 10))) == tonne_graded(:fair)
  expect weigh_steps(level(tonne, 9)) fails :too_quick
}

fn swinging(grams: Int) -> List<Load> {
  List.filled_by(
    40,
    slot => Load(if slot % 2 == 0 { tonne + grams / 2 } else { tonne - grams / 2 }),
  )
}

test "a swing is good up to 15%, and fair up to 25%" {
  expect weigh_steps(swinging(150_000)) == tonne_graded(:good)
  expect weigh_steps(swinging(each(150_002, 250_000))) == tonne_graded(:fair)
  expect weigh_steps(swinging(250_002)) fails :unsteady
}

fn drifting(grams: Int) -> List<Load> {
  level(tonne - grams / 2, 20) + level(tonne + grams / 2, 20)
}

test "a drift is good up to 3%, and fair up to 6%" {
  expect weigh_steps(drifting(30_000)) == tonne_graded(:good)
  expect weigh_steps(drifting(each(30_020, 60_000))) == tonne_graded(:fair)
  expect weigh_steps(drifting(60_020)) fails :unsteady
}

test "one animal's front and hind feet add up to its weight, within 6%" {
  aboard = level(tonne, 20)
  expect weigh_steps(aboard, hind: level(each(390_000, 510_000))) == tonne_graded(:good)
  expect weigh_steps(aboard, hind: level(each(389_999, 510_001))) fails :crowded
}

test "one animal's pauses on the same feet agree within 5%" {
  aboard = level(tonne, 20)
  expect weigh_steps(aboard, level(520_000) + level(570_000)) == tonne_graded(:good)
  expect weigh_steps(aboard, level(520_000) + level(570_001)) fails :crowded
}

test "a stumble in a pause isn't a second animal" {
  front = level(550_000, 5) + level(630_000, 2) + level(550_000, 5)
  expect weigh_steps(level(tonne, 20), front) == tonne_graded(:good)
}

test "a footfall may overshoot by half, and the platform may ring by a tenth of the weight" {
  aboard = level(tonne, 20)
  expect weigh_steps(aboard, level(825_000, 1) + level(550_000)) == tonne_graded(:good)
  expect weigh_steps(aboard, level(825_001, 1) + level(550_000)) fails :crowded

  hind = level(450_000) + level(0, 1)
  expect weigh_steps(aboard, hind: hind + level(100_000, 1)) == tonne_graded(:good)
  expect weigh_steps(aboard, hind: hind + level(100_001, 1)) fails :crowded
}

test "an animal that runs across is too quick" {
  expect weigh([Walk { two_feet_ms: 400, four_feet_ms: each(0, 300, 600) }]) fails :too_quick
}

test "a knock is too quick" {
  expect measure(List.filled(each(0, 1, 10, 13), Load(90_000)), 0, Settings {}) fails :too_quick
}

test "an animal that bucks is unsteady" { expect weigh([Walk { sway: 0.14 }]) fails :unsteady }

test "an animal that puts its front feet on and backs off isn't weighed" (seed: u32) {
  var rng = random.new(seed)
  front_half = Walk { ..Walk.random(edit rng), front_share: 1.0 }
  loads = loads_of([front_half]).filter(load => load > 0)
  expect measure(loads, 0, Settings {}) fails :incomplete
}

test "an animal that leaps on or off isn't weighed" {
  loads = loads_of([Walk {}])
  expect measure(loads[24..], 0, Settings {}) fails :incomplete
  expect measure(loads[..56], 0, Settings {}) fails :incomplete
}

test "a weight is refused if the zero turns out to be off by over 3% of it" {
  expect weigh([Walk { sway: 0.0 }], residue: each(13_501, -60_000)) fails :zero_shifted
}

test "a lone animal that's measured from a wrong zero is told just that" (seed: u32) {
  var rng = random.new(seed)
  walk = Walk.random(edit rng)
  error = each(1, -1) * walk.grams * rng.between(4, 20) / 100
  loads = loads_of([walk]).map(load => Load(load + error))
  expect measure(loads, error, Settings { max_animal_grams: 1_000_000 }) fails :zero_shifted
}

fn is_rejected(walks: [Walk]) -> Bool {
  _ = weigh(walks) catch _ { return true }
  false
}

test "a second animal that follows nose to tail is crowded" {
  follower = Walk { grams: each(300_000, 450_000), start: each(2000, 2700, 3300, 4200) }
  if follower.grams == 450_000 and follower.start == 2700 {
    // A twin whose feet land just as the leader's lift makes the very load of one slow animal.
    expect (weigh([Walk {}, follower]).grams - 450_000).abs() < 1000
  } else {
    expect weigh([Walk {}, follower]) fails :crowded
  }
}

test "a calf ahead of its mother or at her heel is crowded" {
  calf = Walk { grams: 90_000, start: each(0, 1500, 4500, 6000) }
  expect weigh([Walk { start: 3000 }, calf]) fails :crowded
}

test "two animals exactly in step only show by their weight" {
  bull = Walk { grams: 600_000, sway: 0.0 }
  expect weigh([bull, bull]).grams == 1_200_000
  expect weigh([bull, Walk { ..bull, grams: 600_001 }]) fails :crowded
}

test "one that boards as the leader leaves is rejected, unless they weigh alike" (seed: u32) {
  var rng = random.new(seed)
  for _ in 0..20 {
    leader = Walk.random(edit rng)
    leaving = leader.two_feet_ms + leader.four_feet_ms
    anyone = Walk { ..Walk.random(edit rng), start: rng.between(leaving, leader.end() + 400) }
    in_step = Walk { ..leader, grams: leader.grams * rng.between(70, 130) / 100, start: leaving }
    for follower in [anyone, in_step] {
      pair = [leader, follower]
      found = weigh(pair) catch _ { continue }
      expect pair.all(walk => (found.grams - walk.grams).abs() <= walk.grams / 20)
    }
  }
}

test "96% of calves are noticed, and the rest boarded in step with the cow" {
  var rng = random.new(1), rejected = 0
  for _ in 0..2000 {
    cow = Walk.random(edit rng)
    grams = cow.grams * rng.between(8, 40) / 100
    start = rng.between(0, cow.end())
    if is_rejected([cow, Walk { ..Walk.random(edit rng), grams, start }]) {
      rejected += 1
    } else {
      expect min(start, (start - cow.two_feet_ms).abs()) < 1000
    }
  }

  expect rejected >= 1920
}
