// Simulated cattle, for the other tests.

import math { tau }
import random
import ./units { Load }

// One animal's way over the platform: front feet on, hind feet on, front feet off, hind feet off.
pub data Walk {
  grams: Int = 450_000,
  start: Int = 0,
  two_feet_ms: Int = 1100,
  four_feet_ms: Int = 1600,
  // How long a pair of feet takes to shift its load on or off.
  step_ms: Int = 250,
  front_share: F64 = 0.55,
  // How far the gait swings the load, as a share of it, and how often.
  sway: F64 = 0.03,
  sway_hertz: F64 = 1.9,
}

// A calm animal of any size, from a calf to a bull.
pub fn Walk.random(edit rng: random.Rng) -> Walk {
  Walk {
    grams: rng.between(80_000, 1_000_000),
    two_feet_ms: rng.between(900, 1600),
    four_feet_ms: rng.between(1000, 3000),
    step_ms: rng.between(120, 400),
    front_share: 0.52 + 0.08 * rng.float(),
    sway: 0.05 * rng.float(),
    sway_hertz: 1.5 + rng.float(),
  }
}

pub fn Walk.end(self) -> Int { @start + 2 * @two_feet_ms + @four_feet_ms + @step_ms }

pub fn Walk.load_at(self, at: Int) -> Int {
  ms = at - @start
  aboard = @front_share * @pair_aboard(ms) + (1.0 - @front_share) * @pair_aboard(ms - @two_feet_ms)
  gait = 1.0 + @sway * (tau * @sway_hertz * F64(ms) / 1000.0).sin()
  (F64(@grams) * aboard * gait).round().to_int() else panic("a load is finite")
}

// How much of a pair of feet's load is aboard, `ms` after it began to step on.
fn Walk.pair_aboard(self, ms: Int) -> F64 {
  until_off = @two_feet_ms + @four_feet_ms + @step_ms - ms
  (F64(min(ms, until_off)) / F64(@step_ms)).clamp(0.0, 1.0)
}

// The load every 50 ms until the last animal is off.
pub fn loads_of(walks: [Walk]) -> List<Load> {
  end = walks.map(walk => walk.end()).max() else 0
  var loads = List<Load>()
  for at in 0..end by 50 { loads.push(walks.sum(walk => walk.load_at(at))) }
  loads
}

// The load of an animal that makes three square steps, for tests that need exact times. It puts
// half of its weight on at `from` and the rest a second later, and takes each off after 3 s.
pub fn flat_walk(grams: Int, from: Int, at: Int) -> Int {
  grams / 2 * [from, from + 1000].count(on => on <= at < on + 3000)
}
