// One animal that baulks, goes hoof by hoof, hurries or dawdles.

import ../src/outcome { Verdict, Weight }
import ../src/units { Reading, Tag }
import ../src/walks { flat_walk }
import ../weigher as library {
  Weigher, cross, daisy, good, hold, sampled, saved, started, take_verdicts, time_of, verdicts_of,
}

// Holds each load in turn with Daisy's tag in range, and returns the verdicts.
fn Weigher.step_through(edit self, steps: [(Reading, Int)]) -> List<Verdict> {
  @push_tag(time_of(self) + 20, daisy)
  for (reading, ms) in steps { hold(edit self, reading, ms) }
  hold(edit self, 0, 3000)
  take_verdicts(edit self)
}

// A 510 kg cow puts one front hoof on, then the other, and backs off the same way.
fn Weigher.baulk(edit self) -> List<Verdict> {
  @step_through([(140_000, 600), (280_000, 1600), (140_000, 600)])
}

fn suspect(tag: Tag, grams: i32) -> Verdict { :weighed(Weight { tag, grams, grade: :suspect }) }

test "a cow that baulks hoof by hoof looks like a light animal, if she has no recent weight" {
  var weigher = started()
  if each(false, true) {
    cross(edit weigher, [daisy], 510_000)
    hold(edit weigher, 0, 3000)
    expect take_verdicts(edit weigher) == [good(daisy, 510_000)]
    _ = weigher.push_sample(15 * 24 * 3_600_000, 0)
  }

  expect weigher.baulk() == [good(daisy, 280_000)]
}

test "a cow that baulks hoof by hoof is suspect once she has a history" {
  var weigher = started()
  cross(edit weigher, [daisy], 510_000)
  hold(edit weigher, 0, 3000)
  expect take_verdicts(edit weigher) == [good(daisy, 510_000)]
  expect weigher.baulk() == [suspect(daisy, 280_000)]

  // The baulk casts no doubt on her next real weight.
  cross(edit weigher, [daisy], 510_000)
  hold(edit weigher, 0, 3000)
  expect take_verdicts(edit weigher) == [good(daisy, 510_000)]
}

test "a baulk stops being suspect once half of her recent weights are baulks" {
  var weigher = started()
  for _ in 0..5 { weigher.restore(0, saved(daisy, 510_000)) }

  for _ in 0..3 { expect weigher.baulk() == [suspect(daisy, 280_000)] }
  expect weigher.baulk() == [good(daisy, 280_000)]
}

test "a cow that goes right over hoof by hoof gets her whole weight or none" {
  on_ms = each(0, 100, 200, 300, 400, 600, 1600)
  off_ms = each(0, 100, 200, 300, 400, 600, 1600)
  var weigher = started()
  verdicts = weigher.step_through([
    (140_000, on_ms),
    (280_000, 600),
    (395_000, on_ms),
    (510_000, 1600),
    (370_000, off_ms),
    (230_000, 600),
    (115_000, off_ms),
  ])

  // A pause on one hoof or three is a step that a second animal could have made.
  expect verdicts
    == [if max(on_ms, off_ms) <= 200 { good(daisy, 510_000) } else { :rejected(:crowded) }]
}

test "a weight is fair from 0.7 s on four feet, and good from 1.2 s" {
  fair = Verdict.weighed(Weight { tag: 7, grams: 500_000, grade: :fair })
  (ms, verdict) =
    each((680, Verdict.rejected(:too_quick)), (700, fair), (1180, fair), (1200, good(7)))
  samples = sampled(0, 8000, at => 250_000 * [1000, 2000].count(on => on <= at < on + 1000 + ms))
  expect verdicts_of(samples) == [verdict]
}

test "a calf that steps off slowly is taken for a shifted zero" {
  (off_at, verdict) = each((5400, good(7, 60_000)), (5600, Verdict.rejected(:zero_shifted)))
  samples = sampled(0, 8000, at => {
    if at < 5000 { return flat_walk(60_000, 1000, at) }
    30_000 * max(off_at - at, 0) / (off_at - 5000)
  })

  expect verdicts_of(samples) == [verdict]
}
