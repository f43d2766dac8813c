// An animal that goes hoof by hoof, whether she crosses or baulks.

import ../src/outcome { Verdict, Weight }
import ../src/units { Reading, Tag }
import ../weigher as library {
  Weigher, cross, daisy, good, hold, saved, started, take_verdicts, time_of,
}

// Holds each load in turn with Daisy's tag in range, and returns the verdicts.
fn Weigher.step_through(edit self, steps: [(Reading, Int)]) -> List<Verdict> {
  @push_tag(time_of(self) + 20, daisy)
  for (reading, ms) in steps { hold(edit self, reading, ms) }
  hold(edit self, 0, 3000)
  take_verdicts(edit self)
}

// A 510 kg cow puts one front hoof on, then the other, and backs off the same way.
fn Weigher.baulk(edit self) -> List<Verdict> {
  @step_through([(140_000, 600), (280_000, 1600), (140_000, 600)])
}

fn suspect(tag: Tag, grams: i32) -> Verdict { :weighed(Weight { tag, grams, grade: :suspect }) }

test "a cow that baulks hoof by hoof looks like a light animal, if she has no recent weight" {
  var weigher = started()
  if each(false, true) {
    cross(edit weigher, [daisy], 510_000)
    hold(edit weigher, 0, 3000)
    expect take_verdicts(edit weigher) == [good(daisy, 510_000)]
    _ = weigher.push_sample(15 * 24 * 3_600_000, 0)
  }

  expect weigher.baulk() == [good(daisy, 280_000)]
}

test "a cow that baulks hoof by hoof is suspect once she has a history" {
  var weigher = started()
  cross(edit weigher, [daisy], 510_000)
  hold(edit weigher, 0, 3000)
  expect take_verdicts(edit weigher) == [good(daisy, 510_000)]
  expect weigher.baulk() == [suspect(daisy, 280_000)]

  // The baulk casts no doubt on her next real weight.
  cross(edit weigher, [daisy], 510_000)
  hold(edit weigher, 0, 3000)
  expect take_verdicts(edit weigher) == [good(daisy, 510_000)]
}

test "a baulk stops being suspect once half of her recent weights are baulks" {
  var weigher = started()
  for _ in 0..5 { weigher.restore(0, saved(daisy, 510_000)) }

  for _ in 0..3 { expect weigher.baulk() == [suspect(daisy, 280_000)] }
  expect weigher.baulk() == [good(daisy, 280_000)]
}

test "a cow that goes right over hoof by hoof gets her whole weight or none" {
  on_ms = each(0, 100, 200, 300, 400, 600, 1600)
  off_ms = each(0, 100, 200, 300, 400, 600, 1600)
  var weigher = started()
  verdicts = weigher.step_through([
    (140_000, on_ms),
    (280_000, 600),
    (395_000, on_ms),
    (510_000, 1600),
    (370_000, off_ms),
    (230_000, 600),
    (115_000, off_ms),
  ])

  // A pause on one hoof or three is a step that a second animal could have made.
  expect verdicts
    == [if max(on_ms, off_ms) <= 200 { good(daisy, 510_000) } else { :rejected(:crowded) }]
}
