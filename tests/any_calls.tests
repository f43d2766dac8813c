// Rules that hold whichever calls the host makes, in whatever order.

import random
import ../src/herd { Weighing }
import ../src/outcome { Weight }
import ../src/units { Reading, Tag }
import ../weigher as library {
  Weigher, cross, daisy, day, good, hold, maisie, ready_outcomes, started, take_verdicts, time_of,
}

type Step =
  | sample(u8, Reading)
  | hold(u8, Reading)
  | rest(u8)
  | cross(Bool)
  | read(i16, Bool)
  | flush
  | set_zero(Reading)

type Steps = List<Step> where it.size <= 30

type Mud = Reading where -50_000 <= it <= 2_500_000

fn Weigher.follow(edit self, steps: [Step]) {
  for step in steps {
    match step {
      :sample(ms, reading) => { _ = @push_sample(time_of(self) + ms, reading) }
      :hold(samples, reading) => hold(edit self, reading, 20 * Int(samples))
      :rest(samples) => hold(edit self, 0, 20 * Int(samples))
      :cross(is_daisy) => cross(edit self, [if is_daisy { daisy } else { maisie }])
      :read(offset, is_daisy) => {
        @push_tag(time_of(self) + offset, if is_daisy { daisy } else { maisie }) catch _ {}
      }
      :flush => @flush()
      :set_zero(zero) => {
        @set_zero(zero) catch _ {}
      }
    }
  }
}

test "whatever the host does, the histories are exactly the weights it was given" (steps: Steps) {
  var weigher = started()
  weigher.follow(steps)
  weigher.flush()
  var expected = Map.of_pairs([(daisy, List<Weighing>()), (maisie, List<Weighing>())]), count = 0
  while weigher.next_outcome() is some(outcome) {
    count += 1
    expect outcome.number == count
    if outcome.verdict is :weighed(Weight { tag, grams, grade }) {
      expected[tag].push(Weighing { at: outcome.start, grams, grade })
    }
  }

  for tag, history in expected { expect weigher.history(tag) == history }
}

test "whatever went before, a flush and the right zero get a cow weighed" (steps: Steps, mud: Mud) {
  var weigher = started()
  weigher.follow(steps)
  weigher.flush()
  earlier = take_verdicts(edit weigher)

  weigher.set_zero(mud)
  hold(edit weigher, mud, 1000)
  newcomer: Tag = 7
  cross(edit weigher, [newcomer], mud: mud)
  hold(edit weigher, mud, 3000)
  expect weigher.next_outcome() is some(outcome)
    and outcome.number == earlier.size + 1
    and outcome.verdict == good(newcomer)
}

test "reports and last-seen times never alter an outcome, a history or the zero" (
  steps: Steps,
  seed: u32,
) {
  var rng = random.new(seed), asked = started(), left_alone = started()
  for step in steps + [:rest(50), :cross(true), :rest(150), :flush] {
    for tag in [daisy, maisie, 7] { asked.set_last_seen(rng.below(time_of(asked) + 5000), tag) }
    expect asked.report(time_of(asked) + rng.below(2) * 50 * day).head_count == 3
    asked.follow([step])
    left_alone.follow([step])
    expect ready_outcomes(asked) == ready_outcomes(left_alone) and asked.zero() == left_alone.zero()
    for tag in [daisy, maisie, 7] { expect asked.history(tag) == left_alone.history(tag) }
  }
}
