// What a flush does to the crossings and reads on each side of it.

import random
import ../src/site { Settings }
import ../src/tags { Read }
import ../src/walks { Walk }
import ../weigher as library {
  Weigher, close_pair, cross, daisy, day, feed, good, hold, lone_cow, maisie, standard_settings,
  started, take_verdicts,
}

test "a flush weighs a crossing that's over, and rejects one that isn't" {
  var weigher = started()
  cross(edit weigher, [daisy])
  hold(edit weigher, 0, 600)
  hold(edit weigher, 200_000, 200)
  weigher.flush()
  expect take_verdicts(edit weigher) == [good(daisy), :rejected(:interrupted)]
}

test "after a flush the clock may start again, and the old clock's reads don't count" {
  var weigher = started()
  weigher.push_tag(3000, maisie)
  _ = weigher.push_sample(Int.max_value(), 400_000)
  weigher.flush()
  hold(edit weigher, 0, 1000)
  cross(edit weigher, [daisy])
  hold(edit weigher, 0, 3000)
  expect take_verdicts(edit weigher) == [:rejected(:interrupted), good(daisy)]
}

test "after a sample that's dated far ahead, the rest are refused" {
  var weigher = Weigher.new(standard_settings(), 0)
  _ = weigher.push_sample(day, 0)
  for sample in lone_cow(0, 8000) {
    expect weigher.push_sample(sample.at, i32(sample.grams)) fails :out_of_order
    if sample.at == 3000 { weigher.push_tag(3000, 7) }
  }

  weigher.flush()
  expect weigher.next_outcome() is none
}

test "a flush lets the samples carry on after one that was dated far ahead" {
  var weigher = Weigher.new(standard_settings(), 0)
  _ = weigher.push_sample(day, 0)
  weigher.flush()
  feed(edit weigher, lone_cow(0, 8000), [(3000, 7)])
  expect take_verdicts(edit weigher) == [good(7)]
}

test "a crossing is weighed as soon as its whole lead is after a flush" {
  var weigher = started()
  weigher.flush()
  first = each(19, 20)
  for at in [first, 200, 400, 500] { _ = weigher.push_sample(at, 0) }
  cross(edit weigher, [daisy])
  hold(edit weigher, 0, 3000)
  expect take_verdicts(edit weigher)
    == [if first == 19 { good(daisy) } else { :rejected(:interrupted) }]
}

test "a flush just before a crossing doesn't hide a second tag in its lead" {
  var weigher = started()
  weigher.push_tag(1000, maisie)
  weigher.flush()
  _ = weigher.push_sample(1020, 0)
  cross(edit weigher, [daisy])
  hold(edit weigher, 0, 3000)
  expect take_verdicts(edit weigher) == [:rejected(:interrupted)]
}

test "a flush doesn't hide a second tag in a lead that reaches back over a whole crossing" {
  var weigher = Weigher.new(Settings { tag_lead_ms: 6000 }, 0)
  feed(edit weigher, close_pair(0, 200), [(200, 1)])
  weigher.flush()
  feed(edit weigher, close_pair(220, 12_000), [(7600, 2)])
  expect take_verdicts(edit weigher) == [:rejected(:interrupted), :rejected(:interrupted)]
}

test "a flush between two animals doesn't lend the follower the leader's tag" {
  var weigher = started()
  cross(edit weigher, [])
  weigher.flush()
  _ = weigher.push_sample(5080, 0)
  weigher.push_tag(5000, daisy)
  cross(edit weigher, [], 700_000)
  hold(edit weigher, 0, 3000)
  expect take_verdicts(edit weigher) == [:rejected(:interrupted), :rejected(:interrupted)]
}

test "wherever a flush falls, a weight has one tag and shares no read" (seed: u32) {
  var rng = random.new(seed), heard = List<Read>()
  var weigher = started(Settings { tag_lead_ms: u32(rng.between(0, 3000)) })
  leader = Walk { start: 1000 }
  follower = Walk { start: leader.end() + rng.between(0, 3000) }
  flush_at = rng.between(1000, follower.end())
  for at in 1020..follower.end() + 3000 by 20 {
    if rng.below(100) == 0 {
      tag = if at < follower.start { daisy } else { maisie }
      weigher.push_tag(at, tag)
      heard.push(Read { at, tag })
    }

    _ = weigher.push_sample(at, i32(leader.load_at(at) + follower.load_at(at)))
    if at / 20 == flush_at / 20 { weigher.flush() }
  }

  var previous_end = -1
  while weigher.next_outcome() is some(outcome) {
    if outcome.verdict is :weighed(weight) {
      fitting = heard.filter(read => outcome.tags_after < read.at <= outcome.end)
      expect fitting.size > 0 and fitting.all(read => read.tag == weight.tag)
      expect outcome.tags_after >= previous_end
    }

    previous_end = outcome.end
  }
}
