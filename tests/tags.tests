// Which reads count in a crossing, whether they're early, late or from a wrong clock.

import random
import ../src/site { Settings }
import ../src/units { Tag }
import ../weigher as library {
  Weigher, cross, daisy, good, hold, kept_read_count, maisie, standard_settings, started,
  take_verdicts, time_of,
}

// Walks `count` cattle over, one every 20 s, with tags from 0 up. The reader's clock is `ahead_ms`
// fast, and the host drops a read that's refused.
fn Weigher.cross_with_fast_reader(edit self, count: Int, ahead_ms: Int) {
  for animal in 0..count {
    start = time_of(self)
    @push_tag(start + ahead_ms, Tag(animal)) catch _ {}
    cross(edit self, [])
    hold(edit self, 0, start + 20_000 - time_of(self))
  }
}

test "a read may come long before its samples" {
  var weigher = started(Settings { tag_ahead_ms: 61_000 })
  weigher.push_tag(62_000, daisy)
  hold(edit weigher, 0, 60_000)
  cross(edit weigher, [])
  hold(edit weigher, 0, 3000)
  expect take_verdicts(edit weigher) == [good(daisy)]
}

test "a second tag that comes late still counts, until the crossing is judged" {
  var weigher = started()
  cross(edit weigher, [daisy])
  hold(edit weigher, 0, 1900)
  weigher.push_tag(1500, maisie)
  hold(edit weigher, 0, 1000)
  expect take_verdicts(edit weigher) == [:rejected(:several_tags)]
  expect weigher.push_tag(1500, maisie) fails :too_late
}

test "a second tag counts from exactly the lead, however many sweeps ago that was" {
  lead = each(0, 500, 30_000)
  is_in_lead = each(false, true)
  var weigher = started(Settings { tag_lead_ms: u32(lead), tag_ahead_ms: 61_000 })
  start = 61_020
  weigher.push_tag(start - lead - if is_in_lead { 0 } else { 1 }, maisie)
  hold(edit weigher, 0, 60_000)
  cross(edit weigher, [daisy])
  hold(edit weigher, 0, 3000)
  expect take_verdicts(edit weigher)
    == [if is_in_lead { :rejected(:several_tags) } else { good(daisy) }]
}

test "a long lead doesn't lend a follower the leader's tag" {
  var weigher = started(Settings { tag_lead_ms: 30_000 })
  cross(edit weigher, [daisy])
  hold(edit weigher, 0, each(500, 5000))
  cross(edit weigher, [])
  hold(edit weigher, 0, 3000)
  expect take_verdicts(edit weigher) == [good(daisy), :rejected(:no_tag)]
}

test "a read may be a minute ahead of the latest sample, or any distance if there's none" {
  var weigher = Weigher.new(standard_settings(), 0)
  weigher.push_tag(36_000_000, daisy)
  _ = weigher.push_sample(1000, 0)
  weigher.push_tag(61_000, daisy)
  expect weigher.push_tag(each(61_001, Int.max_value()), daisy) fails :too_early
  _ = weigher.push_sample(1020, 0)
  weigher.push_tag(61_001, daisy)
  weigher.flush()
  weigher.push_tag(36_000_000, daisy)
}

test "a read that was too early only counts if it's pushed again" {
  var weigher = started(Settings { tag_ahead_ms: 0 })
  expect weigher.push_tag(3000, maisie) fails :too_early
  cross(edit weigher, [daisy])
  is_pushed_again = each(false, true)
  if is_pushed_again { weigher.push_tag(3000, maisie) }
  hold(edit weigher, 0, 3000)
  expect take_verdicts(edit weigher)
    == [if is_pushed_again { :rejected(:several_tags) } else { good(daisy) }]
}

test "a reader that's an hour ahead doesn't put one animal's tag on another's weight" {
  var weigher = started()
  weigher.cross_with_fast_reader(190, 3_600_000)
  expect take_verdicts(edit weigher).count(verdict => verdict == :rejected(:no_tag)) == 190
  expect kept_read_count(weigher) == 0
}

test "a reader that's ahead by more than the limit never names a weight" (seed: u32) {
  var rng = random.new(seed)
  ahead_ms = rng.between(1, 200_000)
  var weigher = started(Settings { tag_ahead_ms: u32(rng.below(ahead_ms)) })
  weigher.cross_with_fast_reader(12, ahead_ms)
  expect take_verdicts(edit weigher).count(verdict => verdict == :rejected(:no_tag)) == 12
  expect kept_read_count(weigher) == 0
}
