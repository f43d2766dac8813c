// The terms that weigher.stet's claims use, under the names that README.md gives their rules. None
// of this runs. Its numbers are written out, so that a change to the code can't loosen a rule.
//
// `before` and `after` are the platform on each side of one sample.

import ./herd { Weighing, with_entry }
import ./outcome { Outcome }
import ./platform { Crossing, Platform }
import ./tags { Read }
import ./units { Tag }

// Whether a reading begins or continues a crossing.
pub spec fn is_load(before: Platform, reading: Int) -> Bool {
  reading - before.zero >= before.settings.detect_grams
    or not before.settings.min_reading <= reading <= before.settings.max_reading
}

// **One tag.**

// Whether a weight's tag has a read that fits and isn't void, and no other tag was read in the
// crossing or its lead. Any animal that was read then may be the one aboard.
pub spec fn has_one_tag(outcome: Outcome, heard: [Read], lead_ms: Int) -> Bool {
  :weighed(weight) = outcome.verdict else return true
  is_named = any read in heard {
    outcome.tags_after < read.at <= outcome.end and read.tag == weight.tag and not read.is_void
  }

  is_named and every read in heard {
    if outcome.start - lead_ms <= read.at <= outcome.end { read.tag == weight.tag }
  }
}

// **Sound samples.**

// Whether the sample's crossing has a flaw exactly if it had one already, or has a reading out of
// range, a gap of over 200 ms, too great a length or a lead that reaches back to a flush.
pub spec fn finds_flaws(before: Platform, after: Platform, at: Int, reading: Int) -> Bool {
  if before.current is none and not is_load(before, reading) { return true }

  crossing = after.current else after.ended[after.ended.size - 1]
  (crossing.flaw is none)
    == (before.current?.flaw is none
      and before.settings.min_reading <= reading <= before.settings.max_reading
      and before.last_sample is some(last)
      and at - last <= 200
      and crossing.end - crossing.start <= before.settings.max_crossing_ms
      and crossing.rivals_after >= (after.resumed_at else -1))
}

// Whether `resumed_at` is set by the first sample after a flush, and by no other.
pub spec fn notes_resuming(before: Platform, after: Platform, at: Int) -> Bool {
  is_first = before.flushes.size > 0 and before.last_sample is none
  (after.resumed_at else -1) == if is_first { at } else { before.resumed_at else -1 }
}

// **Keeps up.**

// Whether the zero makes up all that a sound crossing left behind, once it's over, as far as 200 g
// for each second that it lasted.
pub spec fn makes_up_mud(before: Platform, after: Platform, reading: Int) -> Bool {
  was = before.current else return true
  if after.current is not none { return true }

  crossing = after.ended[was.number - 1]
  every grams in 0..=(was.end - was.start) / 5 {
    if crossing.flaw is none and has_left(crossing, reading, grams) {
      after.zero >= before.zero + grams
    }
  }
}

// Whether the reading that ended a crossing, and all of its last half second, were at least `grams`
// above its zero.
spec fn has_left(crossing: Crossing, reading: Int, grams: Int) -> Bool {
  spec slots = crossing.trace.slots
  reading >= crossing.zero + grams
    and every load in slots[max(slots.size - 10, 0)..] { load >= grams }
}

// **One result.**

// Whether a crossing begins with a load, has its end moved up to each later one, and is over at the
// first sample that finds the platform empty half a second after that.
pub spec fn tracks_crossing(before: Platform, after: Platform, at: Int, reading: Int) -> Bool {
  if is_load(before, reading) {
    return after.current is some(crossing)
      and crossing.start == (before.current?.start else at)
      and crossing.end == at
  }

  was = before.current else return after.current is none
  if at - was.end < 500 {
    after.current is some(crossing) and is_same_crossing(crossing, was)
  } else {
    after.current is none and is_same_crossing(after.ended[was.number - 1], was)
  }
}

pub spec fn is_same_crossing(a: Crossing, b: Crossing) -> Bool {
  a.start == b.start and a.end == b.end and a.zero == b.zero
}

pub spec fn is_outcome_of(crossing: Crossing, outcome: Outcome) -> Bool {
  outcome.start == crossing.start
    and outcome.end == crossing.end
    and outcome.tags_after == crossing.tags_after
    and outcome.zero == crossing.zero
}

// **Clean history.**

// What an animal's history becomes with these outcomes.
pub spec fn history_after(
  history: [Weighing],
  tag: Tag,
  outcomes: [Outcome],
  limit: Int,
) -> [Weighing] {
  last = outcomes.last() else return history
  before = history_after(history, tag, outcomes[..outcomes.size - 1], limit)
  if last.verdict is :weighed(weight) and weight.tag == tag {
    with_entry(before, last.start, weight, limit)
  } else {
    before
  }
}

pub spec fn is_weight_of(tag: Tag, outcome: Outcome) -> Bool {
  outcome.verdict is :weighed(weight) and weight.tag == tag
}
