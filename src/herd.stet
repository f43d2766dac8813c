// Each animal's latest weights.

import ./outcome { Grade, Weight }
import ./units { Millis, Tag }

// A new weight is compared with at most this many before it. They outvote one that was wrong, and
// a real change soon outvotes them.
const compared_count = 5

// An animal may have changed by any amount in more than two weeks.
const recent_ms = 14 * 24 * 3_600_000

// A full drink is nearly this much of an animal's weight.
const usual_change_percent = 10

// One entry in an animal's history. Its time is the start of the crossing.
pub data Weighing { at: Millis, grams: i32, grade: Grade }

pub type Herd { pub readonly history_size: u16, histories: Map<Tag, List<Weighing>> = Map() }
  claim every _, history in @histories { history.size <= @history_size }

// A history with one more entry, less its oldest if it would then have more than `limit`.
pub spec fn with_entry(history: [Weighing], at: Millis, weight: Weight, limit: Int) -> [Weighing] {
  longer = history + [Weighing { at, grams: weight.grams, grade: weight.grade }]
  if longer.size > limit { longer[1..] } else { longer }
}

// Whether anything is kept for this tag, even an empty history.
pub spec fn Herd.has(self, tag: Tag) -> Bool { @histories.has(tag) }

pub fn Herd.new(history_size: u16) -> Herd { Herd { history_size } }

// Oldest first.
pub fn Herd.history(self, tag: Tag) -> [Weighing] {
  if @histories.get(tag) is some(history) { history[..] } else { [] }
}

pub fn Herd.record(edit self, at: Millis, weight: Weight) {
  claim @history(weight.tag)
    == with_entry((old self).history(weight.tag), at, weight, @history_size)
  claim every other: Tag {
    other == weight.tag or @history(other) == (old self).history(other)
  }

  edit history = @histories.get_or_insert(weight.tag, [])
  history.push(Weighing { at, grams: weight.grams, grade: weight.grade })
  if history.size > @history_size { history.remove(0) }
}

pub fn Herd.remove(edit self, tag: Tag) { @histories.swap_remove(tag) }

// Whether most of the animal's recent weights disagree with this one. It's the only sign of a calf
// that walks in step with its mother, or of a tag that belongs to a bystander.
pub fn Herd.doubts(self, at: Millis, weight: Weight) -> Bool {
  latest = @history(weight.tag).last_items(compared_count)
  recent = latest.filter(earlier => (at - earlier.at).abs() <= recent_ms)
  2 * recent.count(earlier => not is_usual_change(earlier.grams, weight.grams)) > recent.size
}

fn is_usual_change(from: i32, to: i32) -> Bool {
  (Int(to) - from).abs() * 100 <= Int(from) * usual_change_percent
}
