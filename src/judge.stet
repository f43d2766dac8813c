// Decides what becomes of a crossing, from its flaw, its load, its tags and its animal's history.

import ./herd { Herd }
import ./outcome { Verdict, Weight }
import ./platform { Crossing }
import ./shape
import ./tags { Reads, is_only_tag }

pub fn verdict(crossing: Crossing, reads: Reads, herd: Herd, max_animal_grams: i32) -> Verdict {
  proved require crossing.flaw is not none or reads.forgotten_until <= crossing.tags_after
  proved require crossing.is_complete()
  claim if result is :weighed(weight) {
    is_only_tag(weight.tag, reads.heard, crossing.tags_after, crossing.end)
  }

  if crossing.flaw is some(flaw) { return :rejected(flaw) }

  measurement = shape.measure(crossing.loads(), crossing.residue(), max_animal_grams) catch reason {
    return :rejected(reason)
  }

  match reads.fit(crossing) {
    :nobody => :rejected(:no_tag)
    :several => :rejected(:several_tags)
    :only(tag) => {
      var weight = Weight { tag, grams: measurement.grams, grade: measurement.grade }

      // Doubt doesn't reject it, or one wrong first weight would shut out all the right ones.
      if herd.doubts(crossing.start, weight) { weight.grade = :suspect }
      :weighed(weight)
    }
  }
}
