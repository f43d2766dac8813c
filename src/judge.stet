// Decides what becomes of a crossing, from its flaw, its load and its tags.

import ./outcome { Verdict, Weight }
import ./platform { Crossing }
import ./shape
import ./tags { Reads }

pub fn verdict(crossing: Crossing, reads: Reads, max_animal_grams: i32) -> Verdict {
  if crossing.flaw is some(flaw) { return :rejected(flaw) }

  measurement = shape.measure(crossing.loads(), crossing.residue(), max_animal_grams) catch reason {
    return :rejected(reason)
  }

  match reads.fit(crossing) {
    :nobody => :rejected(:no_tag)
    :several => :rejected(:several_tags)
    :only(tag) => :weighed(Weight { tag, grams: measurement.grams, grade: measurement.grade })
  }
}
