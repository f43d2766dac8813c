// Decides what becomes of a crossing, from its flaw, its load, its tags and its animal's history.

import ./herd { Herd }
import ./outcome { Verdict, Weight }
import ./platform { Crossing }
import ./shape
import ./site { Settings }
import ./tags { Read, Reads, may_name }
import ./units { Tag }

// **No lost weight.** The right verdict is a weight if the samples are sound, the load can be
// measured and one tag may name it. Otherwise it's a rejection. The weight is the one measured,
// though it may be suspect.
pub spec fn is_right(
  given: Verdict,
  crossing: Crossing,
  heard: [Read],
  settings: Settings,
) -> Bool {
  if crossing.flaw is some(flaw) { return given == :rejected(flaw) }
  if not crossing.is_complete() { return false }

  if shape.measure(crossing.loads(), crossing.residue(), settings) returns measurement {
    match given {
      :weighed(weight) => {
        may_name(weight.tag, heard, crossing)
          and weight.grams == measurement.grams
          and (weight.grade == measurement.grade or weight.grade is :suspect)
      }
      :rejected(_) => every tag: Tag { not may_name(tag, heard, crossing) }
    }
  } else {
    given is :rejected(_)
  }
}

pub fn verdict(crossing: Crossing, reads: Reads, herd: Herd, settings: Settings) -> Verdict {
  proved require crossing.flaw is not none or reads.swept_until <= crossing.rivals_after
  proved require crossing.is_complete() and reads.is_gathered_until(crossing.end)
  claim is_right(result, crossing, reads.heard, settings)

  if crossing.flaw is some(flaw) { return :rejected(flaw) }

  measurement = shape.measure(crossing.loads(), crossing.residue(), settings) catch reason {
    return :rejected(reason)
  }

  match reads.fit(crossing) {
    :nobody => :rejected(:no_tag)
    :several => :rejected(:several_tags)
    :only(tag) => {
      var weight = Weight { tag, grams: measurement.grams, grade: measurement.grade }

      // Doubt doesn't reject it, or one wrong first weight would shut out all the right ones.
      if herd.doubts(crossing.start, weight) { weight.grade = :suspect }
      :weighed(weight)
    }
  }
}
