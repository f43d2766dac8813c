// What the library says about a crossing.

import ./units { Millis, Reading, Tag }

// The one result of a crossing.
pub data Outcome {
  // Crossings are numbered from 1, so the far end of an uplink can tell if it has missed one.
  number: Size,
  // The times of the first and last samples that didn't show an empty platform.
  start: Millis,
  end: Millis,
  // A tag fits the crossing if it was read after this time, and no later than `end`. An earlier
  // read names no weight, but counts against other tags from `tag_lead_ms` before `start`.
  tags_after: Int,
  // The zero that the crossing was measured from, in grams.
  zero: Reading,
  verdict: Verdict,
}

pub type Verdict = weighed(Weight) | rejected(Reason)

pub data Weight { tag: Tag, grams: i32, grade: Grade }

// Why a crossing couldn't be used.
pub type Reason =
  // A reading was outside the sensor's range.
  | sensor_fault
  // Samples were missing during the crossing, or just before or after it. Or there was a flush
  // during it, or up to `tag_lead_ms` before it.
  | interrupted
  // The platform stayed loaded for longer than `max_crossing_ms`.
  | too_long
  // All four feet weren't aboard for long enough.
  | too_quick
  // The load shows more than one animal, or one that stepped back and forth.
  | crowded
  // The load swung or drifted too much while all four feet were aboard.
  | unsteady
  // The load didn't come and go two feet at a time, so it may never have been a whole animal.
  | incomplete
  // The empty platform afterward was too far from the zero that the crossing was measured from.
  | zero_shifted
  // The crossing could be weighed, but no ear tag fits it.
  | no_tag
  // The crossing could be weighed and an ear tag fits it, but another was read during it, or up to
  // `tag_lead_ms` before it.
  | several_tags

// How far a weight can be trusted.
pub type Grade =
  // A long and level stretch, on a zero that held.
  | good
  // A short or rough stretch, or a zero that moved a little.
  | fair
  // The crossing looked usable, but most of the animal's recent weights are over 10% away.
  | suspect
