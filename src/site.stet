// What differs from one installation to the next.

import ./units { Reading }

// Start from `standard_settings`, and change what differs at your site.
pub data Settings {
  // A lower reading, in grams, means that the sensor has failed.
  min_reading: Reading = -50_000,
  // So does a higher one.
  max_reading: Reading = 3_000_000,
  // A load this far above the zero is an animal. Anything less is mud.
  detect_grams: i32 = 20_000,
  // A heavier load has to be more than one animal. Set it just above your heaviest.
  max_animal_grams: i32 = 1_200_000,
  // A crossing that lasts longer is rejected, which bounds the memory that one can take.
  max_crossing_ms: u32 = 120_000,
  // The head goes before the feet, so a tag read this long before a crossing still counts. Set it
  // to the longest that an animal can take to step on after it's read.
  tag_lead_ms: u32 = 500,
  // A result waits this long after its crossing's end, for tag reads that are still on their way.
  tag_delay_ms: u32 = 2000,
  // How many weights are kept for each animal.
  history_size: u16 = 128,
  // A tag read that's further ahead of the latest sample is refused, since its clock may be wrong.
  tag_ahead_ms: u32 = 60_000,
  // A report calls an animal overdue if it was last seen more than this long before it, or after.
  overdue_ms: u64 = 48 * 3_600_000,
}

pub type BadSettings =
  // The zero is outside the sensor's range.
  | zero_out_of_range
  // `detect_grams` isn't above 0 and below `max_animal_grams`.
  | bad_threshold

// These aren't `where` rules, since a value that broke one would abort the host.
pub fn Settings.check(self, zero: Reading) {
  if not @is_in_range(zero) { fail BadSettings.zero_out_of_range }
  if not 0 < @detect_grams < @max_animal_grams { fail BadSettings.bad_threshold }
}

pub fn Settings.is_in_range(self, reading: Reading) -> Bool {
  @min_reading <= reading <= @max_reading
}
