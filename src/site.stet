// What differs from one installation to the next.

import ./units { Reading }

// Start from `Settings.standard`, and change what differs at your site.
pub data Settings {
  // A lower reading, in grams, means that the sensor has failed.
  min_reading: Reading = -50_000,
  // So does a higher one.
  max_reading: Reading = 3_000_000,
  // A load this far above the zero is an animal. Anything less is mud.
  detect_grams: i32 = 20_000,
  // A heavier load has to be more than one animal. Set it just above your heaviest.
  max_animal_grams: i32 = 1_200_000,
  // A crossing that lasts longer is rejected, which bounds the memory that one can take.
  max_crossing_ms: u32 = 120_000,
  // The head goes before the feet, so a tag read this long before a crossing still fits it.
  tag_lead_ms: u32 = 500,
}
