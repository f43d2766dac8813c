// What the library says about a crossing.

// Why a crossing couldn't be used.
pub type Reason =
  // A reading was outside the sensor's range.
  | sensor_fault
  // Samples were missing during the crossing, or just before or after it.
  | interrupted
  // The platform stayed loaded for longer than `max_crossing_ms`.
  | too_long
