// A time in milliseconds, on the host's clock. Samples and tag reads share that clock.
pub type Millis = Int where it >= 0

// What the load cells report, in grams, with any mud included.
pub type Reading = i32

// Grams above the zero. It has room for the difference between any two readings.
pub type Load = Int where -(1 << 32) <= it <= 1 << 32

// An ear tag's number, such as the 15 digits of an ISO 11784 tag. Every value is a tag, even 0.
pub type Tag = u64
