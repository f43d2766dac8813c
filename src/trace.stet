// Records a crossing's load in slots of equal length, so that neither its analysis nor its memory
// depends on the host's sample rate.

import ./units { Load }

pub const slot_ms = 50

pub type Trace {
  // The mean load in each complete slot.
  pub readonly slots: List<Load> = [],
  // The slot that's being filled: how long it is so far, and its grams times milliseconds.
  partial_ms: Int = 0,
  partial_sum: Int = 0,
}
  where 0 <= partial_ms < slot_ms
    and -(1 << 32) * partial_ms <= partial_sum <= (1 << 32) * partial_ms

pub fn Trace.new() -> Trace { Trace {} }

// How much time has been recorded.
pub spec fn Trace.ms(self) -> Int { @slots.size * slot_ms + @partial_ms }

// Records a load that lasted for `ms`.
pub fn Trace.add(edit self, load: Load, ms: Int) {
  claim @ms() == old @ms() + max(ms, 0)

  var left = ms
  while left > 0 {
    part = min(left, slot_ms - @partial_ms)
    filled = @partial_ms + part
    sum = @partial_sum + load * part
    left -= part

    if filled == slot_ms {
      @slots.push(sum / slot_ms)
      (@partial_ms, @partial_sum) = (0, 0)
    } else {
      (@partial_ms, @partial_sum) = (filled, sum)
    }
  }
}
