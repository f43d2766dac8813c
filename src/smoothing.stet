// Recognizes the work of a sensor that smooths its readings. After each step in the true load, such
// a reading closes in on the new level, by about the same share of what's left in each slot.

import ./loads { share }
import ./trace { slot_ms }
import ./units { Load }

// Over this time, a reading that's dying away keeps at most this share of itself. Uneven samples
// can make it seem to keep this many points more than it did at its steepest.
const fade_slots = 200 / slot_ms
const max_kept_percent = 60
const kept_leeway_percent = 15

// A reading that's still settling moves by over this share of the animal in this time. Each of its
// next moves keeps between these shares of the one before.
const settle_percent = 3
const settle_slots = 100 / slot_ms
const min_settle_kept_percent = 30
const max_settle_kept_percent = 85

// A load, or the difference between two.
type Change = Int where -(1 << 33) <= it <= 1 << 33

// Whether `loads[start..end]` is only a reading that's dying away.
pub fn is_fading(loads: [Load], start: Size, end: Size) -> Bool {
  proved require start + fade_slots < end <= loads.size

  var kept = 0
  for at in start..end - fade_slots {
    kept = max(kept, kept_percent(loads[at], loads[at + fade_slots]))
  }

  if kept > max_kept_percent { return false }

  // It goes on falling as steeply as it ever did, where a calf that's late to step off holds the
  // fall up. So this looks back over all of the earlier loads.
  for at in 0..end - fade_slots {
    if kept_percent(loads[at], loads[at + fade_slots]) < kept - kept_leeway_percent { return false }
  }

  true
}

// Whether the reading at `start` is still closing in on a level, for an animal of `grams`. It takes
// three moves to tell, so this looks ahead to the load 300 ms later, and is false if there's none.
pub fn is_settling(loads: [Load], start: Size, grams: Load) -> Bool {
  if start + 3 * settle_slots >= loads.size { return false }

  first_move = loads[start + settle_slots] - loads[start]
  if first_move.abs() <= share(grams, settle_percent) { return false }

  [start + settle_slots, start + 2 * settle_slots].all(at => {
    kept = kept_percent(loads[at] - loads[at - settle_slots], loads[at + settle_slots] - loads[at])
    min_settle_kept_percent <= kept <= max_settle_kept_percent
  })
}

fn kept_percent(earlier: Change, later: Change) -> Int {
  if earlier == 0 { 100 } else { 100 * later / earlier }
}
