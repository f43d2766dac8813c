// Reads a weight from the shape of a crossing's load. One animal makes three steps:
//
//              ______________
//       ______/   all four   \______
//     _/ front                 hind \_

import ./loads { Percent, mean, median, moving_means, share, spread }
import ./outcome { Grade, Reason }
import ./site { Settings }
import ./smoothing { is_fading, is_settling }
import ./trace { slot_ms }
import ./units { Load }

// Cattle sway about twice a second as they walk, so a mean over this long cancels most of that.
// Such a mean is called a level.
const sway_slots = 500 / slot_ms

// All four feet are aboard above this share of the highest level. Three feet carry about 78%.
const four_feet_percent = 85

// The hind feet are still landing at the start of that stretch, and the front lifting at its end.
const edge_slots = 100 / slot_ms

// What the front or the hind feet may carry, as a share of the animal.
const min_two_feet_percent = 35
const max_two_feet_percent = 66

// A pause on the way on or off lasts this long, and stays within this share of the animal.
const pause_slots = 300 / slot_ms
const pause_percent = 10

// Nothing is standing on a platform that carries less than this share of the animal.
const empty_percent = 1

// One animal's pauses on the same two feet agree to within this share of it, apart from its sway.
const same_feet_percent = 5

// Its front and hind feet add up to its weight, to within this share.
const balance_percent = 6

// On each side of a dip, the load is higher by this share of the dip's load, and by this share of
// the animal. The first lets a footfall overshoot, and the second lets the empty platform ring.
const dip_load_percent = 50
const dip_animal_percent = 10

pub data Measurement { grams: i32, grade: Grade }

// A crossing's loads, cut around the stretch that has all four feet aboard.
type Stages { boarding: [Load], aboard: [Load], leaving: [Load] } where aboard.size >= sway_slots

// How long a stretch is, how many grams its loads swing and its levels drift, and how far off the
// zero turned out to be.
type Roughness { slots: Size, swing: Size, drift: Size, zero_shift: Size }

// The most roughness that a grade allows. The shares are of the weight.
table Tolerance | min_ms: Int | swing: Percent | drift: Percent | zero_shift: Percent {
  good          | 1000        | 15             | 3              | 1
  fair          | 500         | 25             | 6              | 3
}

// Whether the load pauses on two feet, then holds the weight on four, and then pauses on two again.
// Its numbers are written out, so that a change to the constants above can't loosen it.
spec fn has_three_steps(loads: [Load], grams: Int) -> Bool {
  any middle in 0..=loads.size - 10 {
    holds_weight(loads[middle..middle + 10], grams)
      and has_pause(loads[..middle], grams)
      and has_pause(loads[middle + 10..], grams)
  }
}

// Whether every load is within a quarter of the weight.
spec fn holds_weight(loads: [Load], grams: Int) -> Bool {
  every load in loads { (load - grams).abs() <= grams / 4 }
}

// Whether the load stays between 25% and 76% of the weight for 300 ms.
spec fn has_pause(loads: [Load], grams: Int) -> Bool {
  any end in 6..=loads.size {
    every load in loads[end - 6..end] { grams / 4 <= load <= grams * 76 / 100 }
  }
}

// Whether the load falls to a tenth of the weight, between two loads of over a fifth of it.
spec fn empties_midway(loads: [Load], grams: Int) -> Bool {
  any i, load in loads {
    load <= grams / 10
      and (any earlier in loads[..i] { earlier > grams / 5 })
      and (any later in loads[i + 1..] { later > grams / 5 })
  }
}

// Weighs the animal that made `loads`. `residue` is what the empty platform read once it had gone.
pub fn measure(loads: [Load], residue: Load, settings: Settings) -> Measurement {
  claim if succeeds {
    settings.detect_grams <= result.grams <= settings.max_animal_grams
  }

  // **Three steps.** This can't rule out an animal that baulks hoof by hoof, which makes them too.
  claim if succeeds { has_three_steps(loads, result.grams) }

  // Two animals that were aboard one after the other don't get one weight.
  claim if succeeds { not empties_midway(loads, result.grams) }

  stages = find_stages(loads) else fail Reason.too_quick
  levels = moving_means(stages.aboard, sway_slots)
  grams = mean(levels)

  // A sensor that chatters can keep a crossing going while its load averages next to nothing.
  if grams < settings.detect_grams { fail Reason.incomplete }

  // A wrong zero distorts the steps, so it would be mistaken for company.
  if residue.abs() > share(grams, Tolerance.fair.zero_shift) { fail Reason.zero_shifted }

  if grams > settings.max_animal_grams or has_dip(loads, grams) { fail Reason.crowded }

  front = pauses(stages.boarding, grams)
  hind = pauses(stages.leaving, grams)
  swing = spread(stages.aboard)
  if shows_company(front, hind, swing, grams) { fail Reason.crowded }
  if not (has_two_feet(front, grams) and has_two_feet(hind, grams)) { fail Reason.incomplete }

  roughness = Roughness {
    slots: stages.aboard.size,
    swing,
    drift: spread(levels),
    zero_shift: residue.abs(),
  }

  grade = roughness.grade(grams)
  proof stages_are_steps(loads, stages.boarding.size, loads.size - stages.leaving.size, grams)
  Measurement { grams: i32(grams), grade }
}

// The three stages make three steps, though `aboard` leaves out two slots at each edge.
proof fn stages_are_steps(loads: [Load], start: Int, end: Int, grams: Int) {
  require 0 <= start and start + 14 <= end <= loads.size
  require has_pause(loads[..start], grams) and has_pause(loads[end..], grams)
  require holds_weight(loads[start + 2..end - 2], grams)
  claim has_three_steps(loads, grams)
}

// Returns none if the load wasn't near its highest for a whole sway.
fn find_stages(loads: [Load]) -> Stages? {
  if loads.size < sway_slots { return none }

  threshold = share(try moving_means(loads, sway_slots).max(), four_feet_percent)
  start = try loads.find_where(load => load >= threshold)
  end = (try loads.find_last_where(load => load >= threshold)) + 1
  if end - start < sway_slots + 2 * edge_slots { return none }

  Stages {
    boarding: loads[..start],
    aboard: loads[start + edge_slots..end - edge_slots],
    leaving: loads[end..],
  }
}

// One animal's load rises and then falls. A second that runs makes no pause, but does leave a dip.
fn has_dip(loads: [Load], grams: Load) -> Bool {
  claim if grams >= 0 and empties_midway(loads, grams) { result }

  // A load over `rebound` would complete a dip.
  var peak = Int.min_value(), rebound = Int.max_value()
  for done, load in loads {
    invariant every earlier in loads[..done] { earlier <= peak }
    invariant every i, low in loads[..done] {
      if grams >= 0 and low <= grams / 10 and any earlier in loads[..i] { earlier > grams / 5 } {
        rebound <= grams / 5 and every later in loads[i + 1..done] { later <= grams / 5 }
      }
    }

    if load > rebound { return true }
    rim = load + max(share(load, dip_load_percent), share(grams, dip_animal_percent))
    if peak > rim { rebound = min(rebound, rim) }
    peak = max(peak, load)
  }

  false
}

// A second animal, tagged or not, adds steps of its own to the first one's three.
fn shows_company(front: [Load], hind: [Load], swing: Size, grams: Load) -> Bool {
  // Two feet sway about half as much as four.
  leeway = share(grams, same_feet_percent) + swing / 2
  has_extra_step(front, grams, leeway)
    or has_extra_step(hind, grams, leeway)
    or is_unbalanced(front, hind, grams)
}

fn has_extra_step(found: [Load], grams: Load, leeway: Int) -> Bool {
  found.any(pause => not is_two_feet(pause, grams)) or spread(found) > leeway
}

fn is_unbalanced(front: [Load], hind: [Load], grams: Load) -> Bool {
  if front.is_empty() or hind.is_empty() { return false }
  (mean(front) + mean(hind) - grams).abs() > share(grams, balance_percent)
}

// An animal that puts its front feet on and backs off also makes a level stretch, at half its
// weight. Only a pause at about half the load, on each side, shows that the stretch had four feet.
fn has_two_feet(found: [Load], grams: Load) -> Bool {
  found.any(pause => is_two_feet(pause, grams))
}

fn is_two_feet(load: Load, grams: Load) -> Bool {
  share(grams, min_two_feet_percent) <= load <= share(grams, max_two_feet_percent)
}

// The load at each pause on one side of the stretch. A pause may include the edge of a footfall,
// which would pull a mean far enough to look like a second animal.
fn pauses(side: [Load], grams: Load) -> List<Load> {
  claim every pause in result {
    if grams >= 0 and is_two_feet(pause, grams) { has_pause(side, grams) }
  }

  var found = List<Load>()
  for start in 0..=side.size - pause_slots {
    run = side[start..start + pause_slots]
    is_level = spread(run) <= share(grams, pause_percent)
    if is_level and not is_false_pause(side, start, grams) { found.push(median(run)) }
  }

  found
}

// Whether the level run at `start` only looks like a pause.
fn is_false_pause(side: [Load], start: Size, grams: Load) -> Bool {
  proved require start + pause_slots <= side.size

  end = start + pause_slots
  run = side[start..end]

  // Beside a heavy animal any light load looks level, even if nothing is standing there.
  is_empty = run.any(load => load < share(grams, empty_percent)) or is_fading(side, start, end)

  // A reading that hasn't yet settled on two feet would seem to be a step of its own. One that's
  // settling on any other load does count, since that may be a second animal.
  is_empty or (is_settling(side, start, grams) and is_two_feet(median(run), grams))
}

fn Roughness.grade(self, grams: Load) -> Grade {
  if @excess(:fair, grams) is some(reason) { fail reason }
  if @excess(:good, grams) is none { :good } else { :fair }
}

// Returns the first way in which a stretch is rougher than `tolerance` allows.
fn Roughness.excess(self, tolerance: Tolerance, grams: Load) -> Reason? {
  if @slots < tolerance.min_ms / slot_ms { return :too_quick }
  if @swing > share(grams, tolerance.swing) { return :unsteady }
  if @drift > share(grams, tolerance.drift) { return :unsteady }
  if @zero_shift > share(grams, tolerance.zero_shift) { :zero_shifted } else { none }
}
