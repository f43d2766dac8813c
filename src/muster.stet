// Reports on every animal on the roll, and on the herd as a whole.

import ./growth
import ./herd { Herd }
import ./roll { Roll }
import ./units { Millis, Tag }

pub data Report {
  // Every animal on the roll, in rising order of tag.
  animals: List<Animal>,
  head_count: Size,
  overdue_count: Size,
  // Each mean is over the animals that have that figure, overdue or not, and is none if none has.
  mean_grams: i32?,
  mean_gain: i32?,
}

// A weight is usable if it's in the history, isn't `suspect` and is no later than the report.
pub data Animal {
  tag: Tag,
  last_seen: Millis,
  // Whether `last_seen` is more than `overdue_ms` from the report's time. It may be in the future,
  // so that a wrong clock can't hide a missing animal.
  is_overdue: Bool,
  // The median of its usable weights that are at most 7 days old, or none with fewer than three.
  grams: i32?,
  // In grams a day, from the oldest third to the newest of its usable weights that are at most 42
  // days old. It's none with fewer than nine, or if the thirds' median times are under 14 days
  // apart.
  gain: i32?,
}

// **Whole roll.** It has every animal on the roll and no other. The tags rise, so none is repeated.
pub spec fn Report.lists(self, roll: Roll) -> Bool {
  (every tag: Tag {
    (any animal in @animals { animal.tag == tag }) == (roll.last_seen(tag) is not none)
  })
    and every i, animal in @animals {
      every earlier in @animals[..i] { earlier.tag < animal.tag }
    }
}

pub spec fn Report.adds_up(self) -> Bool {
  @head_count == @animals.size
    and @overdue_count == @animals.count(animal => animal.is_overdue)
    and is_mean(@mean_grams, @animals.filter_map(animal => animal.grams))
    and is_mean(@mean_gain, @animals.filter_map(animal => animal.gain))
}

spec fn is_mean(given: i32?, figures: [i32]) -> Bool {
  value = given else return figures.is_empty()
  figures.size > 0 and value == figures.sum() / figures.size
}

pub fn report(roll: Roll, herd: Herd, now: Millis, overdue_ms: u64) -> Report {
  claim result.lists(roll)
  claim result.adds_up()

  animals = roll.tags().map(tag => {
    last_seen = roll.last_seen(tag) else never
    history = herd.history(tag)
    Animal {
      tag,
      last_seen,
      is_overdue: u64((now - last_seen).abs()) > overdue_ms,
      grams: growth.weight(history, now),
      gain: growth.gain(history, now),
    }
  })

  Report {
    head_count: animals.size,
    overdue_count: animals.count(animal => animal.is_overdue),
    mean_grams: mean(animals.filter_map(animal => animal.grams)),
    mean_gain: mean(animals.filter_map(animal => animal.gain)),
    animals,
  }
}

// It rounds toward zero.
fn mean(figures: [i32]) -> i32? {
  claim is_mean(result, figures)

  if figures.is_empty() { return none }

  var total: i128 = 0
  for figure in figures { total += figure }

  i32(total / figures.size)
}
