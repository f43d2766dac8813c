// Reports on every animal on the roll, and on the herd as a whole.

import ./roll { Roll }
import ./units { Millis, Tag }

pub data Report {
  // Every animal on the roll, in rising order of tag.
  animals: List<Animal>,
  head_count: Size,
  overdue_count: Size,
}

pub data Animal {
  tag: Tag,
  last_seen: Millis,
  // Whether `last_seen` is more than `overdue_ms` from the report's time. It may be in the future,
  // so that a wrong clock can't hide a missing animal.
  is_overdue: Bool,
}

pub fn report(roll: Roll, now: Millis, overdue_ms: u64) -> Report {
  animals = roll.tags().map(tag => {
    last_seen = roll.last_seen(tag) else never
    Animal { tag, last_seen, is_overdue: u64((now - last_seen).abs()) > overdue_ms }
  })

  Report {
    head_count: animals.size,
    overdue_count: animals.count(animal => animal.is_overdue),
    animals,
  }
}
