// Every animal that's known, and when each was last seen. It's kept apart from the reads and the
// histories, so that it can have no say in a crossing's outcome.

import ./units { Millis, Tag }

pub type Roll { times: Map<Tag, Millis> = Map() }

// Whether this is the roll `before`, but with `tag` on it and last seen at `at`.
pub spec fn Roll.is_updated(self, before: Roll, at: Int, tag: Tag) -> Bool {
  (@last_seen(tag) is some(time) and time == at)
    and every other: Tag { other == tag or @last_seen(other) == before.last_seen(other) }
}

pub spec fn Roll.is_after_sighting(self, before: Roll, at: Int, tag: Tag) -> Bool {
  @is_updated(before, max(at, before.last_seen(tag) else at), tag)
}

pub fn Roll.new() -> Roll { Roll {} }

// It's none if the animal isn't on the roll.
pub fn Roll.last_seen(self, tag: Tag) -> Millis? { @times.get(tag) }

// In rising order.
pub fn Roll.tags(self) -> List<Tag> {
  claim every tag: Tag { result.has(tag) == (@last_seen(tag) is not none) }
  claim every i, tag in result {
    every earlier in result[..i] { earlier < tag }
  }

  @times.keys().sorted()
}

pub fn Roll.set_last_seen(edit self, at: Millis, tag: Tag) { @times[tag] = at }

// Sightings may come in any order, and the latest counts.
pub fn Roll.see(edit self, at: Millis, tag: Tag) {
  edit latest = @times.get_or_insert(tag, at)
  latest = max(latest, at)
}

// Returns whether the tag was on the roll.
pub fn Roll.remove(edit self, tag: Tag) -> Bool { @times.swap_remove(tag) is not none }
