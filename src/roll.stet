// Every animal that's known, and when each was last seen. It's kept apart from the reads and the
// histories, so that it can have no say in a crossing's outcome.

import ./units { Millis, Tag }

pub type Roll { times: Map<Tag, Millis> = Map() }

pub fn Roll.new() -> Roll { Roll {} }

// It's none if the animal isn't on the roll.
pub fn Roll.last_seen(self, tag: Tag) -> Millis? { @times.get(tag) }

// In rising order.
pub fn Roll.tags(self) -> List<Tag> { @times.keys().sorted() }

pub fn Roll.set_last_seen(edit self, at: Millis, tag: Tag) { @times[tag] = at }

// Sightings may come in any order, and the latest counts.
pub fn Roll.see(edit self, at: Millis, tag: Tag) {
  edit latest = @times.get_or_insert(tag, at)
  latest = max(latest, at)
}
