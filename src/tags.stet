// Holds ear tag reads until the crossings that they may fit have been judged. Then they're *swept*
// out. A tag is *forgotten* when the host takes it off the roll, which removes none of its reads.

import ./platform { Crossing }
import ./units { Millis, Tag }

// A read is void once its tag has been forgotten. It then names no weight, but is still a rival to
// any other tag, since the animal on the platform may have been the forgotten one.
pub data Read { at: Millis, tag: Tag, is_void: Bool = false }

// Whose a crossing is. It's `nobody` if every read that fits is void, and otherwise `several` if
// more than one tag was read near it.
pub type Fit = nobody | only(Tag) | several

// A read as it's kept. Whether it's void is in `voided`, so forgetting a tag visits no reads.
data Held { at: Millis, tag: Tag }

// A replayed log may have a month of reads waiting, in any order. So they wait in a heap, and only
// those that have been gathered from it are ever searched.
pub type Reads {
  ahead: Heap<Held> = Heap(),
  gathered: List<Held> = [],
  // Forgotten tags, each with the times of its reads since. Its other reads are void.
  //
  // Times are enough, though a void read then passes for a new one with the same tag and time. The
  // two fit the same crossings, are swept together and are both void if the tag is forgotten again.
  // So the void one only ever names a weight that the new one would.
  voided: Map<Tag, Set<Millis>> = Map(),
  // Every read that was ever added, so that a claim covers those that were swept out too.
  pub readonly heard: ProofOnly<List<Read>> = proof_only([]),
  // Every read that's later than this is still kept.
  pub readonly swept_until: ProofOnly<Int> = proof_only(-1),
}
  claim is_heap(@ahead.items(), is_earlier)
  claim every held in @ahead.items() { is_heard(held, @heard) }
  claim every held in @gathered { is_heard(held, @heard) }
  claim every read in @heard {
    spec held = Held { at: read.at, tag: read.tag }
    read.at <= @swept_until or @ahead.items().has(held) or @gathered.has(held)
  }
  claim every read in @heard {
    read.at <= @swept_until
      or @stands(read.at, read.tag) == @heard.has(Read { ..read, is_void: false })
  }

spec fn is_heard(held: Held, heard: [Read]) -> Bool {
  any read in heard { read.at == held.at and read.tag == held.tag }
}

pub spec fn Reads.is_gathered_until(self, time: Int) -> Bool {
  every held in @ahead.items() { held.at > time }
}

// Whether `tag` was read in a span of time, and no other tag was. Void reads count.
spec fn is_only_tag(tag: Tag, heard: [Read], after: Int, until: Int) -> Bool {
  (any read in heard { after < read.at <= until and read.tag == tag })
    and (every read in heard {
      if after < read.at <= until { read.tag == tag }
    })
}

// Whether a crossing's weight may have `tag`: it's the only one since the lead began, and has a
// read that fits and isn't void.
pub spec fn may_name(tag: Tag, heard: [Read], crossing: Crossing) -> Bool {
  is_only_tag(tag, heard, crossing.rivals_after, crossing.end) and any read in heard {
    crossing.tags_after < read.at <= crossing.end and read.tag == tag and not read.is_void
  }
}

// The same reads, but with those of `tag` void.
pub spec fn with_void(reads: [Read], tag: Tag) -> [Read] {
  reads.map(read => Read { ..read, is_void: read.is_void or read.tag == tag })
}

// **One tag.** Forgetting a tag never lets a weight be named that couldn't have been before.
pub proof fn voiding_names_nobody(heard: [Read], forgotten: Tag, crossing: Crossing) {
  claim every tag: Tag {
    may_name(tag, with_void(heard, forgotten), crossing)
      == (tag != forgotten and may_name(tag, heard, crossing))
  }
}

pub fn Reads.new() -> Reads { Reads {} }

// How many are being kept.
pub fn Reads.count(self) -> Int { @ahead.size + @gathered.size }

pub fn Reads.add(edit self, at: Millis, tag: Tag) {
  @ahead.push(Held { at, tag }, is_earlier)
  if edit @voided.get(tag) is some(since) { since.add(at) }
  @heard = proof_only(@heard + [Read { at, tag }])
}

// Lets `fit` see every read up to `time`.
pub fn Reads.gather_until(edit self, time: Int) {
  claim @is_gathered_until(time)
  claim @heard == old @heard and @swept_until == old @swept_until

  while @ahead.peek() is some(first) and first.at <= time {
    decreases @ahead.size

    @gathered.push(first)
    @ahead.pop(is_earlier)
  }
}

// Drops the reads up to `time`, void or not.
pub fn Reads.sweep_until(edit self, time: Int) {
  @gather_until(time)
  @swept_until = proof_only(max(@swept_until, time))
  for held in @gathered {
    if held.at <= time and edit @voided.get(held.tag) is some(since) { since.swap_remove(held.at) }
  }

  @gathered.retain(held => held.at > time)
}

// Makes every read of `tag` so far void.
pub fn Reads.void(edit self, tag: Tag) {
  @voided[tag] = Set()
  @heard = proof_only(with_void(@heard, tag))

  // A tag with no reads left needs no entry. Finding those visits every read, so it waits until
  // they're the greater part.
  if @voided.size > 2 * @count() {
    tags = @held_tags()
    @voided.retain((voided, _) => tags.has(voided))
  }
}

pub fn Reads.fit(self, crossing: Crossing) -> Fit {
  proved require @swept_until <= crossing.rivals_after and @is_gathered_until(crossing.end)
  claim every tag: Tag { (result == :only(tag)) == may_name(tag, @heard, crossing) }

  first = @gathered.first_where(held => crossing.fits(held.at) and @stands(held.at, held.tag))
    else return :nobody
  has_rival = @gathered.any(held => crossing.is_near(held.at) and held.tag != first.tag)
  if has_rival { :several } else { :only(first.tag) }
}

fn Reads.held_tags(self) -> Set<Tag> {
  claim every held in @ahead.items() { result.has(held.tag) }
  claim every held in @gathered { result.has(held.tag) }

  Set.of((@ahead.unordered() + @gathered).map(held => held.tag))
}

// Whether any of the reads that are kept with this time and tag isn't void.
fn Reads.stands(self, at: Millis, tag: Tag) -> Bool {
  since = @voided.get(tag) else return true
  since.has(at)
}

fn is_earlier(a: Held, b: Held) -> Bool { a.at < b.at }
