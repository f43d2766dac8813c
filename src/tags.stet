// Holds ear tag reads until the crossings that they may fit have been judged.

import ./platform { Crossing }
import ./units { Millis, Tag }

// A read is void once its tag has been forgotten. It then names no weight, but is still a rival to
// any other tag, since the animal on the platform may have been the forgotten one.
pub data Read { at: Millis, tag: Tag, is_void: Bool = false }

// Whose a crossing is. It's `nobody` if every read that fits is void, and otherwise `several` if
// more than one tag was read near it.
pub type Fit = nobody | only(Tag) | several

// The reads are in the order that they were pushed, which needn't be that of their times.
pub type Reads {
  pub readonly held: List<Read> = [],
  // Every read that was ever added, so that a claim covers those that were swept out too.
  pub readonly heard: ProofOnly<List<Read>> = proof_only([]),
  pub readonly forgotten_until: ProofOnly<Int> = proof_only(-1),
}
  claim every read in @held { @heard.has(read) }
  claim every read in @heard { read.at <= @forgotten_until or @held.has(read) }

// Whether `tag` was read in a span of time, and no other tag was. Void reads count.
pub spec fn is_only_tag(tag: Tag, heard: [Read], after: Int, until: Int) -> Bool {
  (any read in heard { after < read.at <= until and read.tag == tag })
    and (every read in heard {
      if after < read.at <= until { read.tag == tag }
    })
}

// Whether a crossing's weight may have `tag`: it's the only one since the lead began, and has a
// read that fits and isn't void.
pub spec fn may_name(tag: Tag, heard: [Read], crossing: Crossing) -> Bool {
  is_only_tag(tag, heard, crossing.rivals_after, crossing.end) and any read in heard {
    crossing.tags_after < read.at <= crossing.end and read.tag == tag and not read.is_void
  }
}

// The same reads, but with those of `tag` void.
pub spec fn with_void(reads: [Read], tag: Tag) -> [Read] {
  reads.map(read => Read { ..read, is_void: read.is_void or read.tag == tag })
}

// **One tag.** Forgetting a tag never lets a weight be named that couldn't have been before.
pub proof fn voiding_names_nobody(heard: [Read], forgotten: Tag, crossing: Crossing) {
  claim every tag: Tag {
    may_name(tag, with_void(heard, forgotten), crossing)
      == (tag != forgotten and may_name(tag, heard, crossing))
  }
}

pub fn Reads.new() -> Reads { Reads {} }

pub fn Reads.add(edit self, read: Read) {
  @held.push(read)
  @heard = proof_only(@heard + [read])
}

pub fn Reads.forget_until(edit self, time: Int) {
  @held.retain(read => read.at > time)
  @forgotten_until = proof_only(max(@forgotten_until, time))
}

pub fn Reads.void(edit self, tag: Tag) {
  for edit read in @held {
    if read.tag == tag { read.is_void = true }
  }

  @heard = proof_only(with_void(@heard, tag))
}

pub fn Reads.fit(self, crossing: Crossing) -> Fit {
  proved require @forgotten_until <= crossing.rivals_after
  claim every tag: Tag { (result == :only(tag)) == may_name(tag, @heard, crossing) }

  first = @held.first_where(read => crossing.fits(read.at) and not read.is_void) else return :nobody
  has_rival = @held.any(read => crossing.is_near(read.at) and read.tag != first.tag)
  if has_rival { :several } else { :only(first.tag) }
}
