// Holds ear tag reads until the crossings that they may fit have been judged.

import ./platform { Crossing }
import ./units { Millis, Tag }

pub data Read { at: Millis, tag: Tag }

// How many different tags fit a crossing.
pub type Fit = nobody | only(Tag) | several

// The reads are in the order that they were pushed, which needn't be that of their times.
pub type Reads { pub readonly held: List<Read> = [] }

pub fn Reads.new() -> Reads { Reads {} }

pub fn Reads.add(edit self, read: Read) { @held.push(read) }

pub fn Reads.forget_until(edit self, time: Int) { @held.retain(read => read.at > time) }

pub fn Reads.fit(self, crossing: Crossing) -> Fit {
  first = @held.first_where(read => crossing.fits(read.at)) else return :nobody
  has_rival = @held.any(read => crossing.fits(read.at) and read.tag != first.tag)
  if has_rival { :several } else { :only(first.tag) }
}
