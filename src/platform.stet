// Cuts the stream of load samples into crossings, and follows the zero between them.

import ./loads { mean, median }
import ./outcome { Outcome, Reason, Verdict }
import ./site { Settings }
import ./trace { Trace, slot_ms }
import ./units { Load, Millis, Reading }

// A crossing is over once no animal has been felt for this long, so a bounce doesn't split it.
const clear_ms = 500

// A longer silence between two samples could hide a footfall.
const max_gap_ms = 200

// The zero moves a gram in this time, or 200 g a second. That's far faster than mud builds up, and
// too slow for a gust or a resting hoof to matter.
const ms_per_zero_gram = 5

// One unbroken spell of load on the platform, however many animals made it.
pub data Crossing {
  number: Size,
  // The first and last samples that didn't show an empty platform.
  start: Millis,
  end: Millis,
  // A tag read has to be later than this to fit, and so to name the weight.
  tags_after: Int,
  // One that's later than this counts against any other tag, even if it fits an earlier crossing.
  rivals_after: Int,
  zero: Reading,
  // The first thing that went wrong with the samples. The trace stops growing there.
  flaw: Reason? = none,
  trace: Trace = Trace.new(),
  // A sample stands for the time since the one before, so the trace begins ahead of `start`.
  traced_from: Millis,
} where -1 <= rivals_after <= tags_after < start <= end and traced_from <= start

// Whether a tag that was read at this time fits the crossing.
pub fn Crossing.fits(self, at: Millis) -> Bool { @tags_after < at <= @end }

// Whether an animal that was read at this time may have been the one aboard.
pub fn Crossing.is_near(self, at: Millis) -> Bool { @rivals_after < at <= @end }

pub fn Crossing.is_too_long(self, settings: Settings) -> Bool {
  @end - @start > settings.max_crossing_ms
}

pub fn Crossing.outcome(self, verdict: Verdict) -> Outcome {
  Outcome {
    number: @number,
    start: @start,
    end: @end,
    tags_after: @tags_after,
    zero: @zero,
    verdict,
  }
}

// The load in each slot, from the one with the crossing's first sample to the one with its last.
pub fn Crossing.loads(self) -> [Load] {
  @trace.slots.first_items((@end - @traced_from).ceil_div(slot_ms))
}

// The load on the empty platform afterward, once it has had time to stop ringing.
pub fn Crossing.residue(self) -> Load {
  proved require @is_traced_until(@end + clear_ms)

  mean(@trace.slots.last_items(clear_ms / 2 / slot_ms))
}

spec fn Crossing.is_traced_until(self, time: Int) -> Bool { @trace.ms() >= time - @start }

// Whether the crossing is over: it has a flaw, or its trace goes on until the platform had cleared.
pub spec fn Crossing.is_complete(self) -> Bool {
  @flaw is not none or @is_traced_until(@end + clear_ms)
}

pub type Platform {
  pub readonly settings: Settings,
  pub readonly zero: Reading,
  pub readonly last_sample: Millis? = none,
  pub readonly current: Crossing? = none,
  pub readonly crossings_begun: Size = 0,
  pub readonly previous_end: Millis? = none,
  pub readonly has_flushed: Bool = false,
  // The time of the first sample after the latest flush. Tag reads until then may have been lost.
  pub readonly resumed_at: Millis? = none,
  // Every crossing that has ended or been cut short, oldest first.
  pub readonly ended: ProofOnly<List<Crossing>> = proof_only([]),
  // How many of them there were at each flush.
  pub readonly flushes: ProofOnly<List<Size>> = proof_only([]),
}
  claim @settings.detect_grams > 0
  claim @crossings_begun == @ended.size + (if @current is none { 0 } else { 1 })
  claim every count in @flushes { count <= @ended.size }
  claim @has_flushed == (@flushes.size > 0)
  claim (@previous_end else -1) == @end_before(@ended.size)

  // **One tag.** Tags fit from the lead, or from the crossing before.
  claim every i, crossing in @ended { @has_whole_span(i, crossing) }
  claim if @current is some(crossing) { @has_whole_span(@ended.size, crossing) }

  // The crossing that's under way, and the one before it, agree with the other fields.
  claim if @current is some(crossing) { @last_sample is some(now) and crossing.end <= now }
  claim if @current is some(crossing) { crossing.number == @crossings_begun }
  claim if @current is some(crossing) { crossing.tags_after >= (@previous_end else -1) }
  claim if @current is some(crossing) and crossing.flaw is none {
    crossing.is_traced_until(@last_sample else 0)
  }
  claim if @current is some(crossing) { crossing.zero == @zero }
  claim if @previous_end is some(end) { @last_sample is some(now) and end < now }

// The end of the crossing before the one at `index`, or -1 if there was none since a flush.
pub spec fn Platform.end_before(self, index: Int) -> Int {
  if 0 < index <= @ended.size and not @flushes.has(index) { @ended[index - 1].end } else { -1 }
}

// Whether the reads that count in the crossing at `index` are all those from `tag_lead_ms` before
// its start, and all of them fit it apart from any that are no later than the crossing before.
pub spec fn Platform.has_whole_span(self, index: Int, crossing: Crossing) -> Bool {
  crossing.rivals_after == max(crossing.start - @settings.tag_lead_ms - 1, -1)
    and crossing.tags_after == max(crossing.rivals_after, @end_before(index))
}

// **One tag.** One read never fits two crossings, unless there was a flush between them.
pub proof fn spans_are_apart(platform: Platform, earlier: Size, later: Size) {
  require earlier < later < platform.ended.size
  require every count in platform.flushes { not earlier < count <= later }
  claim platform.ended[earlier].end <= platform.ended[later].tags_after
  decreases later

  if earlier + 1 < later { spans_are_apart(platform, earlier, later - 1) }
}

pub spec fn Platform.with_zero(self, zero: Reading) -> Platform { Platform { ..self, zero } }

pub fn Platform.new(settings: Settings, zero: Reading) -> Platform {
  proved require settings.detect_grams > 0

  Platform { settings, zero }
}

// Takes the next sample, and returns the crossing that it shows to be over.
pub fn Platform.push(edit self, at: Millis, reading: Reading) -> Crossing? {
  require at >= (@last_sample else 0)

  // **One tag.** The reads that fit a crossing are all later than the crossing before.
  claim match result {
    some(ended) => ended.tags_after >= (old @previous_end else -1) and @previous_end == ended.end
    none => @previous_end == old @previous_end
  }

  claim if result is some(ended) { ended.is_complete() }

  previous = @recent_sample(at)
  is_empty = @looks_empty(reading)
  if @has_flushed and @last_sample is none { @resumed_at = at }
  @last_sample = at

  if not is_empty and @current is none { @begin_crossing(at, previous else at) }

  edit crossing = @current else {
    if previous is some(since) { @zero = followed(@zero, reading, since, at) }
    return none
  }

  if not is_empty { crossing.end = at }
  if crossing.flaw is none {
    elapsed_ms = previous.map(since => at - since)
    crossing.flaw = crossing.record(reading, elapsed_ms, @resumed_at, @settings)
  }

  if at - crossing.end < clear_ms { return none }
  @zero = crossing.zero_after(reading, @settings)
  @previous_end = crossing.end
  @ended = proof_only(@ended + [crossing])
  @current.take()
}

pub fn Platform.set_zero(edit self, zero: Reading) {
  proved require @current is none

  @zero = zero
}

// Lets the next sample have any time. Cuts short the crossing that's under way, and returns it.
pub fn Platform.flush(edit self) -> Crossing? {
  claim if result is some(crossing) { crossing.flaw is not none }

  var cut_short = @current.take()
  if edit cut_short is some(crossing) {
    if crossing.flaw is none { crossing.flaw = :interrupted }
    @ended = proof_only(@ended + [crossing])
  }

  (@last_sample, @previous_end) = (none, none)
  @has_flushed = true
  @flushes = proof_only(@flushes + [@crossings_begun])
  cut_short
}

// Only a read after this time can count in the current crossing or a later one, even as a rival.
pub fn Platform.needs_reads_after(self) -> Int {
  next = (@last_sample else 0) - @settings.tag_lead_ms - 1
  if @current is some(crossing) and crossing.flaw is none {
    min(crossing.rivals_after, next)
  } else {
    next
  }
}

// Returns the time of the last sample, or none if there's been a gap since.
fn Platform.recent_sample(self, now: Millis) -> Millis? {
  last = try @last_sample
  if now - last <= max_gap_ms { last } else { none }
}

// A failed sensor can't show that the platform is empty, so it holds the zero as an animal does.
fn Platform.looks_empty(self, reading: Reading) -> Bool {
  @settings.is_in_range(reading) and Int(reading) - @zero < @settings.detect_grams
}

fn Platform.begin_crossing(edit self, at: Millis, traced_from: Millis) {
  proved require @last_sample == at and @current is none and traced_from <= at

  rivals_after = max(at - @settings.tag_lead_ms - 1, -1)

  // No read in the crossing before fits, or its animal's tag could name this one's weight.
  tags_after = max(rivals_after, @previous_end else -1)
  @crossings_begun = Size.of(@crossings_begun + 1) else out_of_numbers()
  @current = Crossing {
    number: @crossings_begun,
    start: at,
    end: at,
    tags_after,
    rivals_after,
    zero: @zero,
    traced_from,
  }
}

// At two crossings a second, this would take a billion years.
pub fn out_of_numbers() -> never { panic("there have been 2^56 crossings") }

// Adds a sample to the trace, or returns the flaw that it shows. `elapsed_ms` is none after a gap.
fn Crossing.record(
  edit self,
  reading: Reading,
  elapsed_ms: Int?,
  resumed_at: Millis?,
  settings: Settings,
) -> Reason? {
  if not settings.is_in_range(reading) { return :sensor_fault }
  ms = elapsed_ms else return :interrupted
  if @is_too_long(settings) { return :too_long }

  // A lead that reaches back over a flush may lack a rival's tag, or hold the last animal's.
  if @rivals_after < (resumed_at else -1) { return :interrupted }

  @trace.add(Int(reading) - @zero, ms)
  none
}

// The zero once the crossing is over, which `reading` has just shown. It makes up for the time that
// it was frozen, or it would fall ever further behind the mud that a queue of animals leaves.
fn Crossing.zero_after(self, reading: Reading, settings: Settings) -> Reading {
  proved require @is_complete() and settings.detect_grams > 0

  if @flaw is not none { return @zero }

  max_rise = (@end - @start) / ms_per_zero_gram

  // A wrong fall that came near `detect_grams` could make the empty platform look like an animal.
  max_fall = min(max_rise, settings.detect_grams / 4)

  // The reading alone could be a glitch, or the next animal's first hoof.
  left_behind = median(@trace.slots.last_items(clear_ms / slot_ms)).clamp(-max_fall, max_rise)
  i32(Int(reading).clamp(@zero + min(left_behind, 0), @zero + max(left_behind, 0)))
}

// Moves the zero toward a reading of the empty platform. The step doesn't grow with the distance,
// so the zero settles on the median of noisy readings.
fn followed(zero: Reading, reading: Reading, since: Millis, now: Millis) -> Reading {
  require since <= now

  // Each time is divided by itself, or samples a millisecond apart would never add up to a gram.
  step = now / ms_per_zero_gram - since / ms_per_zero_gram
  i32(Int(reading).clamp(zero - step, zero + step))
}
