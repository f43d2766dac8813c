// Weighs cattle as they walk over a platform. The host keeps the hardware and the clock. It pushes
// load samples and ear tag reads, and takes one outcome for each crossing.
//
// Claims are grouped by rule, under the bold names that README.md gives them and in its order.

// **No abort.** A panic would abort a host that's a day's drive from anyone. So each export that
// does any work also claims that it `terminates` and `never panics`.
must only panic explicitly

import ./src/growth { is_middle_weight, outvotes_any_one }
import ./src/herd { Herd, Weighing, with_entry }
import ./src/judge
import ./src/muster { Report }
import ./src/outcome { Grade, Outcome, Weight }
import ./src/platform { Crossing, Platform }
import ./src/roll { Roll }
import ./src/rules
import ./src/site { BadSettings, Settings }
import ./src/tags { Read, Reads, with_void }
import ./src/units { Millis, Reading, Tag }

// Why a call was refused for its time. A refusal changes nothing.
pub type BadTime =
  // Times start at 0.
  | negative
  // The sample is older than the last one. If the clock was set back, call `flush`.
  | out_of_order
  // The read is no later than the end of a crossing that already has its outcome.
  | too_late
  // The read is over `tag_ahead_ms` after the latest sample. Either the reader's clock is wrong, or
  // the samples are behind and you can push it again once they catch up.
  | too_early

// Why a new zero was refused. A refusal changes nothing.
pub type BadZero =
  // It's outside the sensor's range.
  | out_of_range
  // The platform is `occupied` or `blocked`. If you know that it's empty, call `flush` first.
  | crossing_under_way

// A `Weight` as it was read back from storage. Its grade is a plain number, since a `Grade` that
// doesn't exist would abort the host before it could be refused.
pub data SavedWeight { tag: Tag, grams: i32, grade: u8 }

// Why a saved weight was refused: the first of these that applies. A refusal changes nothing.
pub type BadWeight = negative_time | not_positive | unknown_grade

pub type State =
  // No crossing is under way, and the zero is following the readings.
  | empty
  // A crossing is under way.
  | occupied
  // One has gone on for over `max_crossing_ms`. If this lasts, somebody should go and look.
  | blocked

// Old reads are swept out this often, since a sweep visits every read that's been gathered.
const sweep_ms = 1000

// One platform, and the roll and histories of the animals that cross it.
//
// A release's C header lists this type's `every method` claims as "not proved". That's wrong: each
// is proved for each method that it covers, and the release isn't built if one of them fails.
pub type Weigher {
  platform: Platform,
  herd: Herd,
  roll: Roll = Roll.new(),
  reads: Reads = Reads.new(),
  // Crossings that are over, oldest first, and are waiting for late tag reads.
  waiting: Deque<Crossing> = Deque(),
  // The end of the last crossing that was judged.
  judged_until: Millis? = none,
  ready: Deque<Outcome> = Deque(),
  // The outcomes that the host has taken.
  taken: ProofOnly<List<Outcome>> = proof_only([]),
}
  // Every rule relies on these.
  claim every method { @platform.settings == old @platform.settings }
  claim every method except [push_sample, flush, set_zero] { identical(@platform, old @platform) }

  // **One tag.** Each new weight has one. Platform's claims say which reads fit a crossing, and
  // those go by when it was flushed.
  claim every method except [next_outcome] {
    every outcome in @ready.items()[old @ready.size..] {
      rules.has_one_tag(outcome, old @reads.heard, @platform.settings.tag_lead_ms)
    }
  }
  claim every method except [flush] { @platform.flushes == old @platform.flushes }

  // **No lost read.** None is altered or swept out while it could matter.
  claim every method except [push_tag, flush, forget] { @reads.heard == old @reads.heard }
  claim @reads.swept_until <= max(@platform.needs_reads_after(), -1)
  claim every crossing in @waiting.items() {
    crossing.flaw is not none or @reads.swept_until <= crossing.rivals_after
  }
  // A read is only too late if it's no later than the end of the latest outcome.
  claim every method except [flush] {
    @judged_until
      == if @ready.size > old @ready.size {
        @ready.items()[@ready.size - 1].end
      } else {
        old @judged_until
      }
  }

  // **No lost weight** and **Three steps.** A crossing gets a weight exactly if its load can be
  // measured and one tag may name it.
  claim every method except [next_outcome] {
    every i in old @ready.size..@ready.size {
      judge.is_right(
        @ready.items()[i].verdict,
        @platform.ended[@taken.size + i],
        old @reads.heard,
        @platform.settings,
      )
    }
  }
  // Each waiting crossing has the trace that weighing it needs.
  claim every crossing in @waiting.items() { crossing.is_complete() }

  // **Frozen zero.** Only a sample or `set_zero` can move it, and neither can during a crossing.
  claim every method except [push_sample, set_zero] { @zero() == old @zero() }
  claim every method { @platform.current is none or @zero() == old @zero() }

  // **One result.** Each crossing is in exactly one place: taken, ready, waiting or under way.
  claim @platform.crossings_begun
    == @taken.size + @ready.size + @waiting.size + (if @platform.current is none { 0 } else { 1 })
  claim every i, outcome in @taken { outcome.number == i + 1 }
  claim every i, outcome in @ready.items() { outcome.number == @taken.size + i + 1 }
  claim every i, crossing in @waiting.items() {
    crossing.number == @taken.size + @ready.size + i + 1
  }
  // No outcome is taken back, and nor is a crossing that has ended.
  claim every method except [next_outcome] {
    @taken == old @taken
      and @ready.size >= old @ready.size
      and @ready.items()[..old @ready.size] == (old @ready).items()
  }
  claim every method { (old @platform.ended).is_prefix_of(@platform.ended) }
  // Each outcome has the times of its own crossing, so what Platform claims of those holds for it.
  claim every i, outcome in @taken { rules.is_outcome_of(@platform.ended[i], outcome) }
  claim every i, outcome in @ready.items() {
    rules.is_outcome_of(@platform.ended[@taken.size + i], outcome)
  }
  claim every i, crossing in @waiting.items() {
    identical(crossing, @platform.ended[@taken.size + @ready.size + i])
  }
  // Crossings wait in order of time, so none that's due is held up behind another, and none needs
  // an older read than the first does.
  claim every i, crossing in @waiting.items() {
    every later in @waiting.items()[i..] {
      crossing.end <= later.end and crossing.rivals_after <= later.rivals_after
    }
  }
  claim every crossing in @waiting.items() { crossing.end <= (@platform.previous_end else -1) }

  // **Clean history.** An animal's history only changes along with a new weight that has its tag.
  claim every method except [restore, forget] {
    every tag: Tag {
      @history(tag) == (old self).history(tag)
        or any i in old @ready.size..@ready.size { rules.is_weight_of(tag, @ready.items()[i]) }
    }
  }
  // Each new weight is added to its animal's history, and nothing else is.
  claim @herd.history_size == @platform.settings.history_size
  claim every method except [restore, forget, next_outcome] {
    every tag: Tag {
      @history(tag) == rules.history_after(
        (old self).history(tag),
        tag,
        @ready.items()[old @ready.size..],
        @herd.history_size,
      )
    }
  }

  // **Whole roll.** No sample, crossing or flush changes it.
  claim every method except [push_tag, restore, set_last_seen, forget] {
    identical(@roll, old @roll)
  }

  // **Forgotten.** A tag that's off the roll has no history, and no read that could give it one.
  claim every tag: Tag { @roll.last_seen(tag) is not none or not @herd.has(tag) }
  claim every read in @reads.heard { read.is_void or @roll.last_seen(read.tag) is not none }

  // **No side effects.** Only a report looks at the last-seen times.
  claim every method except [report] { Roll.last_seen never called and Roll.tags never called }

// Settings for load cells that read about 0 when the platform is clean.
export fn standard_settings() -> Settings { Settings {} }

// `zero` is what the empty platform reads, in grams. It isn't taken from the first sample, since an
// animal may be aboard when the power comes on.
export fn Weigher.new(settings: Settings, zero: Reading) -> Weigher fails BadSettings {
  claim terminates
  claim never panics
  claim succeeds
    == (settings.min_reading <= zero <= settings.max_reading
      and 0 < settings.detect_grams < settings.max_animal_grams)

  // Every rule starts from this.
  claim if succeeds {
    result.platform.settings == settings
      and result.zero() == zero
      and result.platform.crossings_begun == 0
      and result.platform.last_sample is none
      and result.platform.flushes.is_empty()
      and result.platform.resumed_at is none
      and result.reads.heard.is_empty()
      and result.judged_until is none
      and every tag: Tag {
        result.history(tag).is_empty() and result.roll.last_seen(tag) is none
      }
  }

  settings.check(zero)
  Weigher { platform: Platform.new(settings, zero), herd: Herd.new(settings.history_size) }
}

// Takes the load cells' reading, in grams. Push at least ten a second, in order of time.
export fn Weigher.push_sample(edit self, at_ms: Int, reading: Reading) -> State fails BadTime {
  claim terminates
  claim never panics except [platform.out_of_numbers]

  spec settings = old @platform.settings
  spec is_load = rules.is_load(old @platform, reading)

  // **Sound samples.**
  claim if succeeds { rules.finds_flaws(old @platform, @platform, at_ms, reading) }
  claim if succeeds { rules.notes_resuming(old @platform, @platform, at_ms) }
  claim if succeeds { @platform.last_sample == at_ms }

  // **Frozen zero.** It stays put from a crossing's first sample until the crossing is over.
  claim if is_load or @platform.current is not none { @zero() == old @zero() }

  // No glitch or gap can throw the zero off, since it only ever creeps toward the reading.
  // When a crossing is over, it may make up 200 g for each second that the crossing lasted.
  claim min(old @zero(), reading) <= @zero() <= max(old @zero(), reading)
  claim (@zero() - old @zero()).abs() <= match old @platform.current {
    none => 40
    some(was) => (was.end - was.start) / 5
  }

  // But it doesn't then fall so far that the empty platform could look like an animal.
  claim if old @platform.current is not none { old @zero() - @zero() <= settings.detect_grams / 4 }

  // A crossing with a flaw makes up nothing, since its trace doesn't show what it left behind.
  claim if old @platform.current is some(was) and @zero() != old @zero() {
    @platform.ended[was.number - 1].flaw is none
  }

  // **Keeps up.**
  claim rules.makes_up_mud(old @platform, @platform, reading)

  // **One result.** Each spell of load counts as one crossing.
  claim if succeeds {
    rules.tracks_crossing(old @platform, @platform, at_ms, reading)
  }

  claim @platform.crossings_begun - old @platform.crossings_begun
    == if old @platform.current is none and @platform.current is not none { 1 } else { 0 }

  // The host is told whether one is under way, and whether it has gone on too long.
  claim if succeeds and is_load { result is not :empty }
  claim if succeeds { (result is :empty) == (@platform.current is none) }
  claim if succeeds and @platform.current is some(crossing) {
    (result is :blocked) == (crossing.end - crossing.start > settings.max_crossing_ms)
  }

  // One that's over has its outcome as soon as the tag delay has passed, and no sooner.
  claim if succeeds {
    every crossing in @waiting.items() { at_ms - crossing.end <= settings.tag_delay_ms }
  }

  claim every outcome in @ready.items()[old @ready.size..] {
    at_ms - outcome.end > settings.tag_delay_ms
  }

  // **Harmless refusal.**
  claim fails == (at_ms < (old @platform.last_sample else 0))
  claim if fails { identical(self, old self) }

  at = Millis.of(at_ms) else fail :negative
  if at < (@platform.last_sample else 0) { fail :out_of_order }

  if at / sweep_ms != (@platform.last_sample else 0) / sweep_ms { @sweep_old_reads() }
  if @platform.push(at, reading) is some(crossing) { @waiting.push_back(crossing) }

  // For most samples nothing is waiting, and the call would be a tenth of their cost.
  if not @waiting.is_empty() { @judge_until(at - @platform.settings.tag_delay_ms - 1) }
  @state()
}

// Takes one read of an ear tag, with the time when it was read. Reads may come in any order, up to
// `tag_ahead_ms` ahead of the samples or `tag_delay_ms` behind them. With no sample since the start
// or the last flush, a read may be any distance ahead.
export fn Weigher.push_tag(edit self, at_ms: Int, tag: Tag) fails BadTime {
  claim terminates
  claim never panics

  // **No lost read.** But one from a clock that's far ahead is refused, or it would lie in wait and
  // name some later animal's weight.
  spec is_far_ahead = old @platform.last_sample is some(latest)
    and at_ms > latest + old @platform.settings.tag_ahead_ms

  claim fails == (at_ms <= (old @judged_until else -1) or is_far_ahead)
  claim if succeeds { @reads.heard == old @reads.heard + [Read { at: at_ms, tag }] }

  // **One result.** Only a sample or a flush brings an outcome.
  claim @ready.size == old @ready.size

  // **Whole roll.**
  claim if succeeds { @roll.is_after_sighting(old @roll, at_ms, tag) }

  // **Harmless refusal.**
  claim if fails { identical(self, old self) }

  at = Millis.of(at_ms) else fail :negative
  if @judged_until is some(end) and at <= end { fail :too_late }
  if @platform.last_sample is some(now) and at - now > @platform.settings.tag_ahead_ms {
    fail :too_early
  }

  @reads.add(at, tag)
  @roll.see(at, tag)
}

// Gives every crossing its outcome now, and rejects one that's under way. Call it before you shut
// down or set the clock back. The next sample may have any time, and the zero is kept.
//
// Push every sample and read that you have first. It doesn't wait for late reads, and it drops
// those that are left over.
export fn Weigher.flush(edit self) {
  claim terminates
  claim never panics

  // **One tag.** Reads and their spans start afresh.
  claim @platform.flushes == old @platform.flushes + [@platform.crossings_begun]
  claim @platform.last_sample is none and @judged_until is none and @reads.heard.is_empty()

  // **One result.** No crossing is left under way, so the zero can always be set after a flush.
  claim @taken == old @taken and @taken.size + @ready.size == old @platform.crossings_begun
  claim @platform.current is none
  claim if old @platform.current is some(was) {
    rules.is_same_crossing(@platform.ended[was.number - 1], was)
      and @ready.items()[@ready.size - 1].verdict == :rejected(was.flaw else :interrupted)
  }

  @judge_until(Int.max_value())
  @reads = Reads.new()
  @judged_until = none
  if @platform.flush() is some(crossing) {
    @ready.push_back(crossing.outcome(:rejected(crossing.flaw else never)))
  }
}

// Removes and returns the oldest outcome. Outcomes are kept until they're taken.
export fn Weigher.next_outcome(edit self) -> Outcome? {
  claim terminates
  claim never panics

  // **One result.**
  claim result == (old @ready).items().first()
  claim @ready.items() == (old @ready).items()[min(1, old @ready.size)..]
  claim @taken == if result is some(outcome) { old @taken + [outcome] } else { old @taken }

  outcome = try @ready.pop_front()
  @taken = proof_only(@taken + [outcome])
  outcome
}

// What the empty platform is taken to read, in grams. Save it, to start from after a restart.
export fn Weigher.zero(self) -> Reading { @platform.zero }

// Puts a wrong zero right. `zero` is what the empty platform reads, in grams. A crossing that's
// over keeps the zero that it was measured from, even if it's still waiting for reads.
//
// To free a blocked platform that you know is empty, call `flush` and then this, with no sample in
// between.
export fn Weigher.set_zero(edit self, zero: Reading) fails BadZero {
  claim terminates
  claim never panics

  spec settings = old @platform.settings
  spec is_in_range = settings.min_reading <= zero <= settings.max_reading

  // **Frozen zero.**
  claim succeeds == (is_in_range and old @platform.current is none)
  claim (fails :out_of_range) == not is_in_range

  // **No side effects.** Nothing but the zero changes, so no outcome, read or history is altered.
  claim if succeeds {
    identical(self, Weigher { ..old self, platform: (old @platform).with_zero(zero) })
  }

  // **Harmless refusal.**
  claim if fails { identical(self, old self) }

  if not @platform.settings.is_in_range(zero) { fail :out_of_range }
  if @platform.current is not none { fail :crossing_under_way }
  @platform.set_zero(zero)
}

// An animal's latest weights, oldest first. The slice is valid until the weigher is next changed.
export fn Weigher.history(self, tag: Tag) -> [Weighing] {
  claim terminates
  claim never panics

  @herd.history(tag)
}

// Puts a weight from before a restart back in its animal's history. Restore the oldest first.
export fn Weigher.restore(edit self, at_ms: Int, saved: SavedWeight) fails BadWeight {
  claim terminates
  claim never panics

  // **One result.** Only a sample or a flush brings an outcome.
  claim @ready.size == old @ready.size

  // **Clean history.** The weight is added to its animal's history, and the others are left alone.
  claim if succeeds {
    spec grade = [Grade.good, :fair, :suspect][saved.grade]
    spec weight = Weight { tag: saved.tag, grams: saved.grams, grade }
    @history(saved.tag)
      == with_entry((old self).history(saved.tag), at_ms, weight, @herd.history_size)
  }

  claim every other: Tag {
    other == saved.tag or @history(other) == (old self).history(other)
  }

  // **Whole roll.**
  claim if succeeds { @roll.is_after_sighting(old @roll, at_ms, saved.tag) }

  // **Harmless refusal.**
  claim fails == (at_ms < 0 or saved.grams <= 0 or saved.grade > 2)
  claim if fails { identical(self, old self) }

  at = Millis.of(at_ms) else fail :negative_time
  if saved.grams <= 0 { fail :not_positive }
  grade = Grade.all.get(saved.grade) else fail :unknown_grade
  @herd.record(at, Weight { tag: saved.tag, grams: saved.grams, grade })
  @roll.see(at, saved.tag)
}

// Replaces the time when an animal was last seen, even with an earlier one, and puts a new animal
// on the roll. It isn't a read, and fits no crossing. After a restart, call it after `restore`.
export fn Weigher.set_last_seen(edit self, at_ms: Int, tag: Tag) fails BadTime {
  claim terminates
  claim never panics

  // **Whole roll.**
  claim if succeeds { @roll.is_updated(old @roll, at_ms, tag) }

  // **No side effects.**
  claim identical(self, Weigher { ..old self, roll: @roll })

  // **Harmless refusal.**
  claim fails == (at_ms < 0)
  claim if fails { identical(self, old self) }

  at = Millis.of(at_ms) else fail :negative
  @roll.set_last_seen(at, tag)
}

// Takes an animal off the roll and empties its history, even during a crossing. Its reads so far
// name no weight, though a crossing that they share with another tag is still `several_tags`. An
// outcome that's ready stays as it is, and a tag that isn't on the roll is ignored.
//
// It isn't a ban: a later read, restored weight or last-seen time enrolls the tag as a new animal.
export fn Weigher.forget(edit self, tag: Tag) {
  claim terminates
  claim never panics

  // **Forgotten.**
  claim @roll.last_seen(tag) is none and @history(tag).is_empty()
  claim @reads.heard == with_void(old @reads.heard, tag)

  // **No side effects.** No other animal changes, and nor does any outcome, crossing or the zero.
  claim every other: Tag {
    other == tag
      or (@roll.last_seen(other) == (old @roll).last_seen(other)
        and @history(other) == (old self).history(other))
  }

  claim identical(self, Weigher { ..old self, roll: @roll, herd: @herd, reads: @reads })
  claim if (old @roll).last_seen(tag) is none { identical(self, old self) }

  if not @roll.remove(tag) { return }
  @herd.remove(tag)
  @reads.void(tag)
}

// Reports on the herd as of `now_ms`. It changes nothing, so you may ask during a crossing. The
// report is yours to free, and outlasts the weigher.
export fn Weigher.report(self, now_ms: Int) -> Report fails BadTime {
  claim terminates
  claim never panics

  // **Whole roll** and **One wrong weight.**
  claim fails == (now_ms < 0)
  claim if succeeds { result.lists(@roll) and result.adds_up() }
  claim if succeeds {
    every animal in result.animals {
      @roll.last_seen(animal.tag) == animal.last_seen
        and animal.is_overdue == ((now_ms - animal.last_seen).abs() > @platform.settings.overdue_ms)
        and is_middle_weight(animal.grams, @history(animal.tag), now_ms)
        and outvotes_any_one(animal.grams, @history(animal.tag), now_ms)
    }
  }

  now = Millis.of(now_ms) else fail :negative
  muster.report(@roll, @herd, now, @platform.settings.overdue_ms)
}

fn Weigher.state(self) -> State {
  crossing = @platform.current else return :empty
  if crossing.is_too_long(@platform.settings) { :blocked } else { :occupied }
}

// Judges the waiting crossings that had ended by `time`.
fn Weigher.judge_until(edit self, time: Int) {
  claim every crossing in @waiting.items() { crossing.end > time }
  claim every outcome in @ready.items()[old @ready.size..] { outcome.end <= time }

  while @waiting.first() is some(crossing) and crossing.end <= time {
    decreases @waiting.size

    @judge_oldest()
  }
}

fn Weigher.judge_oldest(edit self) {
  require @waiting.size > 0

  // **Clean history.**
  claim @ready.size == old @ready.size + 1
  claim if @ready.items()[old @ready.size].verdict is :rejected(_) { identical(@herd, old @herd) }

  // A flush may judge a month of crossings, with no sample to sweep between them.
  @sweep_old_reads()
  crossing = @waiting.remove(0)
  @reads.gather_until(crossing.end)
  verdict = judge.verdict(crossing, @reads, @herd, @platform.settings)
  if verdict is :weighed(weight) { @herd.record(crossing.start, weight) }
  @judged_until = crossing.end
  @ready.push_back(crossing.outcome(verdict))
}

fn Weigher.sweep_old_reads(edit self) {
  var time = @platform.needs_reads_after()
  if @waiting.first() is some(oldest) { time = min(time, oldest.rivals_after) }
  @reads.sweep_until(time)
}
