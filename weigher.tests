// What the tests of the whole weigher share. The tests are in tests/, with a file for each topic.
// A helper that only one topic needs goes at the top of that topic's file.

import ./src/outcome { Verdict, Weight }
import ./src/walks { Walk, flat_walk }

pub const daisy: Tag = 982_000_123_456_001
pub const maisie: Tag = 982_000_123_456_002

pub const day = 86_400_000

const sample_ms = 20

// ---- One thing after another ----
// Most tests need only these three. `hold` and `cross` carry on from the latest sample.

// A weigher that has seen an empty platform until the time 1000.
pub fn started(settings: Settings = standard_settings()) -> Weigher {
  var weigher = Weigher.new(settings, 0)
  hold(edit weigher, 0, 1000)
  weigher
}

// Holds one reading for the next `ms`.
pub fn hold(edit weigher: Weigher, reading: Reading, ms: Int) {
  now = time_of(weigher)
  feed(edit weigher, sampled(now + sample_ms, now + ms, _ => reading))
}

// Walks an animal over in the next 4060 ms, and reads the tags when it's halfway.
pub fn cross(edit weigher: Weigher, tags: [Tag], grams: Int = 500_000, mud: Int = 0) {
  walk = Walk { grams, start: time_of(weigher), sway: 0.0 }
  samples = sampled(walk.start + sample_ms, walk.start + 4060, at => mud + walk.load_at(at))
  feed(edit weigher, samples, tags.map(tag => (walk.start + 2000, tag)))
}

// ---- Exact times, and other loads ----
// Make a list of samples, and give it to `feed`.

pub data Sample { at: Int, grams: Int }

// Pushes the samples, and each read when its time comes. A read that's outside them isn't pushed.
pub fn feed(edit weigher: Weigher, samples: [Sample], reads: [(Int, Tag)] = []) {
  for i, sample in samples {
    _ = weigher.push_sample(sample.at, i32(sample.grams))
    next = samples.get(i + 1)?.at else (sample.at + sample_ms)
    for (at, tag) in reads {
      if sample.at <= at < next { weigher.push_tag(at, tag) }
    }
  }
}

// Samples a load, at both ends too.
pub fn sampled(
  from: Int,
  to: Int,
  load_at: fn(Int) -> Int,
  period: Int = sample_ms,
) -> List<Sample> {
  var samples = List<Sample>()
  for at in from..=to by period { samples.push(Sample { at, grams: load_at(at) }) }
  samples
}

// A 500 kg cow's flat walk. Her crossing lasts from 1000 to 4980, and has its outcome at 7000.
pub fn lone_cow(from: Int, to: Int) -> List<Sample> {
  sampled(from, to, at => flat_walk(500_000, 1000, at))
}

// The same, and then a 460 kg cow whose crossing lasts from 5600 to 9580.
pub fn close_pair(from: Int, to: Int) -> List<Sample> {
  sampled(from, to, at => flat_walk(500_000, 1000, at) + flat_walk(460_000, 5600, at))
}

// What a new weigher makes of the samples, with tag 7 read at 3000.
pub fn verdicts_of(samples: [Sample]) -> List<Verdict> {
  var weigher = Weigher.new(standard_settings(), 0)
  weigher.push_tag(3000, 7)
  feed(edit weigher, samples)
  weigher.flush()
  take_verdicts(edit weigher)
}

// ---- Weights and answers ----

pub fn good(tag: Tag, grams: i32 = 500_000) -> Verdict {
  :weighed(Weight { tag, grams, grade: :good })
}

pub fn saved(tag: Tag, grams: i32, grade: Grade = :good) -> SavedWeight {
  SavedWeight { tag, grams, grade: u8(Int(grade)) }
}

pub fn take_verdicts(edit weigher: Weigher) -> List<Verdict> {
  var verdicts = List<Verdict>()
  while weigher.next_outcome() is some(outcome) { verdicts.push(outcome.verdict) }
  verdicts
}

// Each reported animal's tag, when it was last seen and whether it's overdue.
pub fn sightings(weigher: Weigher, now: Int) -> List<(Tag, Int, Bool)> {
  weigher.report(now).animals.map(animal => (animal.tag, Int(animal.last_seen), animal.is_overdue))
}

// ---- Inside the weigher ----
// Only this file can see its private parts.

pub fn time_of(weigher: Weigher) -> Millis { weigher.platform.last_sample else 0 }

pub fn state_of(weigher: Weigher) -> State { weigher.state() }

pub fn kept_read_count(weigher: Weigher) -> Int { weigher.reads.count() }

pub fn last_seen_of(weigher: Weigher, tag: Tag) -> Millis? { weigher.roll.last_seen(tag) }

pub fn ready_outcomes(weigher: Weigher) -> Deque<Outcome> { weigher.ready }
