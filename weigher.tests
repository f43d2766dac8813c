import random
import ./src/muster { Animal }
import ./src/outcome { Verdict, Weight }
import ./src/walks { Walk, flat_walk }

pub const daisy: Tag = 982_000_123_456_001
pub const maisie: Tag = 982_000_123_456_002

pub const day = 86_400_000

const sample_ms = 20

// ---- One thing after another ----
// Most tests need only these three. Each carries on from the latest sample.

// A weigher that has seen an empty platform until the time 1000.
pub fn started(settings: Settings = standard_settings()) -> Weigher {
  var weigher = Weigher.new(settings, 0)
  hold(edit weigher, 0, 1000)
  weigher
}

// Holds one reading for the next `ms`.
pub fn hold(edit weigher: Weigher, reading: Reading, ms: Int) {
  now = time_of(weigher)
  feed(edit weigher, sampled(now + sample_ms, now + ms, _ => reading))
}

// Walks an animal over in the next 4060 ms, and reads the tags when it's halfway.
pub fn cross(edit weigher: Weigher, tags: [Tag], grams: Int = 500_000, mud: Int = 0) {
  walk = Walk { grams, start: time_of(weigher), sway: 0.0 }
  samples = sampled(walk.start + sample_ms, walk.start + 4060, at => mud + walk.load_at(at))
  feed(edit weigher, samples, tags.map(tag => (walk.start + 2000, tag)))
}

// ---- Exact times, and other loads ----
// Make a list of samples, and give it to `feed`.

pub data Sample { at: Int, grams: Int }

// Pushes the samples, and each read when its time comes. A read that's outside them isn't pushed.
pub fn feed(edit weigher: Weigher, samples: [Sample], reads: [(Int, Tag)] = []) {
  for i, sample in samples {
    _ = weigher.push_sample(sample.at, i32(sample.grams))
    next = samples.get(i + 1)?.at else (sample.at + sample_ms)
    for (at, tag) in reads {
      if sample.at <= at < next { weigher.push_tag(at, tag) }
    }
  }
}

// Samples a load, at both ends too.
pub fn sampled(
  from: Int,
  to: Int,
  load_at: fn(Int) -> Int,
  period: Int = sample_ms,
) -> List<Sample> {
  var samples = List<Sample>()
  for at in from..=to by period { samples.push(Sample { at, grams: load_at(at) }) }
  samples
}

// A 500 kg cow's flat walk. Her crossing lasts from 1000 to 4980, and has its outcome at 7000.
pub fn lone_cow(from: Int, to: Int) -> List<Sample> {
  sampled(from, to, at => flat_walk(500_000, 1000, at))
}

// The same, and then a 460 kg cow whose crossing lasts from 5600 to 9580.
pub fn close_pair(from: Int, to: Int) -> List<Sample> {
  sampled(from, to, at => flat_walk(500_000, 1000, at) + flat_walk(460_000, 5600, at))
}

// What a new weigher makes of the samples, with tag 7 read at 3000.
pub fn verdicts_of(samples: [Sample]) -> List<Verdict> {
  var weigher = Weigher.new(standard_settings(), 0)
  weigher.push_tag(3000, 7)
  feed(edit weigher, samples)
  weigher.flush()
  take_verdicts(edit weigher)
}

// ---- Weights and answers ----

pub fn good(tag: Tag, grams: i32 = 500_000) -> Verdict {
  :weighed(Weight { tag, grams, grade: :good })
}

pub fn saved(tag: Tag, grams: i32, grade: Grade = :good) -> SavedWeight {
  SavedWeight { tag, grams, grade: u8(Int(grade)) }
}

pub fn take_verdicts(edit weigher: Weigher) -> List<Verdict> {
  var verdicts = List<Verdict>()
  while weigher.next_outcome() is some(outcome) { verdicts.push(outcome.verdict) }
  verdicts
}

// Each reported animal's tag, when it was last seen and whether it's overdue.
pub fn sightings(weigher: Weigher, now: Int) -> List<(Tag, Int, Bool)> {
  weigher.report(now).animals.map(animal => (animal.tag, Int(animal.last_seen), animal.is_overdue))
}

// ---- Inside the weigher ----
// Only this file can see its private parts.

pub fn time_of(weigher: Weigher) -> Millis { weigher.platform.last_sample else 0 }

pub fn state_of(weigher: Weigher) -> State { weigher.state() }

pub fn kept_read_count(weigher: Weigher) -> Int { weigher.reads.count() }

pub fn last_seen_of(weigher: Weigher, tag: Tag) -> Millis? { weigher.roll.last_seen(tag) }

pub fn ready_outcomes(weigher: Weigher) -> Deque<Outcome> { weigher.ready }

type Step =
  | sample(u8, Reading)
  | hold(u8, Reading)
  | rest(u8)
  | cross(Bool)
  | read(i16, Bool)
  | flush
  | set_zero(Reading)

type Steps = List<Step> where it.size <= 30

fn Weigher.follow(edit self, steps: [Step]) {
  for step in steps {
    match step {
      :sample(ms, reading) => { _ = @push_sample(time_of(self) + ms, reading) }
      :hold(samples, reading) => hold(edit self, reading, 20 * Int(samples))
      :rest(samples) => hold(edit self, 0, 20 * Int(samples))
      :cross(is_daisy) => cross(edit self, [if is_daisy { daisy } else { maisie }])
      :read(offset, is_daisy) => {
        @push_tag(time_of(self) + offset, if is_daisy { daisy } else { maisie }) catch _ {}
      }
      :flush => @flush()
      :set_zero(zero) => {
        @set_zero(zero) catch _ {}
      }
    }
  }
}

test "whatever the host does, the histories are exactly the weights it was given" (steps: Steps) {
  var weigher = started()
  weigher.follow(steps)
  weigher.flush()
  var expected = Map.of_pairs([(daisy, List<Weighing>()), (maisie, List<Weighing>())]), count = 0
  while weigher.next_outcome() is some(outcome) {
    count += 1
    expect outcome.number == count
    if outcome.verdict is :weighed(Weight { tag, grams, grade }) {
      expected[tag].push(Weighing { at: outcome.start, grams, grade })
    }
  }

  for tag, history in expected { expect weigher.history(tag) == history }
}

type Mud = Reading where -50_000 <= it <= 2_500_000

test "whatever went before, a flush and the right zero get a cow weighed" (steps: Steps, mud: Mud) {
  var weigher = started()
  weigher.follow(steps)
  weigher.flush()
  earlier = take_verdicts(edit weigher)

  weigher.set_zero(mud)
  hold(edit weigher, mud, 1000)
  newcomer: Tag = 7
  cross(edit weigher, [newcomer], mud: mud)
  hold(edit weigher, mud, 3000)
  expect weigher.next_outcome() is some(outcome)
    and outcome.number == earlier.size + 1
    and outcome.verdict == good(newcomer)
}

test "reports and last-seen times never alter an outcome, a history or the zero" (
  steps: Steps,
  seed: u32,
) {
  var rng = random.new(seed), asked = started(), left_alone = started()
  for step in steps + [:rest(50), :cross(true), :rest(150), :flush] {
    for tag in [daisy, maisie, 7] { asked.set_last_seen(rng.below(time_of(asked) + 5000), tag) }
    expect asked.report(time_of(asked) + rng.below(2) * 50 * day).head_count == 3
    asked.follow([step])
    left_alone.follow([step])
    expect ready_outcomes(asked) == ready_outcomes(left_alone) and asked.zero() == left_alone.zero()
    for tag in [daisy, maisie, 7] { expect asked.history(tag) == left_alone.history(tag) }
  }
}

test "a forgotten tag leaves the report and loses its history, and the other animals don't" {
  var weigher = Weigher.new(standard_settings(), 0)
  for days in 1..=3 {
    weigher.restore(days * day, saved(7, 500_000))
    weigher.restore(days * day, saved(8, 300_000))
  }

  weigher.set_last_seen(0, 9)
  expect weigher.report(3 * day)
    is Report { head_count: 3, overdue_count: 1, mean_grams: some(400_000), .. }

  // The second time, neither tag is on the roll.
  rounds: List<List<Tag>> = [[7, 9], [7, 5]]
  for tags in rounds {
    for tag in tags { weigher.forget(tag) }
    expect weigher.report(3 * day) == Report {
      animals: [
        Animal { tag: 8, last_seen: 3 * day, is_overdue: false, grams: 300_000, gain: none },
      ],
      head_count: 1,
      overdue_count: 0,
      mean_grams: 300_000,
      mean_gain: none,
    }

    expect weigher.history(7).is_empty()
    expect weigher.history(8)
      == [1, 2, 3].map(days => Weighing { at: days * day, grams: 300_000, grade: :good })
  }
}

const walk_weighing = Weighing { at: 1000, grams: 500_000, grade: :good }

test "a forgotten tag comes back as a new animal, whatever its old weights and last seen" {
  var weigher = Weigher.new(standard_settings(), 0)
  for _ in 0..3 { weigher.restore(0, saved(7, 300_000)) }
  weigher.set_last_seen(10 * day, 7)
  weigher.forget(7)
  feed(edit weigher, lone_cow(0, 8000), [(3000, 7)])
  expect take_verdicts(edit weigher) == [good(7)] and weigher.history(7) == [walk_weighing]
  expect sightings(weigher, 8000) == [(7, 3000, false)]
}

test "a tag that's forgotten before its crossing has an outcome gets no weight" {
  var weigher = Weigher.new(standard_settings(), 0)
  forget_at = each(3500, 6980)
  feed(edit weigher, lone_cow(0, forget_at), [(3000, 7)])
  weigher.forget(7)
  feed(edit weigher, lone_cow(forget_at + 20, 8000))
  expect take_verdicts(edit weigher) == [:rejected(:no_tag)]
  expect weigher.history(7).is_empty() and sightings(weigher, 8000).is_empty()
}

test "an outcome that's ready keeps its weight when its tag is forgotten" {
  var weigher = Weigher.new(standard_settings(), 0)
  feed(edit weigher, lone_cow(0, 7000), [(3000, 7)])
  weigher.forget(7)
  feed(edit weigher, lone_cow(7020, 8000))
  expect take_verdicts(edit weigher) == [good(7)]
  expect weigher.history(7).is_empty() and sightings(weigher, 8000).is_empty()
}

test "a tag that's forgotten and read again in one crossing gets its weight" {
  var weigher = Weigher.new(standard_settings(), 0)
  feed(edit weigher, lone_cow(0, 3500), [(3000, 7)])
  weigher.forget(7)
  weigher.push_tag(3500, 7)
  feed(edit weigher, lone_cow(3520, 8000))
  expect take_verdicts(edit weigher) == [good(7)] and weigher.history(7) == [walk_weighing]
  expect sightings(weigher, 8000) == [(7, 3500, false)]
}

test "a forgotten tag's read names no weight, even if it came ahead of its samples" {
  var weigher = Weigher.new(standard_settings(), 0)
  weigher.push_tag(3000, 7)
  weigher.forget(7)
  feed(edit weigher, lone_cow(0, 8000))
  expect take_verdicts(edit weigher) == [:rejected(:no_tag)] and sightings(weigher, 8000).is_empty()
}

test "enrolling a forgotten tag again doesn't bring back its reads" {
  var weigher = Weigher.new(standard_settings(), 0)
  feed(edit weigher, lone_cow(0, 3500), [(3000, 7)])
  weigher.forget(7)
  match each(0..3) {
    0 => weigher.push_tag(100, 7)
    1 => weigher.restore(100, saved(7, 500_000))
    else => weigher.set_last_seen(100, 7)
  }

  feed(edit weigher, lone_cow(3520, 8000))
  expect take_verdicts(edit weigher) == [:rejected(:no_tag)]
  expect sightings(weigher, 8000) == [(7, 100, false)]
}

test "forgetting a stray doesn't give its weight to a bystander, whenever that's read" {
  var weigher = Weigher.new(standard_settings(), 0)
  is_read_first = each(false, true)
  feed(
    edit weigher,
    lone_cow(0, 3500),
    if is_read_first { [(3000, 8), (3000, 7)] } else { [(3000, 7)] },
  )
  weigher.forget(7)
  if not is_read_first { weigher.push_tag(3000, 8) }
  feed(edit weigher, lone_cow(3520, 8000))
  expect take_verdicts(edit weigher) == [:rejected(:several_tags)] and weigher.history(8).is_empty()
  expect sightings(weigher, 8000) == [(8, 3000, false)]
}

test "a crossing whose tags are both forgotten has no tag, even if it's a flush that judges it" {
  var weigher = Weigher.new(standard_settings(), 0)
  feed(edit weigher, lone_cow(0, 6000), [(3000, 7), (3000, 8)])
  weigher.forget(7)
  weigher.forget(8)
  weigher.flush()
  expect take_verdicts(edit weigher) == [:rejected(:no_tag)] and sightings(weigher, 8000).is_empty()
}

test "forgetting a tag that was read outside a crossing doesn't cost that crossing its weight" {
  var weigher = Weigher.new(standard_settings(), 0)
  weigher.push_tag(each(499, 4981), 8)
  feed(edit weigher, lone_cow(0, 3500), [(3000, 7)])
  weigher.forget(8)
  feed(edit weigher, lone_cow(3520, 8000))
  expect take_verdicts(edit weigher) == [good(7)] and weigher.history(7) == [walk_weighing]
}

// A slow model of the walk's verdict, from every tag that was read during it, and those of them
// that were read since they were last forgotten.
fn expected_verdict(ever_read: Set<Tag>, still_read: Set<Tag>) -> Verdict {
  tag = still_read.keys().first() else return :rejected(:no_tag)
  if ever_read.size == 1 { good(tag) } else { :rejected(:several_tags) }
}

test "tags may be enrolled and forgotten in any order, before, in or after a crossing" (seed: u32) {
  var rng = random.new(seed), weigher = Weigher.new(standard_settings(), 0)
  var ever_read = Set<Tag>(), still_read = Set<Tag>(), verdict: Verdict? = none
  var last_seen = Map<Tag, Int>(), histories = Map<Tag, List<Weighing>>()
  for now in 0..=8000 by 500 {
    feed(edit weigher, lone_cow(max(now - 480, 0), now))
    if now == 7000 {
      verdict = expected_verdict(ever_read, still_read)
      if verdict is some(:weighed(weight)) {
        histories.get_or_insert(weight.tag, []).push(walk_weighing)
      }
    }

    tag = Tag(rng.below(3))
    at = rng.between(if now < 7000 { 0 } else { 4981 }, 8000)
    match rng.below(6) {
      0 | 1 => {
        weigher.push_tag(at, tag)
        last_seen[tag] = max(at, last_seen.get(tag) else at)
        if 500 <= at <= 4980 {
          ever_read.add(tag)
          still_read.add(tag)
        }
      }
      2 => {
        weigher.restore(at, saved(tag, 490_000))
        last_seen[tag] = max(at, last_seen.get(tag) else at)
        histories.get_or_insert(tag, []).push(Weighing { at, grams: 490_000, grade: :good })
      }
      3 => {
        weigher.set_last_seen(at, tag)
        last_seen[tag] = at
      }
      else => {
        weigher.forget(tag)
        last_seen.swap_remove(tag)
        histories.swap_remove(tag)
        still_read.swap_remove(tag)
      }
    }

    expect sightings(weigher, now) == last_seen.map((known, time) => (known, time, false)).sorted()
    for known in Tag(0)..3 {
      expect weigher.history(known) == (histories.get(known) else [])
    }
  }

  expect take_verdicts(edit weigher) is [given] and given == verdict
}
