// Cattle that cross one at a time, but so close together that a read could be either one's.

import random
import ../src/outcome { Verdict }
import ../src/site { Settings }
import ../src/units { Tag }
import ../src/walks { flat_walk }
import ../weigher as library {
  Sample, Weigher, close_pair, cross, daisy, feed, good, hold, maisie, sampled, started,
  take_verdicts,
}

// Four cows walk over `apart_ms` apart, and each is read just once, 800 ms before she steps on.
fn after_queue(apart_ms: Int) -> Weigher {
  var weigher = Weigher.new(Settings { tag_lead_ms: 1000 }, 0)
  grams = [500_000, 460_000, 480_000, 440_000]
  reads = List.filled_by(4, cow => (200 + cow * apart_ms, Tag(cow + 1)))
  samples = sampled(0, 24_000, at => {
    [0, 1, 2, 3].sum(cow => flat_walk(grams[cow], 1000 + cow * apart_ms, at))
  })

  feed(edit weigher, samples, reads)
  weigher
}

const queue_end = 50_000

// Cows that cross one at a time. Each one's tag is her place in the queue.
data Queue { lead_ms: Int, starts: List<Int>, reads: List<(Int, Tag)> }

// Each cow is read once or twice, between `lead_ms` before she steps on and when she steps off.
fn Queue.random(edit rng: random.Rng) -> Queue {
  var queue = Queue { lead_ms: rng.below(2 + 3000 * rng.below(4)), starts: [], reads: [] }
  var start = 10_000
  for tag in Tag(0)..5 {
    queue.starts.push(start)
    for _ in 0..rng.between(1, 2) {
      queue.reads.push((rng.between(start - queue.lead_ms, start + 3980), tag))
    }

    start += 20 * rng.between(225, 400)
  }

  queue
}

fn Queue.samples(self, from: Int, to: Int) -> List<Sample> {
  sampled(from, to, at => {
    cow = @starts.find_last_where(start => start <= at) else return 0
    flat_walk(grams_of(Tag(cow)), @starts[cow], at)
  })
}

// A slow model of a queue's verdicts, from all of its reads and those that may name a weight.
fn Queue.expected_verdicts(self, naming: [(Int, Tag)]) -> List<Verdict> {
  List.filled_by(@starts.size, cow => {
    (lead_start, end) = (@starts[cow] - @lead_ms, @starts[cow] + 3980)
    first = if cow == 0 { lead_start } else { max(lead_start, @starts[cow - 1] + 3981) }
    (_, tag) = naming.first_where(((at, _)) => first <= at <= end) else return :rejected(:no_tag)
    if @reads.any(((at, other)) => lead_start <= at <= end and other != tag) {
      :rejected(:several_tags)
    } else {
      good(tag, grams_of(Tag(cow)))
    }
  })
}

fn grams_of(tag: Tag) -> i32 { i32(400_000 + 10_000 * tag) }

test "animals in a close line each get their own weight, or their own reason" {
  var weigher = started()
  line: List<(List<Tag>, Int)> = [([daisy], 500_000), ([], 600_000), ([maisie], 700_000)]
  for (tags, grams) in line {
    cross(edit weigher, tags, grams)
    hold(edit weigher, 0, 500)
  }

  hold(edit weigher, 0, 2000)
  expect take_verdicts(edit weigher)
    == [good(daisy, 500_000), :rejected(:no_tag), good(maisie, 700_000)]
}

test "a cow that's read while the one ahead is aboard doesn't get that one's weight" {
  var weigher = after_queue(4600)
  several = Verdict.rejected(:several_tags)
  expect take_verdicts(edit weigher) == [several, several, several, :rejected(:no_tag)]
  for tag in Tag(1)..=4 { expect weigher.history(tag).is_empty() }
}

test "cows that are each read after the one ahead has left get their own weights" {
  var weigher = after_queue(5000)
  expect take_verdicts(edit weigher)
    == [good(1), good(2, 460_000), good(3, 480_000), good(4, 440_000)]
}

test "a read in the crossing before counts against another tag from exactly the lead" {
  (lead, again_at, second) = each(
    (1000, 4599, good(2, 460_000)),
    (1000, 4600, Verdict.rejected(:several_tags)),
    (500, 4980, good(2, 460_000)),
  )

  var weigher = Weigher.new(Settings { tag_lead_ms: u32(lead) }, 0)
  feed(edit weigher, close_pair(0, 8000), [(3000, 1), (again_at, 1), (7600, 2)])
  if each(false, true) { weigher.forget(1) }
  feed(edit weigher, close_pair(8020, 12_000))
  expect take_verdicts(edit weigher) == [good(1), second]
}

test "a read in the crossing before names no weight, and doesn't count against its own tag" {
  var weigher = Weigher.new(Settings { tag_lead_ms: 1000 }, 0)
  is_read_again = each(false, true)
  weigher.push_tag(4600, 1)
  if is_read_again { weigher.push_tag(7600, 1) }
  feed(edit weigher, close_pair(0, 12_000), [(3000, 1)])
  expect take_verdicts(edit weigher)
    == [good(1), if is_read_again { good(1, 460_000) } else { :rejected(:no_tag) }]
}

test "a read that's too late for the crossing before doesn't count in the next one's lead" {
  var weigher = Weigher.new(Settings { tag_lead_ms: 1000 }, 0)
  (pushed_at, second) = each((6980, Verdict.rejected(:several_tags)), (7000, good(2, 460_000)))
  feed(edit weigher, close_pair(0, pushed_at), [(3000, 1)])
  if pushed_at == 7000 {
    expect weigher.push_tag(4600, 1) fails :too_late
  } else {
    weigher.push_tag(4600, 1)
  }

  feed(edit weigher, close_pair(pushed_at + 20, 13_000), [(7600, 2)])
  expect take_verdicts(edit weigher) == [good(1), second]
}

test "a cow that's read within the lead never gets or gives another's weight" (seed: u32) {
  var rng = random.new(seed)
  for _ in 0..10 {
    queue = Queue.random(edit rng)
    var weigher = Weigher.new(Settings { tag_lead_ms: u32(queue.lead_ms) }, 0)
    midway = 20 * rng.below(queue_end / 20)
    feed(edit weigher, queue.samples(0, midway), queue.reads)
    match rng.below(3) {
      0 => weigher.flush()
      1 => weigher.forget(Tag(rng.below(5)))
      else => {}
    }

    feed(edit weigher, queue.samples(midway + 20, queue_end), queue.reads)
    for verdict in take_verdicts(edit weigher) {
      if verdict is :weighed(weight) { expect weight.grams == grams_of(weight.tag) }
    }
  }
}

test "a queue's outcomes are the same in any order of reads and samples" (seed: u32) {
  var rng = random.new(seed), queue = Queue.random(edit rng)
  for _ in 0..rng.below(8) {
    (at, tag) = rng.choice(queue.reads) else panic("every cow is read")
    queue.reads.push((if rng.chance(0.5) { at } else { rng.below(queue_end) }, tag))
  }

  // Half the time the outcomes wait for a flush, and otherwise every read comes first.
  is_delayed = rng.chance(0.5)
  var settings = Settings { tag_lead_ms: u32(queue.lead_ms), history_size: 0 }
  if is_delayed { settings.tag_delay_ms = u32.max_value() }

  var weigher = Weigher.new(settings, 0), naming = List<(Int, Tag)>(), next_sample = 0
  rng.shuffle(edit queue.reads)
  for (at, tag) in queue.reads {
    if is_delayed {
      until = min(next_sample + 20 * rng.below(1000), queue_end)
      feed(edit weigher, queue.samples(next_sample, until))
      next_sample = until
    }

    weigher.push_tag(at, tag)
    naming.push((at, tag))
    if rng.chance(0.2) {
      forgotten = Tag(rng.below(5))
      weigher.forget(forgotten)
      naming.retain(((_, other)) => other != forgotten)
    }
  }

  feed(edit weigher, queue.samples(next_sample, queue_end))
  weigher.flush()
  expect take_verdicts(edit weigher) == queue.expected_verdicts(naming)
}
