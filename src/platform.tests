import random

// A platform that has just seen one empty sample, at time 0.
fn empty_platform(settings: Settings = Settings {}) -> Platform {
  var platform = Platform.new(settings, 0)
  _ = platform.push(0, 0)
  platform
}

// Holds one reading for a while, and returns the crossings that ended.
fn Platform.hold(edit self, reading: Reading, ms: Int, period: Int = 20) -> List<Crossing> {
  var ended = List<Crossing>()
  for _ in 0..ms / period {
    if @push((@last_sample else 0) + period, reading) is some(crossing) { ended.push(crossing) }
  }

  ended
}

fn Platform.flaws_once_empty(edit self) -> List<Reason?> {
  @hold(0, 1000).map(crossing => crossing.flaw)
}

test "a crossing runs from the first loaded sample to the last, and ends half a second later" {
  var platform = empty_platform()
  expect platform.hold(400_000, 2000).is_empty()
  expect platform.hold(0, 480).is_empty()
  expect platform.hold(0, 20) is [Crossing { number: 1, start: 20, end: 2000, flaw: none, .. }]
  expect platform.current is none
}

test "an animal is detected from exactly the threshold" {
  var platform = empty_platform()
  reading = each(19_999, 20_000)
  _ = platform.push(20, i32(reading))
  expect (platform.current is not none) == (reading == 20_000)
}

test "a bounce neither splits a crossing nor moves the zero" {
  var platform = empty_platform()
  _ = platform.hold(400_000, 1000)
  expect platform.hold(10_000, 480).is_empty()
  _ = platform.hold(400_000, 1000)
  expect platform.hold(10_000, 480).is_empty()
  expect platform.zero == 0
  expect platform.hold(10_000, 20) is [Crossing { zero: 0, .. }]
}

test "once a crossing is over, the zero makes up 200 g a second, but falls by at most 5 kg" {
  var platform = empty_platform()
  (ms, step) = each((4000, 800), (4000, -800), (60_000, 12_000), (60_000, -5000))
  _ = platform.hold(400_000, ms + 20)
  _ = platform.hold(i32(step.sign() * 15_000), 500)
  expect platform.zero == step
}

test "the zero makes up nothing after a crossing with a flaw, however much of it was traced" {
  var platform = empty_platform()
  flaw = each(Reason.sensor_fault, :interrupted, :too_long)
  _ = platform.hold(400_000, 4000)
  _ = match flaw {
    :sensor_fault => platform.hold(3_000_001, 20)
    :interrupted => platform.hold(400_000, 201, 201)
    else => platform.hold(400_000, 120_000)
  }

  expect platform.hold(10_000, 500) is [crossing] and crossing.flaw == flaw
  expect platform.zero == 0
}

test "neither a lingering hoof nor one odd reading is taken for what a crossing left behind" {
  var platform = empty_platform()
  (earlier, last) = each((15_000, 0), (0, 19_000), (0, -50_000))
  _ = platform.hold(400_000, 60_000, 100)
  _ = platform.hold(i32(earlier), 400, 100)
  expect platform.hold(i32(last), 100, 100).size == 1
  expect platform.zero == 0
}

test "the zero follows mud on and off at 200 g a second, at any sample rate" {
  var platform = empty_platform()
  period = each(1, 8, 20, 100, 200)
  _ = platform.hold(5000, 10_000, period)
  expect platform.zero == 2000
  _ = platform.hold(5000, 20_000, period)
  expect platform.zero == 5000
  _ = platform.hold(-1000, 10_000, period)
  expect platform.zero == 3000
}

test "mud that builds up to a calf's weight is never a crossing" {
  var platform = empty_platform()
  for kilos in 1..=80 { _ = platform.hold(i32(kilos * 1000), 6000, 100) }
  expect platform.zero == 80_000 and platform.crossings_begun == 0
}

test "the zero doesn't leap after a gap" {
  var platform = empty_platform()
  _ = platform.push(3_600_000, 15_000)
  expect platform.zero == 0
}

test "an animal that camps for an hour is one crossing, and is never zeroed away" {
  var platform = empty_platform()
  expect platform.hold(30_000, 3_600_000, 200).is_empty()
  expect platform.zero == 0
  expect platform.flaws_once_empty() == [some(:too_long)]
}

test "a crossing may last exactly as long as the limit" {
  var platform = empty_platform(Settings { max_crossing_ms: 1000 })
  _ = platform.hold(400_000, 1020)
  expect platform.flaws_once_empty() == [none]
  _ = platform.hold(400_000, 1040)
  expect platform.flaws_once_empty() == [some(:too_long)]
}

test "a reading out of range is a fault, and never becomes the zero" {
  var platform = empty_platform()
  _ = platform.hold(each(i32.min_value(), -50_001, 3_000_001, i32.max_value()), 5000)
  expect platform.zero == 0
  expect platform.flaws_once_empty() == [some(:sensor_fault)]
}

test "a gap before, during or after a crossing spoils it" {
  var platform = empty_platform()
  late = each(0..3)
  readings: [Reading; 3] = [400_000, 400_000, 0]
  for index, reading in readings {
    period = if index == late { 201 } else { 200 }
    _ = platform.hold(reading, period, period)
  }

  expect platform.flaws_once_empty() == [some(:interrupted)]
}

test "a crossing is spoiled if the samples begin or end in the middle of it" {
  var platform = Platform.new(Settings {}, 0)
  _ = platform.hold(400_000, 1000)
  expect platform.flaws_once_empty() == [some(:interrupted)]
  _ = platform.hold(400_000, 1000)
  expect platform.flush() is some(Crossing { number: 2, flaw: some(:interrupted), .. })
  expect platform.flush() is none
}

test "a crossing's loads are measured from the zero, and so is what it leaves behind" {
  var platform = Platform.new(Settings {}, 30_000)
  _ = platform.push(0, 30_000)
  _ = platform.hold(430_000, 1020)
  [crossing] = platform.hold(32_000, 500) else panic("one crossing should have ended")
  expect crossing.loads()[..20] == [400_000; 20]

  // The last slot has 20 ms of the animal, and 30 ms of what it left.
  expect crossing.loads()[20..] == [161_200]
  expect crossing.residue() == 2000
}

test "a crossing's loads add up to all of its samples, however they're timed" (seed: u32) {
  var rng = random.new(seed), platform = empty_platform(), now = 0, gram_ms = 0
  for _ in 0..rng.between(1, 40) {
    // Whole kilograms leave nothing for a slot's mean to round off.
    (reading, ms) = (1000 * rng.between(20, 3000), rng.between(0, 200))
    now += ms
    gram_ms += reading * ms
    _ = platform.push(now, i32(reading))
  }

  [crossing] = platform.hold(0, 500) else panic("one crossing should have ended")
  expect crossing.loads().sum() * 50 == gram_ms
  expect not crossing.loads().has(0)
}

test "what a crossing leaves behind is the mean of its last quarter second" {
  var platform = empty_platform()
  _ = platform.hold(400_000, 1000, 50)
  _ = platform.hold(15_000, 250, 50)
  _ = platform.hold(1000, 200, 50)
  expect platform.hold(6000, 50, 50) is [crossing] and crossing.residue() == 2000
}

test "the trace of a crossing that's too long stops growing" {
  var platform = empty_platform(Settings { max_crossing_ms: 1000 })
  _ = platform.hold(400_000, 60_000)
  expect platform.current is some(crossing) and crossing.trace.slots.size == 20
}

test "a tag fits from the lead until the end, but never back into the crossing before" {
  var platform = empty_platform(Settings { tag_lead_ms: 1000 })
  _ = platform.hold(0, 1980)
  for (first, last) in [(1000, 2980), (2981, 4480)] {
    _ = platform.hold(400_000, 1000)
    [crossing] = platform.hold(0, 500) else panic("one crossing should have ended")
    for at in 0..6000 { expect crossing.fits(at) == (first <= at <= last) }
  }
}

test "the zero keeps up with 150 g of mud a second, through crossings of any length" (seed: u32) {
  var rng = random.new(seed), mud = 0
  settings = Settings { detect_grams: i32(rng.between(1000, 40_000)) }
  var platform = empty_platform(settings)
  period = rng.between(20, 200)
  for _ in 0..10 {
    // It's as long as a sound crossing that leaves less than `detect_grams` can be, or shorter.
    longest = min(Int(settings.max_crossing_ms), (settings.detect_grams - 1) * 1000 / 150)
    ms = min(rng.between(1000, 2 * longest), longest) / period * period
    _ = platform.hold(i32(mud + 400_000), ms, period)
    mud += 150 * ms / 1000
    expect platform.hold(i32(mud), 1000, period) is [Crossing { flaw: none, .. }]
    expect platform.zero == mud
  }
}
