test "forgotten tags don't pile up, and a read that's still kept stays void" {
  var reads = Reads.new()
  reads.add(5000, 0)
  for tag in Tag(0)..1000 { reads.void(tag) }
  expect reads.voided.size <= 2 and not reads.stands(5000, 0)
}

test "the reads of a tag that was forgotten and came back don't pile up" {
  var reads = Reads.new()
  reads.add(0, 7)
  reads.void(7)
  for at in 1..=1000 {
    reads.add(at, 7)
    reads.sweep_until(at - 1)
  }

  expect reads.count() == 1 and reads.voided[7].keys() == [1000]
}
