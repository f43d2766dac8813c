test "a slot is the mean of its milliseconds, however the samples fall" (samples: [(Load, u8)]) {
  var trace = Trace.new(), each_ms = List<Int>()
  for (load, ms) in samples {
    trace.add(load, ms)
    each_ms.grow_by(ms, load)
  }

  expect trace.slots.size == each_ms.size / 50
  for index, slot in trace.slots { expect slot == each_ms[index * 50..][..50].sum() / 50 }
}
