// A burst that keeps coming comes to fit, though it has gone by each step.

import slabs { SizeClass }
import ./relay { Relay, photo_class, photo_size, text_size }

const texts = 0
const photos = 1

// Makes the same burst several times, waiting `gap` seconds after each, and returns their refusals.
fn repeat_burst(edit relay: Relay, size: Size, count: Size, times: Size, gap: Size) -> List<Int> {
  List.filled_by(times, _ => {
    refused = relay.burst(size, count)
    relay.wait(gap)
    refused
  })
}

test "the seventh burst of 100 photos fits, whatever the gap" {
  var relay = Relay.new([photo_class])
  expect repeat_burst(edit relay, photo_size, 100, times: 9, gap: each(10, 1, 2, 60))
    == [100, 96, 92, 84, 68, 36, 0, 0, 0]
  expect relay.memory.figures(photos).pages == 25
}

test "a class that already has pages grows to fit its bursts, and again when they grow" {
  var relay = Relay.new([SizeClass { ..photo_class, guaranteed_pages: 13 }])
  expect repeat_burst(edit relay, photo_size, 100, times: 20, gap: 1) == [48] + List.filled(19, 0)
  expect relay.memory.figures(photos).pages == 25
  expect repeat_burst(edit relay, photo_size, 200, times: 3, gap: 1) == [100, 0, 0]
  expect relay.memory.figures(photos).pages == 50
}

test "texts get back all the pages that they gave to a batch" {
  var relay = Relay.new([photo_class])
  batch = relay.memory.reserve(photo_size, 240, life_windows: 60)
  _ = relay.settle()
  expect relay.memory.cancel(batch)
  relay.wait(100)
  expect repeat_burst(edit relay, text_size, 4096, times: 6, gap: 10)
    == [3840, 3584, 3072, 2048, 0, 0]
  expect relay.memory.figures(texts).pages == 64
}
