// How a class grows to fit a burst that keeps coming.

import slabs { BlockSize, SizeClass }
import ./relay { Relay, life, photo_class, photo_size, photos, text_size, texts }

// Makes the same burst several times, waiting `gap` seconds after each, and returns their refusals.
fn repeat_burst(edit relay: Relay, size: Size, count: Size, times: Size, gap: Size) -> List<Int> {
  List.filled_by(times, _ => {
    refused = relay.burst(size, count)
    if gap == 0 { _ = relay.settle() } else { relay.wait(gap) }
    refused
  })
}

test "the seventh burst of 100 photos fits, whatever the gap" {
  var relay = Relay.new([photo_class])
  expect repeat_burst(edit relay, photo_size, 100, times: 9, gap: each(10, 1, 2, 60))
    == [100, 96, 92, 84, 68, 36, 0, 0, 0]
  expect relay.memory.figures(photos).pages == 25
}

test "bursts that are gone before each step double a class's pages until they fit" {
  var relay = Relay.new([photo_class])
  for (refused, pages) in [(100, 1), (96, 2), (92, 4), (84, 8), (68, 16), (36, 25), (0, 25)] {
    expect relay.burst(photo_size, 100) == refused
    relay.wait(1)
    expect relay.memory.figures(photos).pages == pages
  }
}

test "bursts that are kept double a class's pages" {
  var relay = Relay.new([photo_class])
  for (refused, pages) in [(100, 1), (96, 2), (96, 4), (92, 8)] {
    stored = relay.offer(photo_size, 100)
    relay.wait(1)
    expect (100 - stored.size, relay.memory.figures(photos).pages) == (refused, pages)
  }
}

test "a class that already has pages grows to fit its bursts, and again when they grow" {
  var relay = Relay.new([SizeClass { ..photo_class, guaranteed_pages: 13 }])
  expect repeat_burst(edit relay, photo_size, 100, times: 20, gap: 1) == [48] + List.filled(19, 0)
  expect relay.memory.figures(photos).pages == 25
  expect repeat_burst(edit relay, photo_size, 200, times: 3, gap: 1) == [100, 0, 0]
  expect relay.memory.figures(photos).pages == 50
}

test "texts get back all the pages that they gave to a batch" {
  var relay = Relay.new([photo_class])
  batch = relay.memory.reserve(photo_size, 240, life)
  _ = relay.settle()
  expect relay.memory.cancel(batch)
  relay.wait(100)
  expect repeat_burst(edit relay, text_size, 4096, times: 6, gap: 10)
    == [3840, 3584, 3072, 2048, 0, 0]
  expect relay.memory.figures(texts).pages == 64
}

type PageCount = Int where 0 <= it <= 60
type Gap = Int where 0 <= it <= 70

test "any burst comes to fit, on just the pages that it needs" (
  guaranteed_pages: PageCount,
  gap: Gap,
  held: u8,
  counts: [u8; 2],
) {
  slot_size: BlockSize = each(600, 1024, 4096)
  per_page = 4096 / slot_size
  var relay = Relay.new([SizeClass { slot_size, guaranteed_pages }])
  kept = relay.offer(slot_size, held % (guaranteed_pages * per_page + 1)).size

  // The second series starts from whatever pages and history the first one left.
  for drawn in counts {
    count = drawn % (60 * per_page - kept + 1)
    pages = max(relay.memory.figures(photos).pages, (kept + count).ceil_div(per_page))

    // Seven bursts take a class from no pages to 64.
    expect repeat_burst(edit relay, slot_size, count, times: 9, gap: gap)[7..] == [0, 0]
    expect relay.memory.figures(photos).pages == pages
  }
}
