// How many pages a class's refusals can draw to it.

import slabs { SizeClass }
import ./relay { Relay, life, photo_class, photo_size, photos, text_size }

test "one retried photo gets one page, and the texts keep the rest" {
  var relay = Relay.new([photo_class])
  expect relay.offer(photo_size, 1000).is_empty()
  _ = relay.settle()
  figures = relay.memory.figures(photos)
  expect (figures.pages, figures.free_slots, figures.refusals) == (1, 4, 1000)

  expect relay.offer(photo_size, 1).size == 1
  _ = relay.settle()
  expect relay.memory.figures(photos).pages == 1
  expect relay.offer(text_size, 2000).size == 2000
}

test "a class's second page waits until its first is more than half full" {
  var relay = Relay.new([photo_class])
  _ = relay.offer(photo_size, 1000)
  _ = relay.settle()
  for (stored, pages) in [(2, 1), (1, 2)] {
    expect relay.offer(photo_size, stored).size == stored
    _ = relay.settle()
    expect relay.memory.figures(photos).pages == pages
  }
}

test "a full class grows by its refusals or to its ceiling, whichever is less" {
  (tries, pages) = each((1000, 10), (5, 7))
  var relay = Relay.new([SizeClass { ..photo_class, guaranteed_pages: 5 }])
  expect relay.offer(photo_size, 20).size == 20
  expect relay.offer(photo_size, tries).is_empty()
  _ = relay.settle()
  expect relay.memory.figures(photos).pages == pages
}

test "the last page may take a class past its ceiling, and no page is taken away for that" {
  var relay = Relay.new([photo_class])
  _ = relay.offer(photo_size, 1000)
  _ = relay.settle()
  _ = relay.burst(photo_size, 3)
  _ = relay.settle()
  relay.wait_until_quiet()
  expect relay.memory.figures(photos).pages == 2
}

test "ordinary photos can't take ready slots, and their retries draw just one more page" {
  var relay = Relay.new([photo_class])
  _ = relay.memory.reserve(photo_size, 8, life)
  _ = relay.settle()
  expect relay.memory.figures(photos).pages == 2

  expect relay.offer(photo_size, 1000).is_empty()
  _ = relay.settle()
  figures = relay.memory.figures(photos)
  expect (figures.pages, figures.ready_slots, figures.free_slots) == (3, 8, 4)
}

test "retries draw a page while ready slots leave a class less than a page of others" {
  var relay = Relay.new([photo_class])
  _ = relay.memory.reserve(photo_size, 6, life)
  expect relay.offer(photo_size, 1000).is_empty()
  _ = relay.settle()
  figures = relay.memory.figures(photos)
  expect (figures.pages, figures.ready_slots, figures.free_slots) == (3, 6, 6)
}

test "one message that's retried until it's stored takes two pages only if it fills one" {
  (slot_size, pages) = each((1024, 1), (2048, 1), (2049, 2))
  var relay = Relay.new([SizeClass { slot_size }])
  _ = relay.offer(slot_size, 1000)
  _ = relay.settle()
  expect relay.offer(slot_size, 1).size == 1
  _ = relay.settle()
  relay.wait_until_quiet()
  expect relay.memory.figures(photos).pages == pages
}

test "a class draws pages for its longest row of refusals, and remembers it for ten windows" {
  var relay = Relay.new([SizeClass { ..photo_class, guaranteed_pages: 5 }])
  stored = relay.offer(photo_size, 23)
  relay.remove_all(stored[..1])
  relay.remove_all(stored[1..] + relay.offer(photo_size, 3))
  figures = relay.memory.figures(photos)
  expect (figures.messages, figures.refusals, figures.demand) == (0, 5, 23)

  [transfer] = relay.settle() else panic("23 photos take one more page")
  expect "{transfer}".contains("5 pages and a recent peak of 20, for a demand of 23; donor had")
  for (seconds, demand) in [(10, 23), (1, 0)] {
    relay.wait(seconds)
    expect relay.memory.figures(photos).demand == demand
  }
}

// The ways of retrying that README.md advises.
type Retry = into_free_slots | all_each_window | into_free_slots_at_once

// Offers a backlog of photos, and retries until they're all stored.
fn store_backlog(edit relay: Relay, count: Size, way: Retry) {
  var left = count - relay.offer(photo_size, count).size
  for _ in 0..count {
    if left == 0 { break }
    if way == :into_free_slots_at_once { _ = relay.settle() } else { relay.wait(1) }
    free = relay.memory.figures(photos).free_slots
    left -= relay.offer(
      photo_size,
      if way == :all_each_window { left } else { min(left, free) },
    ).size
  }

  expect left == 0
}

test "a backlog that's retried as advised leaves the texts their room" {
  (backlog, pages) = each((120, 31), (119, 30))
  var relay = Relay.new([photo_class])
  store_backlog(edit relay, backlog, each(Retry.all))
  relay.wait(1)
  expect relay.memory.figures(photos).pages == pages
  expect relay.offer(text_size, 2000).size == 2000
}

test "any such backlog draws at most one page more than it needs" (guaranteed: u8, drawn: u8) {
  (guaranteed_pages, backlog) = (guaranteed % 61, drawn % 241)
  var relay = Relay.new([SizeClass { ..photo_class, guaranteed_pages }])
  store_backlog(edit relay, backlog, each(Retry.all))
  relay.wait(12)
  expect relay.memory.figures(photos).pages <= max(guaranteed_pages, backlog.ceil_div(4) + 1)
}
