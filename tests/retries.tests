// How many pages a class's refusals can draw to it.

import slabs { Config, SizeClass }
import ./relay { Relay, form_class, form_size, photo_class, photo_size, photos, text_size }

test "one retried photo gets one page, and the texts keep the rest" {
  var relay = Relay.new([photo_class])
  expect relay.offer(photo_size, 1000).is_empty()
  _ = relay.settle()
  figures = relay.memory.figures(photos)
  expect (figures.pages, figures.free_slots, figures.refusals) == (1, 4, 1000)

  expect relay.offer(photo_size, 1).size == 1
  _ = relay.settle()
  expect relay.memory.figures(photos).pages == 1
  expect relay.offer(text_size, 2000).size == 2000
}

test "a class's second page waits until its first is more than half full" {
  var relay = Relay.new([photo_class])
  _ = relay.offer(photo_size, 1000)
  _ = relay.settle()
  for (stored, pages) in [(2, 1), (1, 2)] {
    expect relay.offer(photo_size, stored).size == stored
    _ = relay.settle()
    expect relay.memory.figures(photos).pages == pages
  }
}

test "bursts that are gone before each step double a class's pages until they fit" {
  var relay = Relay.new([photo_class])
  for (refused, pages) in [(100, 1), (96, 2), (92, 4), (84, 8), (68, 16), (36, 25), (0, 25)] {
    expect relay.burst(photo_size, 100) == refused
    relay.wait(1)
    expect relay.memory.figures(photos).pages == pages
  }
}

test "bursts that are kept double a class's pages too" {
  var relay = Relay.new([photo_class])
  for (refused, pages) in [(100, 1), (96, 2), (96, 4), (92, 8)] {
    stored = relay.offer(photo_size, 100)
    relay.wait(1)
    expect (100 - stored.size, relay.memory.figures(photos).pages) == (refused, pages)
  }
}

test "a full class grows by its refusals or to its ceiling, whichever is less" {
  (tries, pages) = each((1000, 10), (5, 7))
  var relay = Relay.new([SizeClass { ..photo_class, guaranteed_pages: 5 }])
  expect relay.offer(photo_size, 20).size == 20
  expect relay.offer(photo_size, tries).is_empty()
  _ = relay.settle()
  expect relay.memory.figures(photos).pages == pages
}

test "retries past its ceiling don't put a class ahead of another" {
  (tries, slot_sizes) = each((4, [256, 1024]), (3, [1024, 256]))
  var relay = Relay.new([form_class, photo_class])
  _ = relay.offer(photo_size, 1000)
  _ = relay.offer(form_size, tries)
  expect relay.settle().map(transfer => transfer.recipient.slot_size) == slot_sizes
}

test "the last page may take a class past its ceiling, and no page is taken away for that" {
  var relay = Relay.new([photo_class])
  _ = relay.offer(photo_size, 1000)
  _ = relay.settle()
  _ = relay.burst(photo_size, 3)
  _ = relay.settle()
  relay.wait_until_quiet()
  expect relay.memory.figures(photos).pages == 2
}

test "one message that's retried until it's stored takes two pages only if it fills one" {
  (slot_size, pages) = each((1024, 1), (2048, 1), (2049, 2))
  var relay = Relay.new([SizeClass { slot_size }])
  _ = relay.offer(slot_size, 1000)
  _ = relay.settle()
  expect relay.offer(slot_size, 1).size == 1
  _ = relay.settle()
  relay.wait_until_quiet()
  expect relay.memory.figures(photos).pages == pages
}

test "a class draws pages for its longest row of refusals, and remembers it for ten windows" {
  var relay = Relay.new([SizeClass { ..photo_class, guaranteed_pages: 5 }])
  stored = relay.offer(photo_size, 23)
  relay.remove_all(stored[..1])
  relay.remove_all(stored[1..] + relay.offer(photo_size, 3))
  figures = relay.memory.figures(photos)
  expect (figures.messages, figures.refusals, figures.demand) == (0, 5, 23)

  [transfer] = relay.settle() else panic("23 photos take one more page")
  expect "{transfer}".contains("5 pages and a recent peak of 20, for a demand of 23; donor had")
  for (seconds, demand) in [(10, 23), (1, 0)] {
    relay.wait(seconds)
    expect relay.memory.figures(photos).demand == demand
  }
}

// The ways of retrying that README.md advises.
type Retry = into_free_slots | all_each_window | into_free_slots_at_once

// Offers a backlog of photos, and retries until they're all stored.
fn store_backlog(edit relay: Relay, count: Size, way: Retry) {
  var left = count - relay.offer(photo_size, count).size
  for _ in 0..count {
    if left == 0 { break }
    if way == :into_free_slots_at_once { _ = relay.settle() } else { relay.wait(1) }
    free = relay.memory.figures(photos).free_slots
    left -= relay.offer(
      photo_size,
      if way == :all_each_window { left } else { min(left, free) },
    ).size
  }

  expect left == 0
}

test "a backlog that's retried as advised leaves the texts their room" {
  (backlog, pages) = each((120, 31), (119, 30))
  var relay = Relay.new([photo_class])
  store_backlog(edit relay, backlog, each(Retry.all))
  relay.wait(1)
  expect relay.memory.figures(photos).pages == pages
  expect relay.offer(text_size, 2000).size == 2000
}

test "any such backlog draws at most one page more than it needs" (guaranteed: u8, drawn: u8) {
  (guaranteed_pages, backlog) = (guaranteed % 61, drawn % 241)
  var relay = Relay.new([SizeClass { ..photo_class, guaranteed_pages }])
  store_backlog(edit relay, backlog, each(Retry.all))
  relay.wait(12)
  expect relay.memory.figures(photos).pages <= max(guaranteed_pages, backlog.ceil_div(4) + 1)
}

test "a transfer's line gives the recipient's pages and recent peak from when it was decided" {
  var relay = Relay.new([SizeClass { ..photo_class, guaranteed_pages: 2 }])
  stored = relay.offer(photo_size, 8 + 1000)
  relay.remove_all(stored[..3])
  [first, second] = relay.settle() else panic("a ceiling of 16 slots takes two more pages")
  expect "{first}".contains(
    "recipient refused 1000 with 3 free, 2 pages and a recent peak of 8, for a demand of 1008;"
  )
  expect "{second}".contains(
    "recipient refused 1000 with 7 free, 3 pages and a recent peak of 8, for a demand of 1008;"
  )
}

test "a transfer's line says 1 page, and not 1 pages" {
  var relay = Relay.new([SizeClass { ..photo_class, guaranteed_pages: 1 }])
  _ = relay.offer(photo_size, 5)
  expect "{relay.settle()[0]}".contains("0 free, 1 page and a recent peak of 4, for a demand of 5;")
}

test "it words both classes' pages alike, with no commas" {
  (page_count, guaranteed_pages, of_recipient, of_donor) = each(
    (1, 0, " 0 pages and a recent peak of 0, for a demand of 1;", " 1 page with 0 guaranteed"),
    (
      2000,
      1000,
      " 1000 pages and a recent peak of 4000, for a demand of 4001;",
      " 1000 pages with 0 guaranteed",
    ),
  )
  classes = [SizeClass { slot_size: text_size }, SizeClass { ..photo_class, guaranteed_pages }]
  var relay = Relay.from_config(Config { page_size: 4096, page_count, classes: classes[..] })
  _ = relay.offer(photo_size, 4 * guaranteed_pages + 1)
  line = "{relay.settle()[0]}"
  expect line.contains(of_recipient) and line.contains(of_donor)
}
