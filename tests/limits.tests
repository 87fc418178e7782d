// Outcomes that follow from the rules but may surprise a caller, and that README.md warns of.

import slabs { Config, SizeClass }
import ./relay {
  Relay, form_class, form_size, life, numbered, photo_class, photo_size, photos, relay_config,
  text_size, texts,
}

test "messages that are refused and then reserved count both ways" {
  (tried, pages_when_ready, pages_when_stored) = each((120, 31, 45), (0, 30, 30))
  var relay = Relay.new([photo_class])
  expect relay.offer(photo_size, tried).is_empty()
  batch = relay.memory.reserve(photo_size, 120, life)
  _ = relay.settle()
  expect relay.status(batch) == "120/0" and relay.memory.figures(photos).pages == pages_when_ready

  for n in 0..120 {
    _ = relay.memory.put_reserved(batch, numbered(n, photo_size))
    _ = relay.settle()
  }

  expect relay.memory.figures(photos).pages == pages_when_stored
}

test "ordinary reservations can make an urgent one too many" {
  var relay = Relay.new([photo_class])
  for _ in 0..16 { _ = relay.memory.reserve(text_size, 1, life) }
  expect relay.reserve_urgently(photo_size, 1) fails :too_many
}

test "an ordinary reservation can make an urgent one impossible" {
  var relay = Relay.new([photo_class])
  _ = relay.memory.reserve(photo_size, 240, life)
  expect relay.reserve_urgently(photo_size, 1) fails :impossible
}

test "an empty class refuses ordinary messages while its reservation waits" {
  var relay = Relay.new([photo_class])
  _ = relay.memory.reserve(photo_size, 240, life)
  _ = relay.settle()
  for_texts = relay.memory.reserve(text_size, 300, life)
  expect relay.status(for_texts) == "256/44" and relay.memory.figures(texts).messages == 0
  expect relay.memory.put(numbered(0, text_size)) fails :full

  expect relay.memory.cancel(for_texts)
  expect relay.memory.put(numbered(0, text_size)) succeeds
}

test "a batch that can't fill takes every spare page, and its class keeps them until it has cooled" {
  var relay = Relay.new([form_class, photo_class])
  expect relay.offer(text_size, 2000).size == 2000
  for_photos = relay.memory.reserve(photo_size, 240, life)
  for_form = relay.memory.reserve(form_size, 1, life)
  _ = relay.settle()
  expect relay.status(for_photos) == "116/124" and relay.status(for_form) == "0/1"
  expect relay.memory.figures(texts).pages == 35

  expect relay.memory.cancel(for_photos)
  for (seconds, status) in [(30, "0/1"), (1, "1/0")] {
    relay.wait(seconds)
    expect relay.status(for_form) == status
  }
}

test "an urgent batch waits for the transfer that's under way" {
  var (relay, _) = Relay.thinned([form_class, photo_class], stride: 2)
  for_forms = relay.memory.reserve(form_size, 32, life)
  expect relay.memory.step(relay.now).progress is :moving(_)
  for_photos = relay.reserve_urgently(photo_size, 4)
  expect relay.settle().map(transfer => transfer.recipient.slot_size) == [256, 1024, 256]
  expect relay.status(for_forms) == "32/0" and relay.status(for_photos) == "4/0"
}

test "a long gap between steps is just one window of cooling" {
  var relay = Relay.unused(relay_config([photo_class]))
  _ = relay.memory.step(relay.now)
  expect relay.burst(text_size, 4096) == 0
  batch = relay.reserve_urgently(photo_size, 8)
  relay.now += 8h
  _ = relay.settle()
  for (seconds, status) in [(0, "0/8"), (29, "0/8"), (1, "8/0")] {
    relay.wait(seconds)
    expect relay.status(batch) == status
  }
}

test "another class's headroom can keep a class from having a page" {
  (peak, pages) = each((3665, 1), (3666, 0))
  var relay = Relay.new([photo_class])
  expect relay.burst(text_size, peak) == 0
  expect relay.offer(photo_size, 1).is_empty()
  _ = relay.settle()
  expect relay.memory.figures(photos).pages == pages
}

test "ten steps a second are too few for README.md's batch if memory is half full" {
  (steps_per_second, ready_in_time) = each((10, 76), (100, 100))
  var relay = Relay.unused(Config {
    page_count: 64,
    classes: [
      SizeClass { slot_size: 256, guaranteed_pages: 4 },
      SizeClass { slot_size: 256 << 10 },
    ],
  })

  _ = relay.keep_every(2, relay.offer(256, 64 * 4096))
  relay.wait_until_quiet()
  batch = relay.memory.reserve(250_000, 100, life)
  var ready = 0
  while relay.memory.readiness(batch) is some(slots) {
    ready = slots.ready
    relay.now += 1s / steps_per_second
    _ = relay.memory.step(relay.now)
  }

  expect ready == ready_in_time
}

// Switches between photos and texts every 30 seconds, and returns how many of each were refused.
fn swing(edit relay: Relay) -> [Int; 2] {
  var refused = [0, 0]
  for second in 0..300 {
    (class, size, count) = if second % 60 < 30 {
      (photos, photo_size, 200)
    } else {
      (texts, text_size, 3200)
    }

    stored = relay.offer(size, count)
    refused[class] += count - stored.size
    relay.wait(1)
    relay.remove_all(stored)
  }

  refused
}

test "traffic that swings about as fast as cooling does worse than with a fixed split" {
  var rebalanced = Relay.new([photo_class]), halves = relay_config([photo_class])
  for edit class in halves.classes { class.guaranteed_pages = 32 }
  var fixed = Relay.from_config(halves)
  (with_moves, without) = (swing(edit rebalanced), swing(edit fixed))
  expect with_moves[texts] > without[texts] and with_moves[photos] > without[photos]
}
