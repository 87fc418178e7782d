// Reserving room for a batch of messages, as an importing program does.

import slabs { Config }
import ./relay {
  Relay, life, numbered, photo_class, photo_size, photos, relay_config, text_size, texts,
}

const photo = numbered(0, photo_size)

test "a batch of 100 photos is stored without one refusal" {
  var relay = Relay.new([photo_class])
  batch = relay.memory.reserve(photo_size, 100, life)
  expect relay.status(batch) == "0/100"
  expect relay.memory.put_reserved(batch, photo) fails :not_ready
  expect relay.memory.figures(photos).refusals == 0

  expect relay.settle().size == 25
  expect relay.status(batch) == "100/0" and relay.memory.figures(photos).free_slots == 0
  expect relay.memory.put_reserved(batch, numbered(0, 1025)) fails :too_large
  messages =
    [numbered(98, 1024), numbered(99, 10)] + List.filled_by(98, n => numbered(n, photo_size))
  handles = messages.map(message => relay.memory.put_reserved(batch, message))
  for n, handle in handles { expect relay.memory.get(handle) == messages[n].bytes }
  expect relay.memory.figures(photos).messages == 100 and relay.memory.figures(texts).messages == 0
  expect relay.memory.put_reserved(batch, photo) fails :ended
  expect relay.status(batch) == "ended" and not relay.memory.cancel(batch)
}

test "storing fails for the first reason that applies, and counts no refusal" {
  var relay = Relay.new([photo_class])
  batch = relay.memory.reserve(photo_size, 1, life)
  expect relay.memory.put_reserved(batch, numbered(0, 1025)) fails :too_large
  expect relay.memory.cancel(batch)
  expect relay.memory.put_reserved(batch, numbered(0, 1025)) fails :ended
  expect relay.memory.figures(photos).refusals == 0 and relay.settle().is_empty()
}

test "slots go to the oldest reservation that waits, however they became free" {
  var relay = Relay.new([photo_class])
  older = relay.memory.reserve(photo_size, 6, life)
  newer = relay.memory.reserve(photo_size, 5, life)
  _ = relay.memory.step(relay.now)
  expect relay.status(older) == "4/2" and relay.status(newer) == "0/5"

  relay.remove_all([relay.memory.put_reserved(older, photo)])
  expect relay.status(older) == "4/1" and relay.memory.figures(photos).spare_slots == -1
  _ = relay.memory.step(relay.now)
  expect relay.status(older) == "5/0" and relay.status(newer) == "3/2"

  expect relay.memory.cancel(older)
  expect relay.status(newer) == "5/0" and relay.memory.figures(photos).free_slots == 3
  expect not relay.memory.cancel(older)
  expect relay.memory.step(relay.now).progress == :idle
}

test "a reservation can't take the room for a leaving page's messages" {
  var (relay, kept) = Relay.thinned([photo_class], stride: 2)
  for_photo = relay.memory.reserve(photo_size, 1, life)
  expect relay.memory.step(relay.now).progress is :moving(_)
  for_texts = relay.memory.reserve(text_size, 2000, life)
  expect relay.status(for_texts) == "1984/16"
  for n in 4096..4096 + 1984 {
    kept[relay.memory.put_reserved(for_texts, numbered(n, text_size))] = n
  }

  expect relay.memory.put_reserved(for_texts, numbered(0, text_size)) fails :not_ready

  _ = relay.settle()
  expect relay.status(for_photo) == "1/0" and relay.status(for_texts) == "0/16"
  expect kept.size == 4032
  for handle, n in kept {
    expect relay.memory.get(handle) == numbered(n, text_size).bytes
  }
}

test "a donor keeps the pages that its ready slots need, until they're cancelled" {
  (count, pages, status) = each((3904, 61, "12/88"), (3905, 62, "8/92"))
  var relay = Relay.new([photo_class])
  for_texts = relay.memory.reserve(text_size, count, life)
  expect relay.status(for_texts) == "{count}/0"
  for_photos = relay.memory.reserve(photo_size, 100, life)
  _ = relay.settle()
  expect relay.memory.figures(texts).pages == pages and relay.status(for_photos) == status

  expect relay.memory.cancel(for_texts)
  _ = relay.settle()
  expect relay.status(for_photos) == "100/0"
}

test "a reservation takes uncut pages at once, unless it's refused" {
  var relay = Relay.unused(relay_config([photo_class]))
  expect relay.memory.reserve(1025, 1, life) fails :too_large
  expect relay.memory.reserve(photo_size, 241, life) fails :impossible
  first = relay.memory.reserve(photo_size, 10, life)
  expect relay.status(first) == "10/0"
  figures = relay.memory.figures(photos)
  expect (figures.pages, figures.free_slots, figures.cooling_windows) == (3, 2, 31)

  expect relay.memory.reserve(photo_size, 231, life) fails :impossible
  second = relay.memory.reserve(photo_size, 230, life)
  expect relay.status(second) == "230/0"
  for _ in 0..14 { _ = relay.memory.reserve(text_size, 1, life) }
  expect relay.memory.reserve(text_size, 1, life) fails :too_many
}

test "a reservation is refused for the first reason that applies, and changes nothing" {
  var relay = Relay.unused(Config { ..relay_config([photo_class]), max_reservations: 0 })
  before = relay.memory.figures(photos)
  expect relay.memory.reserve(1 << 56, 1 << 56, life) fails :too_large
  expect relay.memory.reserve(photo_size, 1 << 56, life) fails :impossible
  expect relay.memory.reserve(photo_size, 240, life) fails :too_many
  expect relay.memory.figures(photos) == before

  // The texts could have their own guaranteed pages as well.
  expect relay.memory.reserve(0, 4097, life) fails :impossible
  expect relay.memory.reserve(0, 4096, life) fails :too_many
}

test "an expired reservation frees its slots, keeps its messages and can't touch a later one" {
  var relay = Relay.new([photo_class])
  first = relay.memory.reserve(photo_size, 8, life_windows: 2)
  _ = relay.settle()
  handle = relay.memory.put_reserved(first, photo)
  for status in ["7/0", "7/0", "ended"] {
    relay.wait(1)
    expect relay.status(first) == status
  }

  figures = relay.memory.figures(photos)
  expect (figures.pages, figures.free_slots) == (2, 7) and relay.memory.get(handle) == photo.bytes

  second = relay.memory.reserve(photo_size, 7, life)
  expect relay.status(second) == "7/0"
  expect relay.memory.put_reserved(first, photo) fails :ended
  expect not relay.memory.cancel(first)
  expect relay.status(second) == "7/0"
}

test "a step expires a reservation before it chooses a transfer" {
  var relay = Relay.new([photo_class])
  batch = relay.memory.reserve(photo_size, 8, life_windows: 0)
  expect relay.memory.step(relay.now + 1s).progress == :idle
  expect relay.status(batch) == "ended"
}

test "the first step ends no reservation's life, and a long gap is one window of it" {
  var relay = Relay.unused(relay_config([photo_class]))
  batches = [0, 1, 1 << 56].map(windows => relay.memory.reserve(photo_size, 1, windows))
  for (elapsed, open) in [(1h, 3), (9h, 2), (10h, 1), (11h, 1)] {
    _ = relay.memory.step(relay.now + elapsed)
    expect batches.count(batch => relay.status(batch) == "1/0") == open
  }
}

test "a transfer finishes after its reservation has ended, and no other begins" {
  var (relay, _) = Relay.thinned([photo_class], stride: 2)
  batch = relay.memory.reserve(photo_size, 8, life_windows: 0)
  expect relay.memory.step(relay.now).progress is :moving(_)
  if each(true, false) { expect relay.memory.cancel(batch) } else { relay.now += 1s }
  expect relay.settle().size == 1
  expect relay.status(batch) == "ended" and relay.memory.figures(photos).free_slots == 4
}

test "reservations can be compared and used as keys" {
  var relay = Relay.new([photo_class])
  first = relay.memory.reserve(photo_size, 8, life)
  expect relay.memory.cancel(first)
  second = relay.memory.reserve(photo_size, 8, life)
  senders = Map.of_pairs([(first, "shelter"), (second, "clinic")])
  expect first != second and senders.keys() == [first, second]
  expect senders.get(first) == "shelter" and senders.get(second) == "clinic"
}
