// Which class gets a page, when several need one.

import slabs { SizeClass }
import ./relay { Relay, form_class, form_size, life, photo_class, photo_size }

// A page holds two of these.
const large_size = 2000
const large_class = SizeClass { slot_size: 2048 }

test "an urgent batch gets spare pages before a larger one, whichever was reserved first" {
  var relay = Relay.new([form_class, photo_class])
  (for_photos, for_forms) = if each(true, false) {
    first = relay.memory.reserve(photo_size, 8, life, is_urgent: true)
    (first, relay.memory.reserve(form_size, 960, life))
  } else {
    first = relay.memory.reserve(form_size, 960, life)
    (relay.memory.reserve(photo_size, 8, life, is_urgent: true), first)
  }

  transfers = relay.settle()
  expect relay.status(for_photos) == "8/0" and relay.status(for_forms) == "928/32"
  expect transfers[..2].map(transfer => transfer.recipient.slot_size) == [1024, 1024]
  expect not transfers.any(transfer => transfer.is_urgent)
}

test "urgency gives an earlier turn at pages that are spare" {
  var relay = Relay.new([form_class, photo_class])
  _ = relay.reserve_urgently(photo_size, 1)
  _ = relay.memory.reserve(form_size, 2, life)
  expect relay.settle().map(transfer => (transfer.recipient.slot_size, transfer.is_urgent))
    == [(1024, false), (256, false)]
}

test "urgent classes take their turns by their reservations' ages" {
  var relay = Relay.just_emptied([form_class, photo_class])
  for_forms = relay.reserve_urgently(form_size, 20)
  for_photos = relay.reserve_urgently(photo_size, 8)
  expect relay.settle().map(transfer => transfer.recipient.slot_size) == [256, 256, 1024, 1024]
  expect relay.status(for_forms) == "20/0" and relay.status(for_photos) == "8/0"
}

test "an ordinary batch gets no urgent page, even if it's older and larger" {
  var relay = Relay.just_emptied([form_class, photo_class])
  for_forms = relay.memory.reserve(form_size, 20, life)
  for_photos = relay.reserve_urgently(photo_size, 8)
  _ = relay.settle()
  expect relay.status(for_forms) == "0/20" and relay.status(for_photos) == "8/0"
}

test "a class with only refusals waits behind a reservation" {
  var relay = Relay.new([form_class, photo_class])
  _ = relay.offer(form_size, 16)
  _ = relay.memory.reserve(photo_size, 3, life)
  expect relay.settle().map(transfer => transfer.recipient.slot_size) == [1024, 256]
}

test "a reservation is first in line, but its class's refusals wait their turn by shortfall" {
  tries = each(1, 2)
  var relay = Relay.new([form_class, photo_class])
  _ = relay.memory.reserve(photo_size, 3, life)
  _ = relay.offer(form_size, 4)
  _ = relay.offer(photo_size, tries)
  slot_sizes: List<Size> = if tries == 1 { [1024, 256] } else { [1024, 256, 1024] }
  expect relay.settle().map(transfer => transfer.recipient.slot_size) == slot_sizes
}

test "retries past its ceiling don't put a class ahead of another" {
  (tries, slot_sizes) = each((4, [256, 1024]), (3, [1024, 256]))
  var relay = Relay.new([form_class, photo_class])
  _ = relay.offer(photo_size, 1000)
  _ = relay.offer(form_size, tries)
  expect relay.settle().map(transfer => transfer.recipient.slot_size) == slot_sizes
}

test "of two batches that each fit alone, the first fills, and then the second" {
  is_urgent = each(false, true)
  var relay = Relay.new([photo_class, large_class])
  for_photos = relay.memory.reserve(photo_size, 160, life, is_urgent)
  for_large = relay.memory.reserve(large_size, 80, life, is_urgent)
  _ = relay.settle()
  expect relay.status(for_photos) == "160/0" and relay.status(for_large) == "40/40"

  // The photos' pages have to cool first.
  expect relay.memory.cancel(for_photos)
  for (seconds, status) in [(30, "40/40"), (1, "80/0")] {
    relay.wait(seconds)
    expect relay.status(for_large) == status
  }
}

test "the older of two batches fills first, even if it's short of fewer slots" {
  is_urgent = each(false, true)
  var relay = Relay.new([photo_class, large_class])
  for_large = relay.memory.reserve(large_size, 80, life, is_urgent)
  for_photos = relay.memory.reserve(photo_size, 160, life, is_urgent)
  _ = relay.settle()
  expect relay.status(for_large) == "80/0" and relay.status(for_photos) == "80/80"
}
