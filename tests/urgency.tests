// Urgent reservations, as an importing program makes them.

import slabs { Config }
import ./relay {
  Relay, form_class, form_size, life, numbered, photo_class, photo_size, relay_config, text_size,
  texts,
}

test "a reservation isn't urgent by default" {
  var relay = Relay.just_emptied([photo_class])
  batch = relay.memory.reserve(photo_size, 8, life)
  expect relay.settle().is_empty() and relay.status(batch) == "0/8"
}

test "an urgent reservation draws pages that were needed a moment ago" {
  var relay = Relay.just_emptied([photo_class])
  batch = relay.reserve_urgently(photo_size, 8)
  expect relay.settle().map(transfer => transfer.is_urgent) == [true, true]
  figures = relay.memory.figures(texts)
  expect relay.status(batch) == "8/0" and (figures.pages, figures.spare_slots) == (62, -128)
}

test "an urgent donor needs just a page's worth of free slots, even if it has refused a message" {
  var (relay, handles) = Relay.full(relay_config([photo_class]))
  expect relay.memory.put(numbered(4096, text_size)) fails :full
  var removed = List.filled_by(100, n => handles[40 * n])
  relay.remove_all(removed)
  batch = relay.reserve_urgently(photo_size, 8)
  _ = relay.settle()
  var figures = relay.memory.figures(texts)
  expect relay.status(batch) == "4/4" and (figures.pages, figures.free_slots) == (63, 36)

  removed += List.filled_by(28, n => handles[40 * n + 1])
  relay.remove_all(removed[100..127])
  expect relay.settle().is_empty()
  relay.remove_all(removed[127..])
  _ = relay.settle()
  figures = relay.memory.figures(texts)
  expect relay.status(batch) == "8/0"
  expect (figures.pages, figures.free_slots, figures.messages) == (62, 0, 3968)
  for n, handle in handles {
    if not removed.has(handle) {
      expect relay.memory.get(handle) == numbered(n, text_size).bytes
    }
  }
}

test "an urgent reservation draws pages for those ahead of it, but not for those behind" {
  var relay = Relay.just_emptied([photo_class])
  ahead = relay.memory.reserve(photo_size, 6, life)
  urgent = relay.reserve_urgently(photo_size, 1)
  behind = relay.memory.reserve(photo_size, 20, life)
  expect relay.settle().map(transfer => transfer.is_urgent) == [true, true]
  expect [ahead, urgent, behind].map(batch => relay.status(batch)) == ["6/0", "1/0", "1/19"]
}

test "an urgent donor keeps its ready slots" {
  var relay = Relay.just_emptied([photo_class])
  for_texts = relay.memory.reserve(text_size, 4000, life)
  for_photos = relay.reserve_urgently(photo_size, 8)
  _ = relay.settle()
  expect relay.status(for_texts) == "4000/0" and relay.status(for_photos) == "4/4"
  expect relay.memory.figures(texts).free_slots == 32
}

test "an urgent donor keeps its guaranteed pages" {
  var relay = Relay.just_emptied([form_class, photo_class])
  _ = relay.reserve_urgently(form_size, 16)
  _ = relay.settle()
  batch = relay.reserve_urgently(photo_size, 240)
  _ = relay.settle()
  expect relay.status(batch) == "236/4" and relay.memory.figures(texts).pages == 4
}

test "a transfer isn't urgent once the donor's peak is forgotten" {
  (seconds, is_urgent) = each((10, true), (11, false))
  var relay = Relay.just_emptied([photo_class])
  relay.wait(seconds)
  _ = relay.reserve_urgently(photo_size, 8)
  expect relay.settle().map(transfer => transfer.is_urgent) == [is_urgent, is_urgent]
}

test "urgency ends with its reservation" {
  var relay = Relay.just_emptied([photo_class])
  urgent = relay.memory.reserve(photo_size, 8, life_windows: 0, is_urgent: true)
  _ = relay.memory.step(relay.now)
  if each(true, false) {
    expect relay.memory.cancel(urgent)
  } else {
    expect relay.memory.step(relay.now + 1s).progress == :idle
  }

  batch = relay.memory.reserve(photo_size, 8, life)
  expect relay.status(batch) == "4/4" and relay.settle().is_empty()
}

test "a transfer stays urgent, and finishes, after its reservation has ended" {
  var (relay, handles) = Relay.full(Config { ..relay_config([photo_class]), step_bytes: 64 })
  _ = relay.keep_every(2, handles)
  batch = relay.reserve_urgently(photo_size, 8)
  expect relay.memory.step(relay.now).progress is :moving(report) and report.is_urgent
  expect relay.memory.cancel(batch)
  expect relay.settle().map(transfer => (transfer.is_urgent, transfer.messages_moved))
    == [(true, 32)]
}

test "urgent donors are ranked by whole pages, and a tie goes to the smaller slots" {
  var relay = Relay.unused(relay_config([form_class, photo_class]))
  held_texts = relay.offer(text_size, 32 * 64)
  held_forms = relay.offer(form_size, 32 * 16)
  relay.wait_until_quiet()

  // That's two pages of texts, and nearly four of forms.
  relay.remove_all(held_texts[..128] + held_forms[..63])
  _ = relay.reserve_urgently(photo_size, 100)
  expect relay.settle().map(transfer => transfer.donor.slot_size) == [256, 64, 256, 64, 256]
}

test "a class that's cooling is passed over, however many pages it has free" {
  var relay = Relay.unused(relay_config([form_class, photo_class]))
  held_texts = relay.offer(text_size, 5 * 64)
  relay.wait_until_quiet()
  relay.remove_all(held_texts + relay.offer(form_size, 59 * 16))
  batch = relay.reserve_urgently(photo_size, 8)
  expect relay.settle().map(transfer => transfer.donor.slot_size) == [64]

  // The forms keep needing all their pages, so only urgency can take one once they've cooled.
  for _ in 0..31 {
    expect relay.settle().is_empty() and relay.status(batch) == "4/4"
    _ = relay.burst(form_size, 59 * 16)
    relay.now += 1s
  }

  expect relay.settle().map(transfer => (transfer.donor.slot_size, transfer.is_urgent))
    == [(256, true)]
}

test "a donor gets its pages back once the recipient has cooled, even if no step sees it full" {
  is_full_at_steps = each(true, false)
  var relay = Relay.just_emptied([photo_class])
  batch = relay.reserve_urgently(photo_size, 8)
  _ = relay.settle()
  expect relay.memory.cancel(batch)
  for second in 0..40 {
    stored = relay.offer(text_size, 4096)
    expect stored.size == if second >= 31 { 4096 } else { 3968 }
    if not is_full_at_steps { relay.remove_all(stored) }
    relay.wait(1)
    if is_full_at_steps { relay.remove_all(stored) }
  }
}

test "an urgent donor can get its pages back by reserving room for its burst" {
  var relay = Relay.just_emptied([photo_class])
  for_photos = relay.reserve_urgently(photo_size, 8)
  _ = relay.settle()
  expect relay.memory.cancel(for_photos)
  relay.wait_until_quiet()
  for_texts = relay.memory.reserve(text_size, 4096, life)
  expect relay.settle().size == 2 and relay.status(for_texts) == "4096/0"
}
