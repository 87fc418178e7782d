// Makes a transfer between the largest pages allowed, so that offsets need more than 32 bits. The
// messages are short, so hardly any of the 12 GiB is ever touched.

import slabs { Allocator, Config, Handle, SizeClass }

const slot_size = 1 << 26

fn main() {
  var relay = Allocator.new(Config {
    page_size: (1 << 32) - 1,
    page_count: 3,
    classes: [SizeClass { slot_size }, SizeClass { slot_size: slot_size + 1 }],
    history_windows: 1,
    cooling_windows: 0,
  })

  // Each page has 63 slots. Keep every third message.
  var kept = List<(Handle, Text)>()
  for n, handle in List.filled_by(3 * 63, n => relay.put("text {n}")) {
    if n % 3 == 0 { kept.push((handle, "text {n}")) } else { _ = relay.remove(handle) }
  }

  photo = List.filled(slot_size + 1, u8(0xee))
  start = Clock.monotonic()
  var stored: Handle? = none, moved = 0
  for second in 0..10 {
    if stored is none {
      stored = some(relay.put(photo)) catch :full { none }
    }

    if relay.step(start + 1s * second).progress is :finished(transfer) {
      moved += transfer.messages_moved
    }
  }

  if relay.get(stored else panic("the photo never got a page")) != photo[..] {
    panic("the photo was altered")
  }

  if moved == 0 { panic("no text was moved") }
  for (handle, text) in kept {
    if relay.get(handle) != text.bytes { panic("a text was dropped or altered") }
  }
}
