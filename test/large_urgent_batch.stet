// Draws a million pages urgently, for one slot at the back of a full queue. That would take hours
// if a step's work grew with the pages or the waiting slots.

import slabs { Allocator, Config, Readiness, SizeClass }

const page_count = 1 << 20

fn main() {
  var relay = Allocator.new(Config {
    page_size: 2,
    page_count,
    classes: [SizeClass { slot_size: 1 }, SizeClass { slot_size: 2 }],
    cooling_windows: 0,
  })

  texts = List.filled_by(2 * page_count, _ => relay.put("!"))
  now = Clock.monotonic() + 1s
  for time in [now - 1s, now] { _ = relay.step(time) }
  for handle in texts { _ = relay.remove(handle) }

  _ = relay.reserve(2, page_count - 15, life_windows: 0)
  for _ in 0..14 { _ = relay.reserve(2, 1, life_windows: 0) }
  urgent = relay.reserve(2, 1, life_windows: 0, is_urgent: true)
  var drawn = 0
  while relay.step(now).progress is :finished(transfer) and transfer.is_urgent { drawn += 1 }

  if drawn != page_count { panic("some pages weren't drawn urgently") }
  if relay.readiness(urgent) != (Readiness { ready: 1, waiting: 0 }) {
    panic("the urgent slot isn't ready")
  }
}
