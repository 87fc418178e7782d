// Draws pages for two classes whose 50,000 reservations alternate, and which are served strictly by
// age. That would take many minutes if a step asked each reservation what's ahead of it.

import slabs { Allocator, Config, SizeClass }

const batch_count = 50_000

// A page has this many slots, for either class of batches.
const slots_per_page = 100

fn main() {
  page_count = batch_count / slots_per_page
  var relay = Allocator.new(Config {
    page_size: 200 * slots_per_page,
    page_count,
    classes: [
      SizeClass { slot_size: 199 },
      SizeClass { slot_size: 200 },
      SizeClass { slot_size: 20_000 },
    ],
    history_windows: 1,
    cooling_windows: 0,
    max_reservations: batch_count,
  })

  // The largest class takes every page, and then has them all to spare.
  _ = relay.cancel(relay.reserve(20_000, page_count, life_windows: 0))
  now = Clock.monotonic() + 1s
  for time in [now - 1s, now] { _ = relay.step(time) }

  for n in 0..batch_count { _ = relay.reserve(200 - n % 2, 1, life_windows: 0) }
  var drawn = 0
  while relay.step(now).progress is :finished(transfer) {
    if transfer.recipient.class != 1 - drawn % 2 { panic("a page went out of turn") }
    drawn += 1
  }

  if drawn != page_count { panic("some pages weren't drawn") }
}
