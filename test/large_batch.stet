// Reserves every slot of a million uncut pages at once, and then again and again. That would take
// hours if the work grew with the count, and not just with the pages that are cut.

import slabs { Allocator, Config, Readiness, SizeClass }

const page_count = 1 << 20
const slot_count = 16 * page_count

fn main() {
  var relay =
    Allocator.new(Config { page_size: 16, page_count, classes: [SizeClass { slot_size: 1 }] })
  for _ in 0..1_000_000 {
    batch = relay.reserve(1, slot_count, life_windows: 1 << 56)
    _ = relay.remove(relay.put_reserved(batch, "!"))
    if relay.readiness(batch) != (Readiness { ready: slot_count - 1, waiting: 0 }) {
      panic("the rest of the batch isn't ready")
    }

    _ = relay.cancel(batch)
  }

  if relay.figures(0).free_slots != slot_count { panic("a cancelled reservation kept a slot") }
}
