// A day at a disaster relay, on a simulated clock. Texts fill its memory all morning, photos arrive
// in the afternoon, and texts come back in the evening.

import random
import slabs { Allocator, Config, Handle, SizeClass }

const texts = 0
const photos = 1

// A message that's waiting for the uplink. Its bytes can be made again from its seed.
data Queued { handle: Handle, seed: Int, size: Size, due_minute: Int }

data Tally { stored: Int = 0, refused: Int = 0 }

type Relay {
  memory: Allocator,
  rng: random.Rng,
  queue: List<Queued> = [],
  tallies: [Tally; 2] = [Tally {}; 2],
  delivered: Int = 0,
  largest_step: Int = 0,
}

// How many texts and photos arrive each minute.
table arrivals(hour: Int) -> (Int, Int) {
  0..=11  => (112, 0)
  12..=15 => (15, 1)
  else    => (100, 0)
}

fn contents(seed: Int, size: Size) -> List<u8> {
  var rng = random.new(seed)
  rng.bytes(size)
}

fn Relay.receive(edit self, class: Size, size: Size, minute: Int) {
  seed = @rng.below(1 << 40)
  handle = @memory.put(contents(seed, size)) catch :full {
    @tallies[class].refused += 1
    return
  }

  @tallies[class].stored += 1
  due_minute = minute + @rng.between(1, if class == texts { 50 } else { 25 })
  @queue.push(Queued { handle, seed, size, due_minute })
}

fn Relay.deliver(edit self, minute: Int) {
  for message in @queue {
    if message.due_minute > minute { continue }
    bytes = @memory.get(message.handle) else panic("a message was dropped")
    if bytes != contents(message.seed, message.size) { panic("a message was altered") }
    _ = @memory.remove(message.handle)
    @delivered += 1
  }

  @queue.retain(message => message.due_minute > minute)
}

fn Relay.maintain(edit self, now: MonotonicTime, minute: Int) {
  step = @memory.step(now)
  @largest_step = max(@largest_step, step.bytes_copied)
  if step.progress is :finished(transfer) { Console.print("  {clock_face(minute)} {transfer}") }
}

fn Relay.report(edit self, minute: Int) {
  pages = "t".repeat(@memory.figures(texts).pages) + "P".repeat(@memory.figures(photos).pages)
  [text, photo] = replace(edit @tallies, [Tally {}; 2])
  Console.print(
    "{clock_face(minute)} [{pages.pad_end(12, '.')}] "
      + "texts: {text.stored} stored, {text.refused} refused; "
      + "photos: {photo.stored} stored, {photo.refused} refused"
  )
}

fn clock_face(minute: Int) -> Text { "{(minute / 60).zero_pad(2)}:{(minute % 60).zero_pad(2)}" }

fn main() {
  memory = Allocator.new(Config {
    page_size: 64 << 10,
    page_count: 12,
    classes: [SizeClass { slot_size: 256, guaranteed_pages: 2 }, SizeClass { slot_size: 32 << 10 }],
    window: 5m,
    history_windows: 3,
    cooling_windows: 12,
    step_bytes: 2048,
  })

  var relay = Relay { memory, rng: random.new(7) }
  midnight = Clock.monotonic()
  for minute in 9 * 60..19 * 60 {
    relay.deliver(minute)
    (text_count, photo_count) = arrivals(minute / 60)
    for _ in 0..text_count { relay.receive(texts, relay.rng.between(20, 256), minute) }
    for _ in 0..photo_count {
      relay.receive(photos, relay.rng.between(8_000, 32_000), minute)
    }

    for second in 0..60 { relay.maintain(midnight + 1m * minute + 1s * second, minute) }
    if minute % 60 == 59 { relay.report(minute + 1) }
  }

  Console.print(
    "{relay.delivered} messages were delivered intact. "
      + "No step copied more than {relay.largest_step} bytes."
  )
}
