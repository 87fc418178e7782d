// Times the allocator through one whole shift of traffic, from texts to photos, and checks every
// surviving text afterward. Its argument is the number of 1 MiB pages, which is 1024 by default.

import random
import slabs { Allocator, Config, Handle, SizeClass }

const photo_size = 250_000

// A text's size and first eight bytes come from its number.
data Stored { handle: Handle, number: u64 }

fn text_size(number: u64) -> Size { 16 + Int((number *% 0x9e37_79b9_7f4a_7c15) >> 32) % 241 }

fn put_text(edit relay: Allocator, edit buffer: [u8], number: u64) -> Stored {
  buffer.store_le64(0, number)
  Stored { handle: relay.put(buffer[..text_size(number)]), number }
}

fn check_texts(relay: Allocator, texts: [Stored]) {
  for text in texts {
    bytes = relay.get(text.handle) else panic("a text was dropped")
    if bytes.size != text_size(text.number) or bytes.load_le64(0) != text.number {
      panic("a text was altered")
    }
  }
}

fn timed<E>(what: Str, work: fn() -> Int fails E) fails E {
  start = Clock.monotonic()
  count = work()
  nanoseconds = (Clock.monotonic() - start).float_seconds() * 1e9 / F64(count)
  Console.print(
    "{what.pad_end(36)} {count.with_commas().pad_start(11)} at {nanoseconds.to_fixed(1)} ns"
  )
}

fn main() {
  page_count = (Env.args().first()?.to_int()) else 1024
  start = Clock.monotonic()
  var relay = Allocator.new(Config {
    page_count,
    classes: List.filled_by(13, n => SizeClass { slot_size: 64 << n, guaranteed_pages: 1 }),
  })

  Console.print("{page_count} MiB were set up in {Clock.monotonic() - start}")
  var rng = random.new(1), buffer = [u8(7); 256], texts = List<Stored>()
  timed("put and remove, in the cache", () => {
    var recent = List.filled_by(1024, n => put_text(edit relay, edit buffer, u64(n)))
    for n in 0..20_000_000 {
      _ = relay.remove(recent[n % 1024].handle)
      recent[n % 1024] = put_text(edit relay, edit buffer, u64(n))
    }

    for text in recent { _ = relay.remove(text.handle) }
    20_000_000
  })

  timed("put_reserved and remove, in batches", () => {
    for _ in 0..10_000 {
      batch = relay.reserve(buffer.size, 1000, life_windows: 0)
      for _ in 0..1000 { _ = relay.remove(relay.put_reserved(batch, buffer)) }
    }

    10_000_000
  })

  timed("put, until memory is full", () => {
    loop {
      texts.push(put_text(edit relay, edit buffer, u64(texts.size)) catch :full { break })
    }

    texts.size
  })

  rng.shuffle(edit texts)
  timed("get, in random order", () => {
    check_texts(relay, texts)
    texts.size
  })

  gone = texts.split_off(texts.size / 3)
  timed("remove, in random order", () => gone.count(text => relay.remove(text.handle)))

  // Let the morning's peak be forgotten.
  for second in 0..40 { _ = relay.step(start + 1s * second) }
  now = start + 40s
  timed("step, with nothing to do", () => {
    for _ in 0..1_000_000 { _ = relay.step(now) }
    1_000_000
  })

  shift_to_photos(edit relay, now)
  check_texts(relay, texts)
}

// Offers photos until no class can spare another page for them.
fn shift_to_photos(edit relay: Allocator, now: MonotonicTime) {
  photo = List.filled(photo_size, u8(9))
  var durations = List<Duration>(), pages = 0, messages = 0, largest_step = 0
  loop {
    loop {
      _ = relay.put(photo) catch :full { break }
    }

    before = Clock.monotonic()
    step = relay.step(now)
    durations.push(Clock.monotonic() - before)
    largest_step = max(largest_step, step.bytes_copied)
    if step.progress is :idle { break }
    if step.progress is :finished(transfer) {
      pages += 1
      messages += transfer.messages_moved
    }
  }

  durations.sort()
  Console.print(
    "{pages} pages and {messages.with_commas()} texts moved in {durations.size.with_commas()} steps, of at most {largest_step} bytes"
  )
  Console.print(
    "median step {durations[durations.size / 2]}, 99th percentile {durations[durations.size * 99 / 100]}, slowest {durations[durations.size - 1]}"
  )
}
