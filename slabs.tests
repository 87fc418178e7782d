const texts = 0
const photos = 1

// A page holds four texts or one photo.
fn relay_config(page_count: Size, text_pages: Size = 0, photo_pages: Size = 0) -> Config {
  Config {
    page_size: 32,
    page_count,
    classes: [
      SizeClass { slot_size: 8, guaranteed_pages: text_pages },
      SizeClass { slot_size: 32, guaranteed_pages: photo_pages },
    ],
  }
}

const photo = "a photograph of the flooded road"

fn Allocator.text(self, handle: Handle) -> Text? { (try @get(handle)).utf8_lossy() }

fn Allocator.put_texts(edit self, count: Size) -> List<Handle> {
  List.filled_by(count, n => @put("text {n}"))
}

test "a message goes to the smallest class that it fits" {
  var relay = Allocator.new(relay_config(2))
  for size in [0, 8, 9] { _ = relay.put("x".repeat(size)) }
  expect relay.ledger.accounts.map(account => account.messages) == [2, 1]
  expect relay.put("x".repeat(33)) fails :too_large
}

test "uncut pages go to whoever comes first, but guaranteed pages don't" {
  var relay = Allocator.new(relay_config(3, photo_pages: 1))
  handles = relay.put_texts(8)
  expect relay.put("one more") fails :full
  expect relay.text(relay.put(photo)) == photo
  expect relay.put(photo) fails :full
  for n, handle in handles { expect relay.text(handle) == "text {n}" }
}

test "removing a message frees one slot, however often it's removed" {
  var relay = Allocator.new(relay_config(1))
  handles = relay.put_texts(4)
  expect relay.remove(handles[1])
  expect not relay.remove(handles[1])
  expect relay.text(relay.put("next")) == "next" and relay.get(handles[1]) is none
  expect relay.put("one more") fails :full
}

test "an allocator needs a valid config" {
  expect Allocator.new(relay_config(1, text_pages: 1, photo_pages: 1)) fails :too_few_pages
}

test "a page with too many slots to number is rejected, even if there are no pages" {
  largest = Config { page_size: 1 << 31, page_count: 0, classes: [SizeClass { slot_size: 1 }] }
  expect Allocator.new(largest) succeeds
  expect Allocator.new(Config { ..largest, page_size: (1 << 31) + 1 }) fails :too_many_slots
}

test "pages that add up to more bytes than a list can hold are rejected" {
  expect Allocator.new(Config {
    page_size: 1 << 30,
    page_count: (1 << 26) + 1,
    classes: [SizeClass { slot_size: 1 << 30 }],
  }) fails :too_many_bytes
}

test "a window lasts its full length, and a long gap is a single window" {
  var relay = Allocator.new(Config { ..relay_config(0), window: 10s, history_windows: 2 })
  start = Clock.monotonic()
  _ = relay.step(start)

  // The windows close at 10s, 1h and 2h, with two, one and three refusals. An earlier time closes
  // none.
  for (elapsed, refusals) in [(9999ms, 1), (10s, 2), (1h, 2), (1h + 9s, 2), (5s, 2), (2h, 3)] {
    expect relay.put(photo) fails :full
    _ = relay.step(start + elapsed)
    expect relay.figures(photos).refusals == refusals
  }
}

test "a message that's too large for any class isn't a class's refusal" {
  var relay = Allocator.new(relay_config(0))
  expect relay.put(photo + "!") fails :too_large
  expect relay.figures(photos).refusals == 0
}

// Fills three pages with texts, and keeps two from each. Then it waits for the rush to be
// forgotten.
fn relay_after_morning() -> (Allocator, List<Handle>, MonotonicTime) {
  var relay = Allocator.new(Config {
    ..relay_config(3, text_pages: 1),
    history_windows: 1,
    cooling_windows: 2,
    step_bytes: 5,
  })

  var kept = List<Handle>(), now = Clock.monotonic()
  for n, handle in relay.put_texts(12) {
    if n % 2 == 0 { kept.push(handle) } else { _ = relay.remove(handle) }
  }

  for _ in 0..4 {
    now += 1s
    expect relay.step(now) == Step { progress: :idle, bytes_copied: 0 }
  }

  (relay, kept, now)
}

test "a refused photo gets a page, in small steps and with the reasons" {
  var (relay, kept, now) = relay_after_morning()
  expect relay.put(photo) fails :full
  (donor, recipient) = (relay.figures(texts), relay.figures(photos))
  for _ in 0..2 {
    expect relay.step(now) is Step { progress: :moving(_), bytes_copied: 5 }
  }

  last = relay.step(now)
  expect last.bytes_copied == 3
  :finished(report) = last.progress else panic("thirteen bytes take three steps")
  expect report.donor == donor and report.recipient == recipient
  expect (report.page, report.messages_on_page) == (2, 2)
  expect (report.messages_moved, report.bytes_copied) == (2, 13)

  expect relay.text(relay.put(photo)) == photo
  for n, handle in kept { expect relay.text(handle) == "text {2 * n}" }

  // The texts can't spare another page.
  expect relay.put(photo) fails :full
  expect relay.step(now).progress == :idle
}

test "a rush of texts during a transfer leaves room for the displaced ones" {
  var (relay, kept, now) = relay_after_morning()
  expect relay.put(photo) fails :full
  expect relay.step(now).progress is :moving(_)
  _ = relay.put_texts(2)
  expect relay.put("one more") fails :full
  expect relay.step(now).progress is :moving(_)
  expect relay.step(now).progress is :finished(_)
  for n, handle in kept { expect relay.text(handle) == "text {2 * n}" }
}

test "cooling is counted from when the page arrives, however long its transfer took" {
  var (relay, _, now) = relay_after_morning()
  expect relay.put(photo) fails :full
  for elapsed in [0s, 1m, 2m] { _ = relay.step(now + elapsed) }
  expect relay.figures(photos).pages == 1 and relay.figures(photos).cooling_windows == 3
}
