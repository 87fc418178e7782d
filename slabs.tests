const texts = 0
const photos = 1

// A page holds four texts or one photo.
fn relay_config(page_count: Size, text_pages: Size = 0, photo_pages: Size = 0) -> Config {
  Config {
    page_size: 32,
    page_count,
    classes: [
      SizeClass { slot_size: 8, guaranteed_pages: text_pages },
      SizeClass { slot_size: 32, guaranteed_pages: photo_pages },
    ],
  }
}

const photo = "a photograph of the flooded road"

fn Allocator.text(self, handle: Handle) -> Text? { (try @get(handle)).utf8_lossy() }

fn Allocator.put_texts(edit self, count: Size) -> List<Handle> {
  List.filled_by(count, n => @put("text {n}"))
}

test "a message goes to the smallest class that it fits" {
  var relay = Allocator.new(relay_config(2))
  for size in [0, 8, 9] { _ = relay.put("x".repeat(size)) }
  expect relay.ledger.accounts.map(account => account.messages) == [2, 1]
  expect relay.put("x".repeat(33)) fails :too_large
}

test "uncut pages go to whoever comes first, but guaranteed pages don't" {
  var relay = Allocator.new(relay_config(3, photo_pages: 1))
  handles = relay.put_texts(8)
  expect relay.put("one more") fails :full
  expect relay.text(relay.put(photo)) == photo
  expect relay.put(photo) fails :full
  for n, handle in handles { expect relay.text(handle) == "text {n}" }
}

test "removing a message frees one slot, however often it's removed" {
  var relay = Allocator.new(relay_config(1))
  handles = relay.put_texts(4)
  expect relay.remove(handles[1])
  expect not relay.remove(handles[1])
  expect relay.text(relay.put("next")) == "next" and relay.get(handles[1]) is none
  expect relay.put("one more") fails :full
}

test "an allocator needs a valid config" {
  expect Allocator.new(relay_config(1, text_pages: 1, photo_pages: 1)) fails :too_few_pages
}

test "a window lasts its full length, and a long gap is a single window" {
  var relay = Allocator.new(Config { ..relay_config(0), window: 10s, history_windows: 2 })
  start = Clock.monotonic()
  relay.step(start)

  // The windows close at 10s, 1h and 2h, with two, one and three refusals. An earlier time closes
  // none.
  for (elapsed, refusals) in [(9999ms, 1), (10s, 2), (1h, 2), (1h + 9s, 2), (5s, 2), (2h, 3)] {
    expect relay.put(photo) fails :full
    relay.step(start + elapsed)
    expect relay.figures(photos).refusals == refusals
  }
}

test "a message that's too large for any class isn't a class's refusal" {
  var relay = Allocator.new(relay_config(0))
  expect relay.put(photo + "!") fails :too_large
  expect relay.figures(photos).refusals == 0
}
