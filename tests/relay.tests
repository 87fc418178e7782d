// The relays that the tests in this folder start from, and the helpers that they share. These use
// only what an importing program can.

import slabs { Allocator, Config, Handle, Positive, Reservation, SizeClass, Transfer }

// The classes' positions. Photos are only second in a relay that has no forms.
pub const texts = 0
pub const photos = 1

// A reservation's life, in windows.
pub const life = 60

// The smallest class is for texts, and has 64 slots on a page.
pub const text_size = 64
pub const photo_size = 1000

// A page holds four photos.
pub const photo_class = SizeClass { slot_size: 1024 }

// A page holds sixteen forms.
pub const form_size = 200
pub const form_class = SizeClass { slot_size: 256 }

// Messages with different numbers have different bytes.
pub fn numbered(number: Int, size: Size) -> Text { "{number}".pad_end(size, '.') }

pub data Relay { memory: Allocator, now: MonotonicTime }

// `others` are the classes that come after the texts'.
pub fn relay_config(others: [SizeClass]) -> Config {
  classes = [SizeClass { slot_size: text_size, guaranteed_pages: 4 }] + others
  Config { page_size: 4096, page_count: 64, classes }
}

// This one has never held a message, so it still has its uncut pages.
pub fn Relay.unused(config: Config) -> Relay {
  Relay { memory: Allocator.new(config), now: Clock.monotonic() }
}

// Its pages were all cut for texts, and have long been empty.
pub fn Relay.new(others: [SizeClass]) -> Relay { Relay.from_config(relay_config(others)) }

pub fn Relay.from_config(config: Config) -> Relay {
  var relay = Relay.unused(config)
  relay.remove_all(relay.offer(text_size, 64 * config.page_count))
  relay.wait_until_quiet()
  relay
}

// Texts have filled every page for long enough to cool. The handles are in order of their numbers.
pub fn Relay.full(config: Config) -> (Relay, List<Handle>) {
  var relay = Relay.unused(config)
  handles = relay.fill_with_texts()
  relay.wait_until_quiet()
  (relay, handles)
}

// Its texts have only just gone, so every slot is free and none is spare.
pub fn Relay.just_emptied(others: [SizeClass]) -> Relay {
  var (relay, handles) = Relay.full(relay_config(others))
  relay.remove_all(handles)
  relay
}

// Texts filled every page, and for a long time just one in `stride` has been left. Returns their
// handles and numbers too. A step copies one text, so a test can act partway through a transfer.
pub fn Relay.thinned(others: [SizeClass], stride: Positive) -> (Relay, Map<Handle, Int>) {
  var relay = Relay.unused(Config { ..relay_config(others), step_bytes: text_size })
  kept = relay.keep_every(stride, relay.fill_with_texts())
  relay.wait_until_quiet()
  (relay, kept)
}

fn Relay.fill_with_texts(edit self) -> List<Handle> {
  List.filled_by(4096, n => @memory.put(numbered(n, text_size)))
}

// Removes all but one message in `stride`, and returns the position that each of those had.
pub fn Relay.keep_every(edit self, stride: Positive, handles: [Handle]) -> Map<Handle, Int> {
  var kept = Map<Handle, Int>()
  for n, handle in handles {
    if n % stride == 0 { kept[handle] = n } else { expect @memory.remove(handle) }
  }

  kept
}

// Tries to store `count` messages of one size, and returns the handles of those that it stored.
pub fn Relay.offer(edit self, size: Size, count: Size) -> List<Handle> {
  message = List.filled(size, u8(7))
  var stored = List<Handle>()
  for _ in 0..count {
    stored.push(@memory.put(message) catch :full { continue })
  }

  stored
}

pub fn Relay.remove_all(edit self, handles: [Handle]) {
  for handle in handles { expect @memory.remove(handle) }
}

// Offers some messages and removes those that were stored. Returns how many were refused.
pub fn Relay.burst(edit self, size: Size, count: Size) -> Int {
  stored = @offer(size, count)
  @remove_all(stored)
  count - stored.size
}

pub fn Relay.reserve_urgently(edit self, size: Size, count: Positive) -> Reservation {
  @memory.reserve(size, count, life, is_urgent: true)
}

// This is long enough for every class to cool, and to forget its peak.
pub fn Relay.wait_until_quiet(edit self) {
  for _ in 0..100 {
    @now += 1s
    expect @memory.step(@now).progress == :idle
  }
}

// Steps at one time until a step is idle, and returns the transfers that finished.
pub fn Relay.settle(edit self) -> List<Transfer> {
  var transfers = List<Transfer>()
  loop {
    match @memory.step(@now).progress {
      :idle => return transfers
      :moving(_) => {}
      :finished(transfer) => transfers.push(transfer)
    }
  }
}

// Settles once a second.
pub fn Relay.wait(edit self, seconds: Size) {
  for _ in 0..seconds {
    @now += 1s
    _ = @settle()
  }
}

// "4/2" means that 4 of the reservation's slots are ready, and 2 are waiting.
pub fn Relay.status(self, reservation: Reservation) -> Text {
  slots = @memory.readiness(reservation) else return "ended"
  "{slots.ready}/{slots.waiting}"
}
