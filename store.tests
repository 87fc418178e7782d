import random
import ./config { SizeClass }

// Makes three pages of 16 bytes. Two are cut into slots of 4 bytes, and one into slots of 8.
fn small_store() -> Store {
  var store = Store.new(Config {
    page_size: 16,
    page_count: 3,
    classes: [SizeClass { slot_size: 4 }, SizeClass { slot_size: 8 }],
  })

  for page, class in [0, 0, 1] { store.cut(page, class) }
  store
}

fn Store.text(self, handle: Handle) -> Text? { (try @get(handle)).utf8_lossy() }

test "messages read back at their own length" {
  var store = small_store()
  handles = [store.put(0, "help"), store.put(0, ""), store.put(1, "water")]
  expect handles.filter_map(handle => store.text(handle)) == ["help", "", "water"]
}

test "a removed message isn't mistaken for the one that takes its place" {
  var store = small_store()
  first = store.put(1, "water")
  expect store.remove(first) == 1
  expect store.get(first) is none
  second = store.put(1, "bread")
  expect second.entry == first.entry
  expect store.get(first) is none and store.remove(first) is none and store.text(second) == "bread"
}

test "there are enough entries to fill every page with the smallest slots, again and again" {
  var store =
    Store.new(Config { page_size: 14, page_count: 2, classes: [SizeClass { slot_size: 4 }] })
  for page in 0..2 { store.cut(page, 0) }
  for round in 0..3 {
    handles = List.filled_by(6, n => store.put(0, "{round}-{n}"))
    for n, handle in handles { expect store.text(handle) == "{round}-{n}" }
    for handle in handles { expect store.remove(handle) == 0 }
  }
}

// Fills both pages of class 0, and then leaves "last" alone on one and three messages on the other.
fn store_with_straggler() -> (Store, Handle, List<Handle>) {
  var store = small_store()
  handles = ["one", "two", "six", "x", "x", "x", "last", "x"].map(text => store.put(0, text))
  for at in [3, 4, 5, 7] { _ = store.remove(handles[at]) }
  (store, handles[6], copy handles[..3])
}

test "a message that's larger than a step stays readable while it's copied in pieces" {
  var (store, straggler, others) = store_with_straggler()
  page = store.begin_evacuation(0)
  expect store.evacuate(3, 9) == Work { bytes_copied: 3, messages_moved: 0 }
  expect store.text(straggler) == "last" and store.messages_on(page) == 1
  expect store.evacuate(3, 9) == Work { bytes_copied: 1, messages_moved: 1 }

  store.finish_evacuation(1)
  for _ in 0..4 { _ = store.put(1, "########") }
  expect store.text(straggler) == "last"
  expect others.filter_map(handle => store.text(handle)) == ["one", "two", "six"]
}

test "a step looks at only so many slots, even if they're empty" {
  var (store, _, _) = store_with_straggler()
  _ = store.begin_evacuation(0)
  expect store.evacuate(9, 2) == Work {}
  expect store.evacuate(9, 1) == Work { bytes_copied: 4, messages_moved: 1 }
}

test "removing a half-copied message frees its destination at once" {
  var (store, straggler, _) = store_with_straggler()
  page = store.begin_evacuation(0)
  _ = store.evacuate(2, 9)
  expect store.remove(straggler) == 0
  newcomer = store.put(0, "new")
  expect store.evacuate(2, 9) == Work {} and store.messages_on(page) == 0
  expect store.text(newcomer) == "new"
}

test "an evacuation changes no more bytes than it reports, and none of a live message" (seed: u32) {
  var rng = random.new(seed), store = small_store()
  var held = List.filled_by(8, _ => {
    bytes = rng.bytes(rng.below(5))
    (store.put(0, bytes), bytes)
  })

  for _ in 0..4 { _ = store.remove(held.swap_remove(rng.below(held.size)).0) }
  page = store.begin_evacuation(0)
  while store.messages_on(page) > 0 {
    before = copy store.arena.bytes
    work = store.evacuate(rng.between(1, 5), rng.between(1, 4))
    expect List.filled_by(before.size, at => Int(before[at] != store.arena.bytes[at])).sum()
      <= work.bytes_copied

    // Replacing a message keeps the class's one remaining page fully booked.
    if rng.chance(0.5) {
      _ = store.remove(held.swap_remove(rng.below(held.size)).0)
      bytes = rng.bytes(4)
      held.push((store.put(0, bytes), bytes))
    }

    for (handle, bytes) in held { expect store.get(handle) == bytes[..] }
  }
}
