import ./config { SizeClass }

// Makes three pages of 16 bytes. Two are cut into slots of 4 bytes, and one into slots of 8.
fn small_store() -> Store {
  var store = Store.new(Config {
    page_size: 16,
    page_count: 3,
    classes: [SizeClass { slot_size: 4 }, SizeClass { slot_size: 8 }],
  })

  for page, class in [0, 0, 1] { store.cut(page, class) }
  store
}

fn Store.text(self, handle: Handle) -> Text? { (try @get(handle)).utf8_lossy() }

test "messages read back at their own length" {
  var store = small_store()
  handles = [store.put(0, "help"), store.put(0, ""), store.put(1, "water")]
  expect handles.filter_map(handle => store.text(handle)) == ["help", "", "water"]
}

test "a removed message isn't mistaken for the one that takes its place" {
  var store = small_store()
  first = store.put(1, "water")
  expect store.remove(first) == 1
  expect store.get(first) is none
  second = store.put(1, "bread")
  expect second.entry == first.entry
  expect store.get(first) is none and store.remove(first) is none and store.text(second) == "bread"
}

test "there are enough entries to fill every page with the smallest slots, again and again" {
  var store =
    Store.new(Config { page_size: 14, page_count: 2, classes: [SizeClass { slot_size: 4 }] })
  for page in 0..2 { store.cut(page, 0) }
  for round in 0..3 {
    handles = List.filled_by(6, n => store.put(0, "{round}-{n}"))
    for n, handle in handles { expect store.text(handle) == "{round}-{n}" }
    for handle in handles { expect store.remove(handle) == 0 }
  }
}
