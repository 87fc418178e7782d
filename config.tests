fn config_of(page_count: Size, classes: [(BlockSize, Size)]) -> Config {
  Config {
    page_size: 64,
    page_count,
    classes: classes.map(((slot_size, guaranteed_pages)) => SizeClass {
      slot_size,
      guaranteed_pages,
    }),
  }
}

test "every page may be guaranteed, but no more" {
  expect config_of(3, [(8, 1), (16, 2)]).validate() succeeds
  expect config_of(3, [(8, 2), (16, 2)]).validate() fails :too_few_pages
}

test "a slot may fill a page, but no more" {
  expect config_of(1, [(8, 0), (64, 0)]).validate() succeeds
  expect config_of(1, [(8, 0), (65, 0)]).validate() fails :slot_exceeds_page(1)
}

test "classes have to exist and grow" {
  expect config_of(1, []).validate() fails :no_classes
  expect config_of(1, [(8, 0), (8, 0)]).validate() fails :out_of_order(1)
  expect config_of(1, [(4, 0), (16, 0), (8, 0)]).validate() fails :out_of_order(2)
}

test "every slot needs a number" {
  // Both sizes take three bits a page, for eight slots and for five.
  slot_size: BlockSize = each(8, 12)
  expect config_of(1 << 28, [(slot_size, 0)]).validate() succeeds
  expect config_of((1 << 28) + 1, [(slot_size, 0)]).validate() fails :too_many_slots
}

test "the pages may add up to 2^56 bytes, but no more" {
  largest = Config { ..config_of(1 << 26, [(1 << 30, 0)]), page_size: 1 << 30 }
  expect largest.validate() succeeds
  expect Config { ..largest, page_size: (1 << 30) + 1 }.validate() fails :too_many_bytes
}

test "a window has to last" {
  expect Config { ..config_of(1, [(8, 0)]), window: 0s }.validate() fails :empty_window
}

test "any settings are accepted or rejected without a panic" (config: Config) {
  config.validate() catch e { expect not "{e}".is_empty() }
}
