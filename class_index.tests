import ./config { BlockSize }

fn check_sizes_near_each_slot(slot_sizes: [BlockSize], other_size: Size) {
  index = ClassIndex.new(slot_sizes.map(slot_size => SizeClass { slot_size }))
  var sizes: List<Size> = [0, other_size]
  for slot_size in slot_sizes { sizes.extend([slot_size - 1, slot_size, slot_size + 1]) }
  for size in sizes {
    expect index.class_for(size) == slot_sizes.find_where(slot_size => size <= slot_size)
  }
}

test "the table agrees with a plain search" (slot_sizes: List<BlockSize>, other_size: Size) {
  check_sizes_near_each_slot(Set.of(slot_sizes).keys().sorted(), other_size)
}

test "classes may be a byte apart, or as large as a slot can be" {
  check_sizes_near_each_slot(List.filled_by(300, n => n + 1), 5000)
  check_sizes_near_each_slot([1 << 31, (1 << 32) - 2, (1 << 32) - 1], 1 << 56)
}
