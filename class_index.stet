// Finds the class for a message's size. A binary search would be the slowest part of a `put`, so a
// table says where to start looking, and that's usually the answer.

import ./config { SizeClass }

// Each doubling of the size is split into eight bands, and slots are smaller than 2^32 bytes.
const band_count = 240

pub type ClassIndex {
  slot_sizes: List<Size>,
  // For each band, the first class whose slots are in that band or a later one.
  first_classes: List<Size>,
}

// The classes have to be in order.
pub fn ClassIndex.new(classes: [SizeClass]) -> ClassIndex {
  ClassIndex {
    slot_sizes: classes.map(class => class.slot_size),
    first_classes: List.filled_by(
      band_count,
      band => classes.partition_point(class => band_of(class.slot_size) < band),
    ),
  }
}

// Returns the class with the smallest slots that can hold a message of this size.
pub fn ClassIndex.class_for(self, size: Size) -> Size? {
  first = try @first_classes.get(band_of(size))
  for class in first..@slot_sizes.size {
    if size <= @slot_sizes[class] { return class }
  }

  none
}

// Bands end on round numbers, as slot sizes tend to. An empty message shares the first band.
fn band_of(size: Size) -> Int {
  last_byte = u64(max(size - 1, 0))
  shift = max(last_byte.bit_width() - 4, 0)
  shift * 8 + Int(last_byte >> shift)
}
