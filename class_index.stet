// Finds the class for a message's size. A binary search would be the slowest part of a `put`, so a
// table says where to start looking, and that's usually the answer.

import ./config { SizeClass, are_in_order }

// Each doubling of the size is split into eight bands, and slots are smaller than 2^32 bytes.
const band_count = 240

pub type ClassIndex {
  pub readonly slot_sizes: List<Size>,
  // For each band, the first class whose slots are in that band or a later one.
  first_classes: List<Size>,
}
  // The table never skips a class that a message would fit.
  claim @first_classes.size == band_count and every slot_size in @slot_sizes { slot_size < 1 << 32 }
  claim every band, first in @first_classes {
    first <= @slot_sizes.size and every class in 0..first { band_of(@slot_sizes[class]) < band }
  }

pub fn ClassIndex.new(classes: [SizeClass]) -> ClassIndex {
  proved require are_in_order(classes)
  claim result.slot_sizes.size == classes.size
  claim every at, class in classes { result.slot_sizes[at] == class.slot_size }

  prove every later in 0..classes.size {
    every earlier in 0..later {
      band_of(classes[earlier].slot_size) <= band_of(classes[later].slot_size)
    }
  } by {
    bands_are_in_order(classes[earlier].slot_size, classes[later].slot_size)
  }

  ClassIndex {
    slot_sizes: classes.map(class => class.slot_size),
    first_classes: List.filled_by(
      band_count,
      band => classes.partition_point(class => band_of(class.slot_size) < band),
    ),
  }
}

// Returns the class with the smallest slots that can hold a message of this size.
pub fn ClassIndex.class_for(self, size: Size) -> Size? {
  claim result == @slot_sizes.find_where(slot_size => size <= slot_size)

  prove every slot_size in @slot_sizes {
    if size <= slot_size { band_of(size) <= band_of(slot_size) < band_count }
  } by {
    bands_are_in_order(size, slot_size)
  }

  first = try @first_classes.get(band_of(size))
  for class in first..@slot_sizes.size {
    if size <= @slot_sizes[class] { return class }
  }

  none
}

// Bands end on round numbers, as slot sizes tend to. An empty message shares the first band.
fn band_of(size: Size) -> Int {
  last_byte = u64(max(size - 1, 0))
  shift = max(last_byte.bit_width() - 4, 0)
  shift * 8 + Int(last_byte >> shift)
}

proof fn bands_are_in_order(smaller: Size, larger: Size) {
  require smaller <= larger < 1 << 32
  claim band_of(smaller) <= band_of(larger) < band_count
}
