// What a caller decides when it makes an allocator.

pub type Positive = Size where it >= 1

// The size of a page or a slot, in bytes. A message's size is stored in 32 bits.
pub type BlockSize = Int where 1 <= it < 1 << 32

// Slots are numbered in 31 bits. Each page uses a power of two of those numbers.
pub const max_slot_numbers = 1 << 31

// All the pages share one list of bytes, and no list is longer than this.
const max_total_bytes = 1 << 56

pub data SizeClass { slot_size: BlockSize, guaranteed_pages: Size = 0 }

pub data Config {
  page_size: BlockSize = 1 << 20,
  page_count: Size,
  // These go from the smallest slots to the largest. A class is known by its position here.
  classes: List<SizeClass>,
  // A window ends at the first step that comes at least this long after it began.
  window: Duration = 1s,
  // Classes are judged by the current window and this many before it.
  history_windows: Positive = 10,
  // A class that receives a page can't donate for the rest of that window, and this many more.
  cooling_windows: Size = 30,
  // A donor keeps room for its recent peak, and for this much more.
  headroom_percent: u16 = 10,
  // One step copies at most this many bytes, and looks at no more than this many slots.
  step_bytes: Positive = 16 << 10,
  step_slots: Positive = 256,
  // At most this many reservations are open at once.
  max_reservations: Size = 16,
}

pub type ConfigError =
  | no_classes
  | out_of_order(Size)
  | slot_exceeds_page(Size)
  | too_few_pages
  | too_many_slots
  | too_many_bytes
  | empty_window

ConfigError is Shown {
  fn text(self) -> Text {
    match self {
      :no_classes => "there has to be at least one size class"
      :out_of_order(class) => "class {class} needs larger slots than the class before it"
      :slot_exceeds_page(class) => "the slots of class {class} are larger than a page"
      :too_few_pages => "the classes are guaranteed more pages than page_count"
      :too_many_slots => "the pages would hold too many of the smallest slots to number in 31 bits"
      :too_many_bytes => "the pages would add up to more than 2^56 bytes"
      :empty_window => "a window has to last for some time"
    }
  }
}

// Tests the rules that involve more than one setting.
pub fn Config.validate(self) fails ConfigError {
  claim succeeds == @is_valid()

  if @classes.is_empty() { fail :no_classes }
  if @window <= 0s { fail :empty_window }

  var pages_left: Int = @page_count
  for at, class in @classes {
    if at > 0 and class.slot_size <= @classes[at - 1].slot_size { fail :out_of_order(at) }
    if class.slot_size > @page_size { fail :slot_exceeds_page(at) }
    if class.guaranteed_pages > pages_left { fail :too_few_pages }
    pages_left -= class.guaranteed_pages
  }

  // One page's slots have to fit the numbers, even if there are no pages.
  if max(@page_count, 1) > max_slot_numbers >> slot_bits(self) { fail :too_many_slots }
  if @page_count > max_total_bytes / @page_size { fail :too_many_bytes }
}

// How many bits it takes to number the slots of one page, whichever class it's cut for.
pub fn slot_bits(config: Config) -> Int {
  u64(config.page_size / config.classes[0].slot_size - 1).bit_width()
}

// What `validate` accepts, as the claims state it. This is never compiled.
pub spec fn Config.is_valid(self) -> Bool {
  @classes.size > 0
    and @window > 0s
    and are_in_order(@classes)
    and @classes.all(class => class.slot_size <= @page_size)
    and @classes.sum(class => class.guaranteed_pages) <= @page_count
    and max(@page_count, 1) << slot_bits(self) <= max_slot_numbers
    and @page_count * @page_size <= max_total_bytes
}

pub spec fn are_in_order(classes: [SizeClass]) -> Bool {
  claim if result {
    every at in 0..classes.size { at < classes[at].slot_size }
  }

  every later in 0..classes.size {
    every earlier in 0..later { classes[earlier].slot_size < classes[later].slot_size }
  }
}

// The smallest class that a message fits, since they're in order.
pub spec fn Config.class_for(self, size: Int) -> Int? {
  @classes.find_where(class => size <= class.slot_size)
}

// However the pages are cut, they have no more slots than if all were cut for the first class.
pub proof fn every_slot_has_a_number(config: Config) {
  require config.is_valid()
  claim every class in config.classes {
    config.page_size / class.slot_size <= config.page_size / config.classes[0].slot_size
  }

  claim every class in config.classes {
    class.guaranteed_pages <= config.page_count
      and config.page_count * (config.page_size / class.slot_size) <= max_slot_numbers
  }
}
