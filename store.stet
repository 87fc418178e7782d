// Holds the messages' bytes, and the table that leads from a handle to wherever its message is.
// It does as it's told: the ledger decides who gets a slot or a page.

import ./config { Config, slot_bits }
import ./pages { Pages, Slot }

// Refers to a message for as long as it's stored, wherever it moves. Use it only with the allocator
// that it came from.
pub type Handle { entry: u32, serial: u64 }

// No two messages get the same serial, so a stale handle can't match an entry that was reused.
// A vacant entry has serial 0, and its `slot` is the number of the next vacant entry.
type Entry { serial: u64 = 0, slot: Slot = 0, size: u32 = 0 }

pub type Store {
  bytes: List<u8>,
  pages: Pages,
  entries: List<Entry>,
  // Entries from here on have never been used. They follow the end of the vacant list.
  untouched: u32 = 0,
  first_vacant: u32 = 0,
  last_serial: u64 = 0,
}

// Every page starts out uncut. The config has to be valid.
pub fn Store.new(config: Config) -> Store {
  Store {
    bytes: List.filled(config.page_count * config.page_size, u8(0)),
    pages: Pages.new(config),
    entries: List.filled(
      config.page_count * (config.page_size / config.classes[0].slot_size),
      Entry {},
    ),
  }
}

pub fn Store.cut(edit self, page: Size, class: Size) { @pages.cut(u32(page), class) }

// The class has to have a free slot, and the message has to fit in it.
pub fn Store.put(edit self, class: Size, message: [u8]) -> Handle {
  entry = @first_vacant
  if entry == @untouched {
    @untouched += 1
    @first_vacant = @untouched
  } else {
    @first_vacant = @entries[entry].slot
  }

  slot = @pages.acquire(class, entry)
  @last_serial += 1
  @entries[entry] = Entry { serial: @last_serial, slot, size: u32(message.size) }
  start = @pages.offset_of(slot)
  @bytes[start..start + message.size].copy_from(message)
  Handle { entry, serial: @last_serial }
}

pub fn Store.get(self, handle: Handle) -> [u8]? {
  entry = try @find(handle)
  start = @pages.offset_of(entry.slot)
  @bytes[start..start + entry.size]
}

// Returns the class that the message was in, or none if it had already been removed.
pub fn Store.remove(edit self, handle: Handle) -> Size? {
  slot = (try @find(handle)).slot
  @entries[handle.entry] = Entry { slot: @first_vacant }
  @first_vacant = handle.entry
  @pages.release(slot)
  @pages.class_of(slot)
}

fn Store.find(self, handle: Handle) -> Entry? {
  entry = try @entries.get(handle.entry)
  if entry.serial == handle.serial { entry } else { none }
}
