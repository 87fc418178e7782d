// Holds the messages' bytes, and the table that leads from a handle to wherever its message is.
// It does as it's told: the ledger decides who gets a slot or a page.

import ./arena { Arena }
import ./config { Config }
import ./pages { Pages, Slot }

// Refers to a message for as long as it's stored, wherever it moves. Use it only with the allocator
// that it came from.
pub type Handle { entry: u32, serial: u64 }

// No two messages get the same serial, so a stale handle can't match an entry that was reused.
// A vacant entry has serial 0, and its `slot` is the number of the next vacant entry.
type Entry { serial: u64 = 0, slot: Slot = 0, size: u32 = 0 }

// How far the emptying of a page has got. Messages never change, so one can be copied in pieces
// while readers still use the original.
type Evacuation {
  page: u32,
  // Every slot before this one is empty.
  source: Slot,
  // Where the message in `source` is going, once its copy has begun.
  destination: Slot? = none,
  bytes_copied: Size = 0,
}

pub data Work { bytes_copied: Size = 0, messages_moved: Size = 0 }

pub type Store {
  arena: Arena,
  pages: Pages,
  entries: List<Entry>,
  // Entries from here on have never been used. They follow the end of the vacant list.
  untouched: u32 = 0,
  first_vacant: u32 = 0,
  last_serial: u64 = 0,
  evacuation: Evacuation? = none,
}

// Every page starts out uncut.
pub fn Store.new(config: Config) -> Store {
  proved require config.is_valid()

  Store {
    arena: Arena.new(config.page_count * config.page_size),
    pages: Pages.new(config),
    entries: List.filled(
      config.page_count * (config.page_size / config.classes[0].slot_size),
      Entry {},
    ),
  }
}

pub fn Store.cut(edit self, page: Size, class: Size) { @pages.cut(u32(page), class) }

// The class has to have a free slot.
pub fn Store.put(edit self, class: Size, message: [u8]) -> Handle {
  // A larger message would overwrite its neighbor.
  require message.size <= @pages.slot_size(class)

  entry = @first_vacant
  if entry == @untouched {
    @untouched += 1
    @first_vacant = @untouched
  } else {
    @first_vacant = @entries[entry].slot
  }

  slot = @pages.acquire(class, entry)
  @last_serial += 1
  @entries[entry] = Entry { serial: @last_serial, slot, size: u32(message.size) }
  @arena.write(@pages.offset_of(slot), message)
  Handle { entry, serial: @last_serial }
}

pub fn Store.get(self, handle: Handle) -> [u8]? {
  entry = try @find(handle)
  start = @pages.offset_of(entry.slot)
  @arena.bytes[start..start + entry.size]
}

// Returns the class that the message was in, or none if it had already been removed.
pub fn Store.remove(edit self, handle: Handle) -> Size? {
  slot = (try @find(handle)).slot
  @entries[handle.entry] = Entry { slot: @first_vacant }
  @first_vacant = handle.entry
  @pages.release(slot)

  // A half-made copy has to go now, since the ledger may hand out its slot before the next step.
  if edit @evacuation is some(job) and job.source == slot {
    if job.destination.take() is some(destination) { @pages.release(destination) }
    job.bytes_copied = 0
  }

  @pages.class_of(slot)
}

fn Store.find(self, handle: Handle) -> Entry? {
  entry = try @entries.get(handle.entry)
  if entry.serial == handle.serial { entry } else { none }
}

// Closes one of a class's emptiest pages to new messages, and returns its number. The class's other
// pages have to keep room for all of its messages until the evacuation ends.
pub fn Store.begin_evacuation(edit self, class: Size) -> Size {
  require @evacuation is none

  page = @pages.withdraw(class)
  @evacuation = Evacuation { page, source: @pages.first_slot(page) }
  page
}

pub fn Store.messages_on(self, page: Size) -> Size { @pages.taken_on(u32(page)) }

// Moves messages off the page, until it's empty or either limit is reached.
pub fn Store.evacuate(edit self, max_bytes: Size, max_slots: Size) -> Work {
  claim result.bytes_copied <= max_bytes and result.messages_moved <= max_slots

  edit job = @evacuation else panic("an evacuation has begun")
  var work = Work {}
  for _ in 0..max_slots {
    if @pages.taken_on(job.page) == 0 { break }
    if @pages.owner_of(job.source) is some(owner) {
      edit entry = @entries[owner]
      destination = job.destination else @pages.acquire(@pages.class_of(job.source), owner)
      count = min(entry.size - job.bytes_copied, max_bytes - work.bytes_copied)
      from = @pages.offset_of(job.source) + job.bytes_copied
      @arena.copy_within(from, @pages.offset_of(destination) + job.bytes_copied, count)
      work.bytes_copied += count
      job.bytes_copied += count
      if job.bytes_copied < entry.size {
        job.destination = destination
        break
      }

      // The copy is whole, so readers can switch to it.
      entry.slot = destination
      @pages.release(job.source)
      work.messages_moved += 1
    }

    job = Evacuation { page: job.page, source: job.source + 1 }
  }

  work
}

// Recuts the page for another class. It has to be empty by now.
pub fn Store.finish_evacuation(edit self, class: Size) {
  job = @evacuation.take() else panic("an evacuation has begun")
  @pages.cut(job.page, class)
}
