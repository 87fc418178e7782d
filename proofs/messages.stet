// Ties the messages, as proofs see them, to the real entries and bytes. None of this is compiled.

part of store

spec fn no_message() -> Message? { none }

spec fn have_slots(
  messages: [Message?],
  entries: [Entry],
  leases: [Lease?],
  last_serial: u64,
) -> Bool {
  opaque
  messages.size == entries.size and every number, entry in entries {
    if messages[number] is some(message) {
      0 < entry.serial <= last_serial
        and entry.serial == message.serial
        and entry.size == message.bytes.size
        and entry.slot < leases.size
        and leases[entry.slot] is some(lease)
        and lease.owner == number
        and lease.class == message.class
        and lease.start + entry.size <= lease.end
    } else {
      entry.serial == 0
    }
  }
}

spec fn are_intact(messages: [Message?], entries: [Entry], leases: [Lease?], bytes: [u8]) -> Bool {
  opaque
  messages.size == entries.size and every number, entry in entries {
    if messages[number] is some(message) {
      entry.slot < leases.size
        and leases[entry.slot] is some(lease)
        and holds_start(bytes, lease.start, message.bytes, message.bytes.size)
    }
  }
}

// The first `count` bytes of a message are at `start`.
spec fn holds_start(bytes: [u8], start: Int, message: [u8], count: Int) -> Bool {
  0 <= start
    and start + count <= bytes.size
    and count <= message.size
    and every at in 0..count { bytes[start + at] == message[at] }
}

spec fn are_needed(leases: [Lease?], entries: [Entry], destination: Slot?) -> Bool {
  opaque
  every slot, each in leases {
    if each is some(lease) {
      lease.owner < entries.size
        and entries[lease.owner].serial != 0
        and (entries[lease.owner].slot == slot
          or (destination is some(copy_slot) and copy_slot == slot))
    }
  }
}

// The vacant list has only vacant entries, has none twice, and ends at the first untouched one.
spec fn are_vacant(stack: [u32], entries: [Entry], first: u32, untouched: u32) -> Bool {
  opaque
  untouched <= entries.size
    and (every number in untouched..entries.size { entries[number].serial == 0 })
    and (every number in stack { number < untouched and entries[number].serial == 0 })
    and first == (stack.last() else untouched)
    and (stack.size == 0 or entries[stack[0]].slot == untouched)
    and (every at in 1..stack.size { entries[stack[at]].slot == stack[at - 1] })
    and every later in 0..stack.size {
      every earlier in 0..later { stack[earlier] != stack[later] }
    }
}

// No message has been skipped, and a copy that has begun has a slot of the same class.
spec fn Evacuation.is_sound(self, pages: Pages, entries: [Entry]) -> Bool {
  @page < pages.page_count()
    and pages.state_of(@page) is :withdrawn(class)
    and 0 <= class < pages.class_count()
    and 0 <= pages.position_on(@page, @source) <= pages.slots_per_page(class)
    and @bytes_copied <= pages.bytes_per_slot(class)
    and (every slot, each in pages.leases {
      if each is some(lease) and lease.page == @page { slot >= @source }
    })
    and if @destination is some(destination) {
      @source < pages.leases.size
        and destination < pages.leases.size
        and pages.leases[@source] is some(from)
        and pages.leases[destination] is some(to)
        and from.page == @page
        and to.page != @page
        and from.owner == to.owner
        and from.class == to.class
        and from.owner < entries.size
        and entries[from.owner].slot == @source
        and @bytes_copied <= entries[from.owner].size
    } else {
      @bytes_copied == 0
    }
}

spec fn Evacuation.has_copied(self, leases: [Lease?], messages: [Message?], bytes: [u8]) -> Bool {
  if @destination is some(destination) {
    destination < leases.size
      and leases[destination] is some(to)
      and to.owner < messages.size
      and messages[to.owner] is some(message)
      and holds_start(bytes, to.start, message.bytes, @bytes_copied)
  } else {
    true
  }
}

spec fn only_changed(before: [u8], after: [u8], start: Int, end: Int) -> Bool {
  after.size == before.size
    and every at in 0..after.size { start <= at < end or after[at] == before[at] }
}

// A write to one slot leaves whatever is in the others.
proof fn write_spares_other_slots(pages: Pages, slot: Int, before: [u8], after: [u8]) {
  require 0 <= slot < pages.leases.size
  require pages.leases[slot] is some(lease) and only_changed(before, after, lease.start, lease.end)
  claim keeps_other_slots(pages.leases, slot, before, after)

  leases_are_apart(pages)
}

spec fn keeps_other_slots(leases: [Lease?], slot: Int, before: [u8], after: [u8]) -> Bool {
  after.size == before.size and every other, each in leases {
    if other != slot and each is some(lease) {
      every at in 0..after.size {
        if lease.start <= at < lease.end { after[at] == before[at] }
      }
    }
  }
}

// While a message is left, the evacuation hasn't run off the end of its page.
proof fn source_is_on_its_page(store: Store) {
  claim if store.evacuation is some(job) and store.pages.taken(job.page) > 0 {
    store.pages.has_slot(job.page, job.source)
  }

  if store.evacuation is some(job)
      and store.pages.leases.find_where(lease => lease?.page == job.page) is some(slot) {
    lease_is_on_its_page(store.pages, slot)
  }
}
