// The terms that the store's claims are written in. None of this is compiled.

part of store

pub spec fn Store.message(self, handle: Handle) -> Message? {
  if handle.entry < @messages.size
      and @messages[handle.entry] is some(message)
      and message.serial == handle.serial {
    message
  } else {
    none
  }
}

pub spec fn Store.has_issued(self, handle: Handle) -> Bool { handle.serial <= @last_serial }

pub spec fn Store.messages_in(self, class: Int) -> Int {
  @messages.count(each => each is some(message) and message.class == class)
}

pub spec fn Store.leaving_page(self) -> Int? { @evacuation?.page }

// A class's free slots, less those that are owed to messages on a page that's leaving.
pub spec fn Store.room(self, class: Int) -> Int {
  require 0 <= class < @pages.class_count()

  if @evacuation is some(job)
      and job.page < @pages.page_count()
      and @pages.state_of(job.page) == :withdrawn(class) {
    @pages.free_slots(class) - @pages.taken(job.page) + Int(job.destination is not none)
  } else {
    @pages.free_slots(class)
  }
}

// A class has one more page, all of whose slots are free.
pub spec fn Store.has_gained(self, before: Store, page: Int, class: Int) -> Bool {
  @pages.has_sizes_of(before.pages)
    and @pages.only_state_changed(before.pages, page)
    and 0 <= page < @pages.page_count()
    and @pages.state_of(page) == :open(class)
    and every each in 0..@pages.class_count() {
      @pages.open_pages(each) == before.pages.open_pages(each) + Int(each == class)
        and @room(each)
          == before.room(each) + if each == class { @pages.slots_per_page(each) } else { 0 }
    }
}

// The pages in `first..end` have been cut for a class, and nothing else has changed.
pub spec fn Store.has_cut(self, before: Store, first: Int, end: Int, class: Int) -> Bool {
  @pages.has_sizes_of(before.pages)
    and @messages == before.messages
    and @has_same_evacuation(before)
    and @backlog().is_within(before.backlog())
    and (every page in 0..@pages.page_count() {
      @pages.state_of(page)
        == if first <= page < end { :open(class) } else { before.pages.state_of(page) }
    })
    and every each in 0..@pages.class_count() {
      gained = if each == class { end - first } else { 0 }
      @pages.open_pages(each) == before.pages.open_pages(each) + gained
        and @room(each) == before.room(each) + gained * @pages.slots_per_page(each)
    }
}

pub spec fn Store.has_same_evacuation(self, before: Store) -> Bool {
  @evacuation == before.evacuation
}

// Messages may have changed slots, but nothing has changed that a caller can see.
pub spec fn Store.has_only_moved(self, before: Store) -> Bool {
  @messages == before.messages
    and @last_serial == before.last_serial
    and @leaving_page() == before.leaving_page()
    and @pages.has_sizes_of(before.pages)
    and @pages.has_states_of(before.pages)
    and every class in 0..@pages.class_count() { @room(class) == before.room(class) }
}

// What's left of an evacuation: the messages on its page, the slots that it has yet to pass, and
// the most bytes that it could still have to copy.
pub spec data Backlog { messages: Int = 0, slots: Int = 0, bytes: Int = 0 }

pub spec fn Backlog.is_within(self, other: Backlog) -> Bool {
  0 <= @messages <= other.messages and 0 <= @slots <= other.slots and 0 <= @bytes <= other.bytes
}

pub spec fn Store.backlog(self) -> Backlog {
  job = @evacuation else return Backlog {}
  if job.page >= @pages.page_count() { return Backlog {} }
  :withdrawn(class) = @pages.state_of(job.page) else return Backlog {}
  slots = @pages.slots_per_page(class) - @pages.position_on(job.page, job.source)
  slot_size = @pages.bytes_per_slot(class)
  is_at_message = job.source < @pages.leases.size and @pages.leases[job.source]?.page == job.page
  Backlog {
    messages: @pages.taken(job.page),
    slots,
    bytes: max(slots - 1, 0) * slot_size
      + if is_at_message { slot_size - job.bytes_copied } else { 0 },
  }
}

// Just this many bytes have really been written, and this many messages have left the page.
pub spec fn Store.has_done(self, before: Store, bytes: Int, messages: Int) -> Bool {
  bytes >= 0
    and messages >= 0
    and @arena.written.bytes == before.arena.written.bytes + bytes
    and @backlog().bytes <= before.backlog().bytes - bytes
    and @backlog().messages == before.backlog().messages - messages
}
