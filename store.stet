// Holds the messages' bytes, and the table that leads from a handle to wherever its message is.
// It does as it's told: the ledger decides who gets a slot or a page.

part proofs/messages, terms/store

import ./arena { Arena }
import ./config { Config, every_slot_has_a_number, max_slot_numbers }
import ./pages {
  Lease, Pages, Slot, free_slot_is_found, lease_is_on_its_page, leases_are_apart,
  some_slot_is_spare,
}

// Refers to a message for as long as it's stored, wherever it moves. Use it only with the allocator
// that it came from.
pub type Handle { entry: u32, serial: u64 }
  claim @serial != 0

// Two handles from one allocator are equal exactly if the same call of `put` or `put_reserved`
// returned them.
Handle is Equal

// No two messages get the same serial, so a stale handle can't match an entry that was reused.
// A vacant entry has serial 0, and its `slot` is the number of the next vacant entry.
type Entry { serial: u64 = 0, slot: Slot = 0, size: u32 = 0 }

// How far the emptying of a page has got. Messages never change, so one can be copied in pieces
// while readers still use the original.
type Evacuation {
  page: u32,
  // Every slot before this one is empty.
  source: Slot,
  // Where the message in `source` is going, once its copy has begun.
  destination: Slot? = none,
  bytes_copied: Size = 0,
}

pub data Work { bytes_copied: Size = 0, messages_moved: Size = 0 }

// A message as it was put. Only proofs see this, and nothing changes it until it's removed.
pub spec data Message { serial: u64, class: Int, bytes: List<u8> }

pub type Store {
  pub readonly arena: Arena,
  pub readonly pages: Pages,
  entries: List<Entry>,
  // Entries from here on have never been used. They follow the end of the vacant list.
  untouched: u32 = 0,
  first_vacant: u32 = 0,
  pub readonly last_serial: u64 = 0,
  evacuation: Evacuation? = none,
  // The list of vacant entries, with the next to be used last.
  vacant: ProofOnly<List<u32>> = proof_only([]),
  // For each entry, its message if it has one.
  pub readonly messages: ProofOnly<List<Message?>>,
}
  claim @arena.bytes.size == @pages.page_count() * @pages.page_size
  claim @messages.size == @entries.size and @entries.size <= max_slot_numbers
  // Each message has a slot of its own, which holds its bytes.
  claim have_slots(@messages, @entries, @pages.leases, @last_serial)
  claim are_intact(@messages, @entries, @pages.leases, @arena.bytes)
  // No other slot is taken, except by a copy that's being made.
  claim are_needed(@pages.leases, @entries, @evacuation?.destination)
  claim are_vacant(@vacant, @entries, @first_vacant, @untouched)
  // The entries can't run out before the slots do.
  claim @untouched - @vacant.size + Int(@evacuation?.destination is not none)
    == @pages.lease_count()
  claim @pages.class_count() > 0 and @entries.size == @pages.page_count() * @pages.slots_per_page(0)
  claim every class in 0..@pages.class_count() {
    @pages.slots_per_page(class) <= @pages.slots_per_page(0)
  }
  // Only the page that's being emptied is withdrawn.
  claim every page in 0..@pages.page_count() {
    (@pages.state_of(page) is :withdrawn(_)) == (@evacuation is some(job) and job.page == page)
  }
  claim if @evacuation is some(job) {
    job.is_sound(@pages, @entries) and job.has_copied(@pages.leases, @messages, @arena.bytes)
  }
  // Each message on that page has a free slot waiting for it.
  claim every class in 0..@pages.class_count() { @room(class) >= 0 }
  claim every method except [begin_evacuation] { @backlog().is_within((old self).backlog()) }
  claim every method except [put, evacuate, empty_next_slot] {
    @arena.written == old @arena.written
  }
  claim every method { @pages.has_sizes_of(old @pages) }

// Every page starts out uncut.
pub fn Store.new(config: Config) -> Store {
  proved require config.is_valid()
  claim result.pages.has_sizes_in(config) and result.leaving_page() is none
  claim result.last_serial == 0 and every message in result.messages { message is none }
  claim every page in 0..config.page_count { result.pages.state_of(page) == :uncut }
  claim every class in 0..config.classes.size {
    result.pages.open_pages(class) == 0 and result.room(class) == 0
  }

  proof every_slot_has_a_number(config)
  entry_count = config.page_count * (config.page_size / config.classes[0].slot_size)
  Store {
    arena: Arena.new(config.page_count * config.page_size),
    pages: Pages.new(config),
    entries: List.filled(entry_count, Entry {}),
    messages: proof_only(range_list(0, entry_count).map(_ => no_message())),
  }
}

pub fn Store.cut(edit self, page: Size, class: Size) {
  proved require page < @pages.page_count() and @pages.state_of(page) == :uncut
  proved require class < @pages.class_count()
  claim never panics
  claim @messages == old @messages and @has_same_evacuation(old self)
  claim @has_gained(old self, page, class)

  @pages.cut(u32(page), class)
}

pub fn Store.cut_range(edit self, first: Size, end: Size, class: Size) {
  proved require first <= end <= @pages.page_count() and class < @pages.class_count()
  proved require every page in first..end { @pages.state_of(page) == :uncut }
  claim never panics
  claim @has_cut(old self, first, end, class)

  for page in first..end {
    invariant @has_cut(old self, first, page, class)

    @cut(page, class)
  }
}

pub fn Store.put(edit self, class: Size, message: [u8]) -> Handle {
  // A larger message would overwrite its neighbor.
  require message.size <= @pages.slot_size(class)
  proved require class < @pages.class_count() and @room(class) > 0
  claim never panics except [out_of_serials]
  claim before out_of_serials() { old @last_serial == u64.max_value() }
  claim result.entry < @messages.size and (old @messages)[result.entry] is none
  claim @messages == (old @messages).with_item_at(result.entry, some(Message {
    serial: result.serial,
    class,
    bytes: message,
  }))

  claim result.serial == @last_serial and @last_serial == old @last_serial + 1
  claim @pages.has_states_of(old @pages) and @has_same_evacuation(old self)
  claim every each in 0..@pages.class_count() {
    @room(each) == (old self).room(each) - Int(each == class)
  }

  proof free_slot_is_found(@pages, class)
  proof some_slot_is_spare(@pages, class, @pages.slots_per_page(0))
  entry = @first_vacant
  prove entry < @entries.size and @entries[entry].serial == 0
  if entry == @untouched {
    @untouched += 1
    @first_vacant = @untouched
  } else {
    @first_vacant = @entries[entry].slot
    @vacant = proof_only(@vacant[..@vacant.size - 1])
  }

  slot = @pages.acquire(class, entry)
  @last_serial = @last_serial.checked_add(1) else out_of_serials()
  @entries[entry] = Entry { serial: @last_serial, slot, size: u32(message.size) }
  proof lease_is_on_its_page(@pages, slot)
  @arena.write(@pages.offset_of(slot), message)
  proof write_spares_other_slots(@pages, slot, old @arena.bytes, @arena.bytes)
  @messages = proof_only(
    @messages.with_item_at(entry, some(Message { serial: @last_serial, class, bytes: message }))
  )
  Handle { entry, serial: @last_serial }
}

// This is a function so that a claim can allow for just this panic.
pub fn out_of_serials() -> never { panic("an allocator can only ever store 2^64 - 1 messages") }

pub fn Store.get(self, handle: Handle) -> [u8]? {
  claim never panics
  claim result == @message(handle)?.bytes

  entry = try @find(handle)
  proof lease_is_on_its_page(@pages, entry.slot)
  start = @pages.offset_of(entry.slot)
  @arena.bytes[start..start + entry.size]
}

// Returns the class that the message was in, or none if it had already been removed.
pub fn Store.remove(edit self, handle: Handle) -> Size? {
  claim never panics
  claim result == (old self).message(handle)?.class
  claim if result is none {
    identical(self, old self)
  } else {
    @messages == (old @messages).with_item_at(handle.entry, none)
  }

  claim @last_serial == old @last_serial
  claim @pages.has_states_of(old @pages) and @leaving_page() == (old self).leaving_page()
  claim every class in 0..@pages.class_count() {
    @room(class) == (old self).room(class) + Int(result == class)
  }

  slot = (try @find(handle)).slot
  proof lease_is_on_its_page(@pages, slot)
  proof if @evacuation?.destination is some(destination) {
    lease_is_on_its_page(@pages, destination)
  }

  @entries[handle.entry] = Entry { slot: @first_vacant }
  @first_vacant = handle.entry
  @vacant = proof_only(@vacant + [handle.entry])
  @messages = proof_only(@messages.with_item_at(handle.entry, none))
  @pages.release(slot)
  prove have_slots(@messages, @entries, @pages.leases, @last_serial)
  prove are_intact(@messages, @entries, @pages.leases, @arena.bytes)

  // A half-made copy has to go now, since the ledger may hand out its slot before the next step.
  if edit @evacuation is some(job) and job.source == slot {
    if job.destination.take() is some(destination) { @pages.release(destination) }
    job.bytes_copied = 0
    prove have_slots(@messages, @entries, @pages.leases, @last_serial)
    prove are_intact(@messages, @entries, @pages.leases, @arena.bytes)
  }

  prove (old @pages).leases[slot] is some(lease)
    and lease.class == @pages.class_of(slot)
    and if @evacuation is some(job) {
      @pages.state_of(job.page) == (old @pages).state_of(job.page)
        and @pages.taken(job.page) == (old @pages).taken(job.page) - Int(lease.page == job.page)
    }

  @pages.class_of(slot)
}

fn Store.find(self, handle: Handle) -> Entry? {
  entry = try @entries.get(handle.entry)
  if entry.serial == handle.serial { entry } else { none }
}

// Closes one of a class's emptiest pages to new messages, and returns its number.
pub fn Store.begin_evacuation(edit self, class: Size) -> Size {
  require @evacuation is none
  proved require class < @pages.class_count() and @room(class) >= @pages.slots_per_page(class)
  claim never panics
  claim @messages == old @messages and @leaving_page() == result
  claim (old @pages).is_nearly_emptiest(result, class)
  claim @backlog().slots == @pages.slots_per_page(class) and @backlog().bytes <= @pages.page_size
  claim result < @pages.page_count() and @pages.only_state_changed(old @pages, result)
  claim (old @pages).state_of(result) == :open(class)
    and @pages.state_of(result) == :withdrawn(class)
  claim every each in 0..@pages.class_count() {
    @pages.open_pages(each) == (old @pages).open_pages(each) - Int(each == class)
      and @room(each)
        == (old self).room(each) - if each == class { @pages.slots_per_page(each) } else { 0 }
  }

  proof free_slot_is_found(@pages, class)
  page = @pages.withdraw(class)
  @evacuation = Evacuation { page, source: @pages.first_slot(page) }
  page
}

pub fn Store.messages_on(self, page: Size) -> Size { @pages.taken_on(u32(page)) }

// Moves messages off the page, until it's empty or either limit is reached.
pub fn Store.evacuate(edit self, max_bytes: Size, max_slots: Size) -> Work {
  proved require @leaving_page() is not none
  claim never panics
  claim result.bytes_copied <= max_bytes and result.messages_moved <= max_slots
  claim @has_only_moved(old self)
    and @has_done(old self, result.bytes_copied, result.messages_moved)

  claim Pages.owner_of.calls.size <= max_slots

  // It stops for no other reason.
  spec slots_before = (old self).backlog().slots
  claim slots_before - @backlog().slots <= max_slots
  claim @backlog().messages == 0
    or result.bytes_copied == max_bytes
    or slots_before - @backlog().slots == max_slots

  page = (@evacuation else panic("an evacuation has begun")).page
  var work = Work {}
  for passed in 0..max_slots {
    invariant @has_only_moved(old self)
      and @has_done(old self, work.bytes_copied, work.messages_moved)
    invariant @backlog().slots == slots_before - passed
    invariant Pages.owner_of.calls.size <= passed

    if @pages.taken_on(page) == 0 { break }
    if not @empty_next_slot(edit work, max_bytes) { break }
  }

  work
}

// Moves the message in the next slot, if there is one, and adds that to the step's work. Returns
// false if `max_bytes` was reached first.
fn Store.empty_next_slot(edit self, edit work: Work, max_bytes: Size) -> Bool {
  proved require @evacuation is some(job) and @pages.taken(job.page) > 0
  proved require work.bytes_copied <= max_bytes and work.messages_moved <= max_slot_numbers
  claim never panics
  claim work.bytes_copied <= max_bytes and work.messages_moved <= old work.messages_moved + 1
  claim @has_only_moved(old self)
  claim @has_done(
    old self,
    work.bytes_copied - old work.bytes_copied,
    work.messages_moved - old work.messages_moved,
  )
  claim @backlog().slots == (old self).backlog().slots - Int(result)
  claim result or work.bytes_copied == max_bytes
  claim Pages.owner_of.calls.size <= 1

  proof source_is_on_its_page(self)
  edit job = @evacuation else panic("an evacuation has begun")
  proof lease_is_on_its_page(@pages, job.source)
  if @pages.owner_of(job.source) is some(owner) {
    prove owner < @entries.size
      and @entries[owner].slot == job.source
      and @messages[owner] is not none
    prove @pages.leases[job.source] is some(lease)
      and lease.class == @pages.class_of(job.source)
      and @pages.state_of(job.page) == :withdrawn(lease.class)
    proof free_slot_is_found(@pages, @pages.class_of(job.source))
    edit entry = @entries[owner]
    destination = job.destination else @pages.acquire(@pages.class_of(job.source), owner)
    prove have_slots(@messages, @entries, @pages.leases, @last_serial)
    prove are_intact(@messages, @entries, @pages.leases, @arena.bytes)
    prove are_needed(@pages.leases, @entries, destination)
    prove @pages.taken(job.page) == (old @pages).taken(job.page)
    proof lease_is_on_its_page(@pages, destination)

    count = min(entry.size - job.bytes_copied, max_bytes - work.bytes_copied)
    from = @pages.offset_of(job.source) + job.bytes_copied
    @arena.copy_within(from, @pages.offset_of(destination) + job.bytes_copied, count)
    proof write_spares_other_slots(@pages, destination, old @arena.bytes, @arena.bytes)
    work.bytes_copied += count
    job.bytes_copied += count
    job.destination = destination
    prove are_intact(@messages, @entries, @pages.leases, @arena.bytes)
    prove job.is_sound(@pages, @entries)
    prove job.has_copied(@pages.leases, @messages, @arena.bytes)
    if job.bytes_copied < entry.size { return false }

    // The copy is whole, so readers can switch to it.
    entry.slot = destination
    @pages.release(job.source)
    work.messages_moved += 1
    prove @pages.taken(job.page) == (old @pages).taken(job.page) - 1
    prove have_slots(@messages, @entries, @pages.leases, @last_serial)
    prove are_intact(@messages, @entries, @pages.leases, @arena.bytes)
    prove are_needed(@pages.leases, @entries, none)
    prove are_vacant(@vacant, @entries, @first_vacant, @untouched)
  }

  prove job.source < max_slot_numbers
  job = Evacuation { page: job.page, source: job.source + 1 }
  true
}

// Recuts the page for another class, once it's empty.
pub fn Store.finish_evacuation(edit self, class: Size) {
  proved require class < @pages.class_count()
  proved require @leaving_page() is not none and @backlog().messages == 0
  claim never panics
  claim @messages == old @messages and @leaving_page() is none
  claim (old self).leaving_page() is some(page) and @has_gained(old self, page, class)

  job = @evacuation.take() else panic("an evacuation has begun")
  @pages.cut(job.page, class)
}
