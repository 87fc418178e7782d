// Keeps track of which slots are taken, and by whom. It never touches a message's bytes.
//
// Each class sorts its pages onto shelves by how full they are. New messages go to the fullest
// page that has room, which lets the emptiest ones drain, so that they're cheap to give away.
// Everything here takes constant time, apart from `new`.

part proofs/leases, proofs/shelves, terms/pages

import ./config { Config, max_slot_numbers, slot_bits }

// A page's number in the high bits, and the slot's position on that page in the low ones.
pub type Slot = u32

// Ends a shelf's list of pages.
const end_of_list: u32 = 0xffff_ffff

// No slot's number and no owner's has this bit, so it marks a slot that was released.
const released_bit: u32 = max_slot_numbers

// Shelf 0 has the empty pages, and up to 2^shelf_bits more divide the rest evenly.
const shelf_bits = 5
const shelf_count = (1 << shelf_bits) + 1

// A page is on no shelf if it's full, withdrawn or uncut.
const no_shelf: u8 = shelf_count

type Page {
  class: u32 = 0,
  slot_size: u32 = 0,
  taken: u32 = 0,
  // Slots from here on haven't been used since the page was cut, and their `owners` are stale.
  // This is why cutting a page doesn't have to visit its slots.
  untouched: u32 = 0,
  // The head of a list of `untouched - taken` slots, so the list needs no end marker.
  first_released: Slot = 0,
  previous: u32 = end_of_list,
  next: u32 = end_of_list,
  shelf: u8 = no_shelf,
  is_withdrawn: Bool = false,
}

// The pages of one class that have a free slot.
type Rack {
  slot_size: u32,
  slots_per_page: u32,
  // Each shelf covers 2^shelf_shift counts of taken slots.
  shelf_shift: ShiftCount,
  // Bit n is set if shelf n has a page.
  stocked: u64 = 0,
  first_pages: [u32; shelf_count] = [end_of_list; shelf_count],
}
  claim @slot_size >= 1 and 1 <= @slots_per_page <= (shelf_count - 1) << @shelf_shift
  claim (1 << @shelf_shift) - 1 <= @slots_per_page / 16
  claim marks_stocked_shelves(@stocked, @first_pages)

type ShiftCount = Int where 0 <= it < 32

fn Rack.new(slot_size: u32, slots_per_page: u32) -> Rack {
  proved require slot_size >= 1 and slots_per_page >= 1

  Rack {
    slot_size,
    slots_per_page,
    shelf_shift: max((slots_per_page - 1).bit_width() - shelf_bits, 0),
  }
}

fn Rack.shelf_for(self, taken: u32) -> u8 {
  claim result == shelf_of(taken, @slots_per_page, @shelf_shift)

  if taken == @slots_per_page { return no_shelf }
  u8((Int(taken) + (1 << @shelf_shift) - 1) >> @shelf_shift)
}

// What the claims know of a slot that's taken. Its bytes are `start..end`.
pub spec data Lease { owner: u32, page: Int, class: Int, start: Int, end: Int }

pub type Pages {
  pub readonly page_size: u32,
  slot_bits: ShiftCount,
  pages: List<Page>,
  racks: List<Rack>,
  // For each slot, its owner, or else `released_bit` and the page's next released slot.
  owners: List<u32>,
  // For each slot, its lease if it's taken.
  pub readonly leases: ProofOnly<List<Lease?>>,
  // For each page, its released slots, with the next to be used last.
  released: ProofOnly<List<List<Slot>>>,
  arrivals: ProofOnly<Arrivals>,
}
  // Every slot has a number of its own, and fits on its page.
  claim @owners.size == @pages.size << @slot_bits and @owners.size <= max_slot_numbers
  claim @pages.size <= max_slot_numbers
    and @racks.size <= @page_size
    and @leases.size == @owners.size
    and @released.size == @pages.size
  claim every rack in @racks {
    rack.slots_per_page <= 1 << @slot_bits and rack.slots_per_page * rack.slot_size <= @page_size
  }
  // Each page is on the right shelf.
  claim every page in @pages { page.class < @racks.size and page.fits(@racks[page.class]) }
  claim are_linked(@pages, @racks, @arrivals)
  // The slots that are taken are just those with leases, and none of them can be handed out.
  claim are_true_leases(@leases, @pages, @owners, @slot_bits, @page_size)
  claim are_released(@released, @pages, @owners, @slot_bits)
  claim every number, page in @pages { page.taken == leases_on(@leases, number) }
  claim @lease_count() == @pages.sum(page => page.taken)
  claim every method { @has_sizes_of(old self) }

// Every page starts out uncut.
pub fn Pages.new(config: Config) -> Pages {
  proved require config.is_valid()
  claim result.has_sizes_in(config)
  claim every lease in result.leases { lease is none }
  claim every page in 0..config.page_count { result.state_of(page) == :uncut }
  claim every class in 0..config.classes.size {
    result.open_pages(class) == 0 and result.free_slots(class) == 0
  }

  bits = slot_bits(config)
  Pages {
    page_size: u32(config.page_size),
    slot_bits: bits,
    pages: List.filled(config.page_count, Page {}),
    racks: config.classes.map(
      class => Rack.new(u32(class.slot_size), u32(config.page_size / class.slot_size))
    ),
    owners: List.filled(config.page_count << bits, u32(0)),
    leases: proof_only(range_list(0, config.page_count << bits).map(_ => no_lease())),
    released: proof_only(range_list(0, config.page_count).map(_ => List<Slot>())),
    arrivals: proof_only(
      Arrivals { turns: range_list(0, config.page_count).map(_ => 0), latest: 0 }
    ),
  }
}

// Cuts a page that's uncut or withdrawn into free slots of a class.
pub fn Pages.cut(edit self, page: u32, class: Size) {
  require @pages[page].taken == 0 and @pages[page].shelf == no_shelf
  proved require page < @page_count() and @state_of(page) is not :open(_) and class < @class_count()
  claim never panics
  claim @leases == old @leases
  claim @only_state_changed(old self, page) and @state_of(page) == :open(class)
  claim every each in 0..@class_count() {
    @open_pages(each) == (old self).open_pages(each) + Int(each == class)
      and @free_slots(each)
        == (old self).free_slots(each) + if each == class { @slots_per_page(each) } else { 0 }
  }

  @pages[page] = Page { class: u32(class), slot_size: @racks[class].slot_size }
  move_to_shelf(edit @pages, edit @racks, edit @arrivals, page, 0)
  @released = proof_only(@released.with_item_at(page, []))
  proof totals_follow(old @pages, @pages, page)
}

// Takes a free slot for an owner.
pub fn Pages.acquire(edit self, class: Size, owner: u32) -> Slot {
  require @racks[class].stocked != 0
  proved require owner < max_slot_numbers and class < @class_count() and @free_slots(class) > 0
  claim never panics
  claim result < @leases.size and (old @leases)[result] is none
  claim @leases == (old @leases).with_item_at(result, @leases[result])
  claim @leases[result] is some(lease)
    and lease.owner == owner
    and lease.class == class
    and @state_of(lease.page) == :open(class)
  claim @has_states_of(old self)
  claim every each in 0..@class_count() {
    @free_slots(each) == (old self).free_slots(each) - Int(each == class)
  }

  number = @racks[class].first_pages[@racks[class].stocked.bit_width() - 1]
  edit page = @pages[number]
  var slot = page.first_released
  if page.taken == page.untouched {
    slot = (number << @slot_bits) | page.untouched
    page.untouched += 1
  } else {
    page.first_released = @owners[slot] ^ released_bit
    spec stack = @released[number]
    prove is_released(stack, number, (old @pages)[number], @owners, @slot_bits)
    prove slot == stack[stack.size - 1] and @owners[slot] >= released_bit
    prove page.first_released == @owners[slot] - released_bit
    @released = proof_only(@released.with_item_at(number, stack[..stack.size - 1]))
  }

  prove page_number(slot, @slot_bits) == number and position(slot, @slot_bits) < page.untouched
  prove page.untouched == (old @pages)[number].untouched
    or position(slot, @slot_bits) == page.untouched - 1
  @owners[slot] = owner
  @leases = proof_only(
    @leases.with_item_at(slot, some(lease_for(slot, owner, page, @slot_bits, @page_size)))
  )
  page.taken += 1
  prove every each in @released[number] { each != slot }
  prove is_released(@released[number], number, page, @owners, @slot_bits)
  prove every other, each in @pages {
    is_released(@released[other], other, each, @owners, @slot_bits)
  } by {
    prove is_released((old @released)[other], other, (old @pages)[other], old @owners, @slot_bits)
    cases other == number
  }

  prove are_true_leases(@leases, @pages, @owners, @slot_bits, @page_size)
  shelf = @racks[class].shelf_for(page.taken)
  if shelf != page.shelf {
    move_to_shelf(edit @pages, edit @racks, edit @arrivals, number, shelf)
  }

  proof totals_follow(old @pages, @pages, number)
  slot
}

// Frees a slot that's taken.
pub fn Pages.release(edit self, slot: Slot) {
  proved require slot < @leases.size and @leases[slot] is not none
  claim never panics
  claim @leases == (old @leases).with_item_at(slot, none)
  claim @has_states_of(old self)
  claim if (old @leases)[slot] is some(lease) {
    every each in 0..@class_count() {
      @free_slots(each) == (old self).free_slots(each) + Int(@state_of(lease.page) == :open(each))
    }
  }

  number = @page_of(slot)
  edit page = @pages[number]
  @owners[slot] = page.first_released | released_bit
  page.first_released = slot
  page.taken -= 1
  @leases = proof_only(@leases.with_item_at(slot, none))
  @released = proof_only(@released.with_item_at(number, @released[number] + [slot]))
  shelf = @racks[page.class].shelf_for(page.taken)
  if shelf != page.shelf and not page.is_withdrawn {
    move_to_shelf(edit @pages, edit @racks, edit @arrivals, number, shelf)
  }

  proof totals_follow(old @pages, @pages, number)
}

// Picks a page from a class's emptiest shelf, and hands out no more of its slots.
pub fn Pages.withdraw(edit self, class: Size) -> u32 {
  require @racks[class].stocked != 0
  proved require class < @class_count() and @free_slots(class) > 0
  claim never panics
  claim result < @page_count() and (old self).state_of(result) == :open(class)
  claim @leases == old @leases
  claim @only_state_changed(old self, result) and @state_of(result) == :withdrawn(class)
  claim every each in 0..@class_count() {
    @open_pages(each) == (old self).open_pages(each) - Int(each == class)
      and @free_slots(each)
        == (old self).free_slots(each)
          - if each == class { @slots_per_page(each) - @taken(result) } else { 0 }
  }

  claim (old self).is_nearly_emptiest(result, class)

  prove every number, each in @pages {
    if each.class == class { each.shelf >= @racks[class].stocked.trailing_zeros() }
  } by {
    if each.shelf != no_shelf { shelf_is_stocked(@pages, @racks, @arrivals, number) }
  }

  page = @racks[class].first_pages[@racks[class].stocked.trailing_zeros()]
  prove is_on(@pages, page, class, @racks[class].stocked.trailing_zeros())
  prove every other in @pages {
    if other.state() == :open(class) { @taken(page) <= other.taken + @slots_per_page(class) / 16 }
  } by {
    lower_shelves_are_emptier(@racks[class], @taken(page), other.taken)
  }

  move_to_shelf(edit @pages, edit @racks, edit @arrivals, page, no_shelf)
  @pages[page].is_withdrawn = true
  proof totals_follow(old @pages, @pages, page)
  page
}

// This isn't a method, since it's called while a page is on the wrong shelf.
fn move_to_shelf(
  edit pages: [Page],
  edit racks: [Rack],
  edit arrivals: ProofOnly<Arrivals>,
  number: u32,
  shelf: u8,
) {
  proved require are_linked(pages, racks, arrivals) and number < pages.size and shelf <= no_shelf
  claim are_linked(pages, racks, arrivals)
  claim only_reshelved(old pages, pages, number, shelf) and same_sizes(old racks, racks)

  page = pages[number]
  edit rack = racks[page.class]
  if page.shelf != no_shelf {
    if page.next != end_of_list { pages[page.next].previous = page.previous }
    if page.previous != end_of_list {
      pages[page.previous].next = page.next
    } else {
      rack.first_pages[page.shelf] = page.next
      if page.next == end_of_list { rack.stocked &= ~(u64(1) << page.shelf) }
    }
  }

  pages[number].shelf = no_shelf
  prove are_linked(pages, racks, arrivals)
  if shelf != no_shelf {
    next = replace(edit rack.first_pages[shelf], number)
    if next != end_of_list { pages[next].previous = number }
    pages[number].shelf = shelf
    pages[number].previous = end_of_list
    pages[number].next = next
    rack.stocked |= u64(1) << shelf
    arrivals = proof_only(arrivals.with_latest(number))
  }
}

pub fn Pages.slot_size(self, class: Size) -> Size { @racks[class].slot_size }
pub fn Pages.page_of(self, slot: Slot) -> u32 { slot >> @slot_bits }
pub fn Pages.first_slot(self, page: u32) -> Slot { page << @slot_bits }
pub fn Pages.taken_on(self, page: u32) -> Size { @pages[page].taken }

pub fn Pages.class_of(self, slot: Slot) -> Size {
  proved require slot < @leases.size
  claim never panics

  @pages[@page_of(slot)].class
}

// Returns none if the slot is free.
pub fn Pages.owner_of(self, slot: Slot) -> u32? {
  proved require slot < @leases.size
  claim never panics
  claim result == @leases[slot]?.owner

  page = @page_of(slot)
  is_touched = slot - @first_slot(page) < @pages[page].untouched
  if is_touched and @owners[slot] < released_bit { @owners[slot] } else { none }
}

// Where a slot's bytes begin, counting from the start of the first page.
pub fn Pages.offset_of(self, slot: Slot) -> Int {
  proved require slot < @leases.size and @leases[slot] is not none
  claim never panics
  claim @leases[slot] is some(lease) and result == lease.start

  page = @page_of(slot)

  // The offset lies within the pages, so it can't overflow.
  proof lease_is_on_its_page(self, slot)
  Int(page) * @page_size + Int(slot - @first_slot(page)) * @pages[page].slot_size
}
