// Keeps track of which slots are taken, and by whom. It never touches a message's bytes.
//
// Each class sorts its pages onto shelves by how full they are. New messages go to the fullest
// page that has room, which lets the emptiest ones drain, so that they're cheap to give away.
// Everything here takes constant time, apart from `new`.

part proofs/shelves

import ./config { Config, max_slot_numbers, slot_bits }

// A page's number in the high bits, and the slot's position on that page in the low ones.
pub type Slot = u32

// Ends a shelf's list of pages.
const end_of_list: u32 = 0xffff_ffff

// No slot's number and no owner's has this bit, so it marks a slot that was released.
const released_bit: u32 = max_slot_numbers

// Shelf 0 has the empty pages, and up to 2^shelf_bits more divide the rest evenly.
const shelf_bits = 5
const shelf_count = (1 << shelf_bits) + 1

// A page is on no shelf if it's full, withdrawn or uncut.
const no_shelf: u8 = shelf_count

type Page {
  class: u32 = 0,
  slot_size: u32 = 0,
  taken: u32 = 0,
  // Slots from here on haven't been used since the page was cut, and their `owners` are stale.
  // This is why cutting a page doesn't have to visit its slots.
  untouched: u32 = 0,
  // The head of a list of `untouched - taken` slots, so the list needs no end marker.
  first_released: Slot = 0,
  previous: u32 = end_of_list,
  next: u32 = end_of_list,
  shelf: u8 = no_shelf,
  is_withdrawn: Bool = false,
}

// The pages of one class that have a free slot.
type Rack {
  slot_size: u32,
  slots_per_page: u32,
  // Each shelf covers 2^shelf_shift counts of taken slots.
  shelf_shift: ShiftCount,
  // Bit n is set if shelf n has a page.
  stocked: u64 = 0,
  first_pages: [u32; shelf_count] = [end_of_list; shelf_count],
}
  claim @slot_size >= 1 and 1 <= @slots_per_page <= (shelf_count - 1) << @shelf_shift
  claim (1 << @shelf_shift) - 1 <= @slots_per_page / 16
  claim marks_stocked_shelves(@stocked, @first_pages)

type ShiftCount = Int where 0 <= it < 32

fn Rack.new(slot_size: u32, slots_per_page: u32) -> Rack {
  proved require slot_size >= 1 and slots_per_page >= 1

  Rack {
    slot_size,
    slots_per_page,
    shelf_shift: max((slots_per_page - 1).bit_width() - shelf_bits, 0),
  }
}

fn Rack.shelf_for(self, taken: u32) -> u8 {
  claim result == shelf_of(taken, @slots_per_page, @shelf_shift)

  if taken == @slots_per_page { return no_shelf }
  u8((Int(taken) + (1 << @shelf_shift) - 1) >> @shelf_shift)
}

pub type Pages {
  page_size: u32,
  slot_bits: ShiftCount,
  pages: List<Page>,
  racks: List<Rack>,
  // For each slot, its owner, or else `released_bit` and the page's next released slot.
  owners: List<u32>,
  arrivals: ProofOnly<Arrivals>,
}
  claim @owners.size == @pages.size << @slot_bits and @owners.size <= max_slot_numbers
  claim @pages.size <= max_slot_numbers
  claim every rack in @racks {
    rack.slots_per_page <= 1 << @slot_bits and rack.slots_per_page * rack.slot_size <= @page_size
  }
  claim every page in @pages { page.class < @racks.size and page.fits(@racks[page.class]) }
  claim are_linked(@pages, @racks, @arrivals)

// Every page starts out uncut.
pub fn Pages.new(config: Config) -> Pages {
  proved require config.is_valid()

  bits = slot_bits(config)
  Pages {
    page_size: u32(config.page_size),
    slot_bits: bits,
    pages: List.filled(config.page_count, Page {}),
    racks: config.classes.map(
      class => Rack.new(u32(class.slot_size), u32(config.page_size / class.slot_size))
    ),
    owners: List.filled(config.page_count << bits, u32(0)),
    arrivals: proof_only(
      Arrivals { turns: range_list(0, config.page_count).map(_ => 0), latest: 0 }
    ),
  }
}

// Cuts a page that's uncut or withdrawn into free slots of a class.
pub fn Pages.cut(edit self, page: u32, class: Size) {
  require @pages[page].taken == 0 and @pages[page].shelf == no_shelf

  @pages[page] = Page { class: u32(class), slot_size: @racks[class].slot_size }
  move_to_shelf(edit @pages, edit @racks, edit @arrivals, page, 0)
}

// Takes a free slot for an owner, whose number has to be below `max_slot_numbers`. The class has
// to have one.
pub fn Pages.acquire(edit self, class: Size, owner: u32) -> Slot {
  require @racks[class].stocked != 0

  number = @racks[class].first_pages[@racks[class].stocked.bit_width() - 1]
  edit page = @pages[number]
  var slot = page.first_released
  if page.taken == page.untouched {
    slot = (number << @slot_bits) | page.untouched
    page.untouched += 1
  } else {
    page.first_released = @owners[slot] ^ released_bit
  }

  @owners[slot] = owner
  page.taken += 1
  shelf = @racks[class].shelf_for(page.taken)
  if shelf != page.shelf {
    move_to_shelf(edit @pages, edit @racks, edit @arrivals, number, shelf)
  }

  slot
}

// Frees a slot that's taken.
pub fn Pages.release(edit self, slot: Slot) {
  number = @page_of(slot)
  edit page = @pages[number]
  @owners[slot] = page.first_released | released_bit
  page.first_released = slot
  page.taken -= 1
  shelf = @racks[page.class].shelf_for(page.taken)
  if shelf != page.shelf and not page.is_withdrawn {
    move_to_shelf(edit @pages, edit @racks, edit @arrivals, number, shelf)
  }
}

// Picks a page from a class's emptiest shelf, and hands out no more of its slots. The class has to
// have a free slot.
pub fn Pages.withdraw(edit self, class: Size) -> u32 {
  require @racks[class].stocked != 0
  claim result < @page_count() and (old self).state_of(result) == :open(class)
  claim every other in 0..@page_count() {
    if (old self).state_of(other) == :open(class) {
      @taken_on(result) <= @taken_on(u32(other)) + @slots_per_page(class) / 16
    }
  }

  prove every number, each in @pages {
    if each.class == class { each.shelf >= @racks[class].stocked.trailing_zeros() }
  } by {
    if each.shelf != no_shelf { shelf_is_stocked(@pages, @racks, @arrivals, number) }
  }

  page = @racks[class].first_pages[@racks[class].stocked.trailing_zeros()]
  move_to_shelf(edit @pages, edit @racks, edit @arrivals, page, no_shelf)
  @pages[page].is_withdrawn = true
  page
}

// This isn't a method, since it's called while a page is on the wrong shelf.
fn move_to_shelf(
  edit pages: [Page],
  edit racks: [Rack],
  edit arrivals: ProofOnly<Arrivals>,
  number: u32,
  shelf: u8,
) {
  proved require are_linked(pages, racks, arrivals) and number < pages.size and shelf <= no_shelf
  claim are_linked(pages, racks, arrivals)
  claim only_reshelved(old pages, pages, number, shelf) and same_sizes(old racks, racks)

  page = pages[number]
  edit rack = racks[page.class]
  if page.shelf != no_shelf {
    if page.next != end_of_list { pages[page.next].previous = page.previous }
    if page.previous != end_of_list {
      pages[page.previous].next = page.next
    } else {
      rack.first_pages[page.shelf] = page.next
      if page.next == end_of_list { rack.stocked &= ~(u64(1) << page.shelf) }
    }
  }

  pages[number].shelf = no_shelf
  prove are_linked(pages, racks, arrivals)
  if shelf != no_shelf {
    next = replace(edit rack.first_pages[shelf], number)
    if next != end_of_list { pages[next].previous = number }
    pages[number].shelf = shelf
    pages[number].previous = end_of_list
    pages[number].next = next
    rack.stocked |= u64(1) << shelf
    arrivals = proof_only(arrivals.with_latest(number))
  }
}

pub fn Pages.slot_size(self, class: Size) -> Size { @racks[class].slot_size }
pub fn Pages.page_of(self, slot: Slot) -> u32 { slot >> @slot_bits }
pub fn Pages.first_slot(self, page: u32) -> Slot { page << @slot_bits }
pub fn Pages.class_of(self, slot: Slot) -> Size { @pages[@page_of(slot)].class }
pub fn Pages.taken_on(self, page: u32) -> Size { @pages[page].taken }

// Returns none if the slot is free.
pub fn Pages.owner_of(self, slot: Slot) -> u32? {
  page = @page_of(slot)
  is_touched = slot - @first_slot(page) < @pages[page].untouched
  if is_touched and @owners[slot] < released_bit { @owners[slot] } else { none }
}

// Where a slot's bytes begin, counting from the start of the first page.
pub fn Pages.offset_of(self, slot: Slot) -> Int {
  page = @page_of(slot)
  Int(page) * @page_size + Int(slot - @first_slot(page)) * @pages[page].slot_size
}

// The claims are written in terms of these, which are never compiled.

pub spec type PageState = uncut | open(Int) | withdrawn(Int)

pub spec fn Pages.page_count(self) -> Int { @pages.size }
pub spec fn Pages.class_count(self) -> Int { @racks.size }

pub spec fn Pages.slots_per_page(self, class: Int) -> Int {
  require 0 <= class < @class_count()

  @racks[class].slots_per_page
}

pub spec fn Pages.state_of(self, page: Int) -> PageState {
  require 0 <= page < @page_count()

  @pages[page].state()
}

spec fn Page.state(self) -> PageState {
  if @slot_size == 0 { :uncut } else if @is_withdrawn { :withdrawn(@class) } else { :open(@class) }
}
