// What's true of the shelves between calls. None of this is compiled.

part of pages

// When each page last came onto a shelf. A shelf has its latest page first, so it has no cycle.
spec data Arrivals { turns: List<Int>, latest: Int }

spec fn Arrivals.with_latest(self, page: Int) -> Arrivals {
  require 0 <= page < @turns.size

  Arrivals { turns: @turns.with_item_at(page, @latest + 1), latest: @latest + 1 }
}

// A page's counts suit its class, and it's on the shelf that they call for.
spec fn Page.fits(self, rack: Rack) -> Bool {
  @taken <= @untouched <= rack.slots_per_page
    and (@slot_size == rack.slot_size or (@slot_size == 0 and @untouched == 0))
    and @shelf
      == if @slot_size == 0 or @is_withdrawn {
        no_shelf
      } else {
        shelf_of(@taken, rack.slots_per_page, rack.shelf_shift)
      }
}

spec fn shelf_of(taken: Int, slots_per_page: Int, shift: ShiftCount) -> Int {
  opaque

  claim if 0 <= taken < slots_per_page <= (shelf_count - 1) << shift { 0 <= result < no_shelf }
  claim if taken == slots_per_page { result == no_shelf } else if taken == 0 { result == 0 }

  if taken == slots_per_page { no_shelf } else { (taken + (1 << shift) - 1) >> shift }
}

spec fn marks_stocked_shelves(stocked: u64, first_pages: [u32; shelf_count]) -> Bool {
  every shelf in 0..64 {
    has_bit(stocked, shelf) == (shelf < shelf_count and first_pages[shelf] != end_of_list)
  }
}

// Each shelf is a doubly linked list of just the pages that say they're on it.
spec fn are_linked(pages: [Page], racks: [Rack], arrivals: Arrivals) -> Bool {
  opaque
  pages.size <= max_slot_numbers
    and arrivals.turns.size == pages.size
    and (every turn in arrivals.turns { turn <= arrivals.latest })
    and (every page in pages { page.class < racks.size and page.shelf <= no_shelf })
    and (every number, page in pages {
      if page.shelf != no_shelf and page.previous == end_of_list {
        racks[page.class].first_pages[page.shelf] == number
      }
    })
    and (every number, page in pages {
      if page.shelf != no_shelf and page.previous != end_of_list {
        is_on(pages, page.previous, page.class, page.shelf)
          and pages[page.previous].next == number
          and arrivals.turns[page.previous] > arrivals.turns[number]
      }
    })
    and (every number, page in pages {
      if page.shelf != no_shelf and page.next != end_of_list {
        is_on(pages, page.next, page.class, page.shelf) and pages[page.next].previous == number
      }
    })
    and every class, rack in racks {
      every shelf, first in rack.first_pages {
        if first != end_of_list {
          is_on(pages, first, class, shelf) and pages[first].previous == end_of_list
        }
      }
    }
}

spec fn is_on(pages: [Page], number: u32, class: Int, shelf: Int) -> Bool {
  number < pages.size and pages[number].class == class and pages[number].shelf == shelf
}

// One page has gone to a shelf, and nothing else has changed but links.
spec fn only_reshelved(before: [Page], after: [Page], moved: Int, shelf: u8) -> Bool {
  after.size == before.size and every number, page in after {
    page.is_used_like(before[number])
      and page.shelf == if number == moved { shelf } else { before[number].shelf }
  }
}

spec fn Page.is_used_like(self, other: Page) -> Bool {
  @class == other.class
    and @slot_size == other.slot_size
    and @taken == other.taken
    and @untouched == other.untouched
    and @first_released == other.first_released
    and @is_withdrawn == other.is_withdrawn
}

spec fn same_sizes(before: [Rack], after: [Rack]) -> Bool {
  after.size == before.size and every class, rack in after {
    rack.slot_size == before[class].slot_size
      and rack.slots_per_page == before[class].slots_per_page
      and rack.shelf_shift == before[class].shelf_shift
  }
}

// No page can be lost from its shelf, since its links lead back to the front.
proof fn shelf_is_stocked(pages: [Page], racks: [Rack], arrivals: Arrivals, number: Int) {
  require are_linked(pages, racks, arrivals),
    0 <= number < pages.size,
    pages[number].shelf != no_shelf
  decreases arrivals.latest - arrivals.turns[number]
  claim has_bit(racks[pages[number].class].stocked, pages[number].shelf)

  if pages[number].previous != end_of_list {
    shelf_is_stocked(pages, racks, arrivals, pages[number].previous)
  }
}

// A page that's on no higher a shelf than another can only be fuller by a shelf's width.
proof fn lower_shelves_are_emptier(rack: Rack, taken: Int, other: Int) {
  require 0 <= taken <= rack.slots_per_page, 0 <= other <= rack.slots_per_page
  claim if shelf_of(taken, rack.slots_per_page, rack.shelf_shift)
      <= shelf_of(other, rack.slots_per_page, rack.shelf_shift) {
    taken <= other + rack.slots_per_page / 16
  }
}
