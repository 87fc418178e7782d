// Ties the leases, which only proofs see, to the real slots. None of this is compiled.

part of pages

spec fn page_number(slot: Int, bits: ShiftCount) -> Int { slot >> bits }
spec fn position(slot: Int, bits: ShiftCount) -> Int { slot - (page_number(slot, bits) << bits) }
spec fn no_lease() -> Lease? { none }

spec fn lease_for(slot: Int, owner: u32, page: Page, bits: ShiftCount, page_size: Int) -> Lease {
  start = start_of(slot, bits, page_size, page.slot_size)
  Lease {
    owner,
    page: page_number(slot, bits),
    class: page.class,
    start,
    end: start + page.slot_size,
  }
}

spec fn start_of(slot: Int, bits: ShiftCount, page_size: Int, slot_size: Int) -> Int {
  opaque
  page_number(slot, bits) * page_size + position(slot, bits) * slot_size
}

// A slot has a lease if it has been handed out since its page was cut, and hasn't been released.
spec fn are_true_leases(
  leases: [Lease?],
  pages: [Page],
  owners: [u32],
  bits: ShiftCount,
  page_size: Int,
) -> Bool {
  opaque
  leases.size == owners.size and every slot, lease in leases {
    number = page_number(slot, bits)
    0 <= number < pages.size
      and if position(slot, bits) < pages[number].untouched and owners[slot] < released_bit {
        lease == some(lease_for(slot, owners[slot], pages[number], bits, page_size))
      } else {
        lease is none
      }
  }
}

spec fn are_released(stacks: [List<Slot>], pages: [Page], owners: [u32], bits: ShiftCount) -> Bool {
  opaque
  stacks.size == pages.size
    and every number, page in pages { is_released(stacks[number], number, page, owners, bits) }
}

// A page's list has only its own released slots, and has none twice.
spec fn is_released(
  stack: [Slot],
  number: Int,
  page: Page,
  owners: [u32],
  bits: ShiftCount,
) -> Bool {
  stack.size == page.untouched - page.taken
    and (stack.size == 0 or stack[stack.size - 1] == page.first_released)
    and (every slot in stack {
      slot < owners.size
        and page_number(slot, bits) == number
        and position(slot, bits) < page.untouched
        and owners[slot] >= released_bit
    })
    and (every at in 1..stack.size { owners[stack[at]] == released_bit + stack[at - 1] })
    and every later in 0..stack.size {
      every earlier in 0..later { stack[earlier] != stack[later] }
    }
}

spec fn leases_on(leases: [Lease?], page: Int) -> Int {
  leases.count(each => each is some(lease) and lease.page == page)
}

// If one page has changed, each class's totals have changed by that page's share.
proof fn totals_follow(before: [Page], after: [Page], changed: Int) {
  require after.size == before.size, 0 <= changed < after.size
  require every number, page in after { number == changed or page.is_used_like(before[number]) }
  claim every class: Int {
    open_among(after, class) - Int(after[changed].state() == :open(class))
      == open_among(before, class) - Int(before[changed].state() == :open(class))
  }

  claim every class: Int {
    every slots: u32 {
      free_among(after, class, slots) - after[changed].free_for(class, slots)
        == free_among(before, class, slots) - before[changed].free_for(class, slots)
    }
  }
}

// A lease covers one slot of its class, on a page that's cut for that class.
pub spec fn Pages.holds(self, slot: Int, lease: Lease) -> Bool {
  0 <= lease.page < @page_count()
    and 0 <= lease.class < @class_count()
    and (@state_of(lease.page) == :open(lease.class)
      or @state_of(lease.page) == :withdrawn(lease.class))
    and 0 <= @position_on(lease.page, slot) < @slots_per_page(lease.class)
    and lease.end == lease.start + @racks[lease.class].slot_size
    and lease.page * @page_size <= lease.start
    and lease.end <= (lease.page + 1) * @page_size
}

// Whether this is one of the slots that a page is cut into.
pub spec fn Pages.has_slot(self, page: Int, slot: Int) -> Bool {
  0 <= page < @page_count()
    and 0 <= slot < @leases.size <= max_slot_numbers
    and page_number(slot, @slot_bits) == page
    and @position_on(page, slot) < @slots_per_page(@pages[page].class)
}

// No two taken slots share a byte.
pub spec fn are_apart(leases: [Lease?]) -> Bool {
  opaque
  every slot, one in leases {
    every other_slot, other in leases {
      if slot != other_slot and one is some(a) and other is some(b) {
        a.end <= b.start or b.end <= a.start
      }
    }
  }
}

pub proof fn lease_is_on_its_page(pages: Pages, slot: Int) {
  require 0 <= slot < pages.leases.size
  claim if pages.leases[slot] is some(lease) { pages.holds(slot, lease) }
  claim if pages.leases[slot] is some(lease) {
    0 <= lease.start
      and lease.end <= pages.page_count() * pages.page_size
      and lease.page == page_number(slot, pages.slot_bits)
  }
}

pub proof fn leases_are_apart(pages: Pages) {
  claim are_apart(pages.leases)

  prove every slot, one in pages.leases {
    every other_slot, other in pages.leases {
      if slot != other_slot and one is some(a) and other is some(b) {
        a.end <= b.start or b.end <= a.start
      }
    }
  } by {
    lease_is_on_its_page(pages, slot)
    lease_is_on_its_page(pages, other_slot)
  }
}

// If a class has a free slot anywhere, its shelves lead to one.
pub proof fn free_slot_is_found(pages: Pages, class: Int) {
  require 0 <= class < pages.class_count()
  claim if pages.free_slots(class) > 0 { pages.racks[class].stocked != 0 }

  prove every number, page in pages.pages {
    page.free_for(class, pages.slots_per_page(class)) == 0 or pages.racks[class].stocked != 0
  } by {
    if page.shelf != no_shelf {
      shelf_is_stocked(pages.pages, pages.racks, pages.arrivals, number)
    }
  }
}

// If any slot is free, fewer are taken than the pages could hold at most.
pub proof fn some_slot_is_spare(pages: Pages, class: Int, most: Int) {
  require 0 <= class < pages.class_count(), pages.free_slots(class) > 0
  require every each in 0..pages.class_count() { pages.slots_per_page(each) <= most }
  claim pages.lease_count() < pages.page_count() * most

  slots = pages.slots_per_page(class)
  sum_bounds(pages.pages, page => page.taken + page.free_for(class, slots), 0, most)
}
