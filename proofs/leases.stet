// Ties the leases, which only proofs see, to the real slots. None of this is compiled.

part of pages

spec fn page_number(slot: Int, bits: ShiftCount) -> Int { slot >> bits }
spec fn position(slot: Int, bits: ShiftCount) -> Int { slot - (page_number(slot, bits) << bits) }
spec fn no_lease() -> Lease? { none }

spec fn lease_for(slot: Int, owner: u32, page: Page, bits: ShiftCount, page_size: Int) -> Lease {
  start = start_of(slot, bits, page_size, page.slot_size)
  Lease {
    owner,
    page: page_number(slot, bits),
    class: page.class,
    start,
    end: start + page.slot_size,
  }
}

spec fn start_of(slot: Int, bits: ShiftCount, page_size: Int, slot_size: Int) -> Int {
  opaque
  page_number(slot, bits) * page_size + position(slot, bits) * slot_size
}

// A slot has a lease if it has been handed out since its page was cut, and hasn't been released.
spec fn are_true_leases(
  leases: [Lease?],
  pages: [Page],
  owners: [u32],
  bits: ShiftCount,
  page_size: Int,
) -> Bool {
  opaque
  leases.size == owners.size and every slot, lease in leases {
    number = page_number(slot, bits)
    0 <= number < pages.size
      and if position(slot, bits) < pages[number].untouched and owners[slot] < released_bit {
        lease == some(lease_for(slot, owners[slot], pages[number], bits, page_size))
      } else {
        lease is none
      }
  }
}

spec fn are_released(stacks: [List<Slot>], pages: [Page], owners: [u32], bits: ShiftCount) -> Bool {
  opaque
  stacks.size == pages.size
    and every number, page in pages { is_released(stacks[number], number, page, owners, bits) }
}

// A page's list has only its own released slots, and has none twice.
spec fn is_released(
  stack: [Slot],
  number: Int,
  page: Page,
  owners: [u32],
  bits: ShiftCount,
) -> Bool {
  stack.size == page.untouched - page.taken
    and (stack.size == 0 or stack[stack.size - 1] == page.first_released)
    and (every slot in stack {
      slot < owners.size
        and page_number(slot, bits) == number
        and position(slot, bits) < page.untouched
        and owners[slot] >= released_bit
    })
    and (every at in 1..stack.size { owners[stack[at]] == released_bit + stack[at - 1] })
    and every later in 0..stack.size {
      every earlier in 0..later { stack[earlier] != stack[later] }
    }
}

spec fn leases_on(leases: [Lease?], page: Int) -> Int {
  leases.count(each => each is some(lease) and lease.page == page)
}

// If one page has changed, each class's totals have changed by that page's share.
proof fn totals_follow(before: [Page], after: [Page], changed: Int) {
  require after.size == before.size, 0 <= changed < after.size
  require every number, page in after { number == changed or page.is_used_like(before[number]) }
  claim every class: Int {
    open_among(after, class) - Int(after[changed].state() == :open(class))
      == open_among(before, class) - Int(before[changed].state() == :open(class))
  }

  claim every class: Int {
    every slots: u32 {
      free_among(after, class, slots) - after[changed].free_for(class, slots)
        == free_among(before, class, slots) - before[changed].free_for(class, slots)
    }
  }
}
