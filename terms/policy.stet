// The terms that the claims on choosing a transfer are written in. None of this is compiled.

part of ledger

// All that a transfer is chosen from.
pub spec data Snapshot {
  accounts: List<Account>,
  reservations: Reservations,
  headroom_percent: Int,
}

pub spec fn Ledger.snapshot(self) -> Snapshot {
  Snapshot { accounts: @accounts, reservations: @reservations, headroom_percent: @headroom_percent }
}

// A reservation waits if it's open, and its class's empty slots don't reach to the end of it.
pub spec fn Snapshot.waits(self, booking: Booking) -> Bool {
  account = @accounts.get(booking.class) else return false
  @reservations.reaches_past(booking, account.pages * account.slots_per_page - account.messages)
}

// The oldest urgent reservation that waits, or else the oldest that waits.
spec fn Snapshot.first_in_line(self) -> Booking? {
  opaque

  claim if result is some(first) { @reservations.entries.has(first) and @waits(first) }
  claim every other in @reservations.entries {
    if @waits(other) {
      result is some(first) and (other == first or other.is_behind(first))
    }
  }

  waiting = @reservations.entries.filter(booking => @waits(booking))
  urgent = waiting.filter(booking => booking.is_urgent)
  urgent.min_by(booking => booking.serial) else waiting.min_by(booking => booking.serial)
}

// The choice is just the one that README.md's rules make. None means that no transfer begins.
pub spec fn follows_policy(choice: Plan?, state: Snapshot) -> Bool {
  opaque
  is_called_for = state.calls_for_transfer() or state.calls_for_urgent_transfer()
  if choice is some(plan) { is_called_for and plan.is_justified(state) } else { not is_called_for }
}

spec fn Snapshot.calls_for_transfer(self) -> Bool {
  @accounts.any(account => account.is_starving())
    and @accounts.any(account => account.is_comfortable(@headroom_percent))
}

spec fn Snapshot.calls_for_urgent_transfer(self) -> Bool {
  @first_in_line()?.is_urgent == true and @accounts.any(account => account.has_page_free())
}

// The plan is between the two classes that the policy picks, and it has their true figures.
spec fn Plan.is_justified(self, state: Snapshot) -> Bool {
  opaque
  accounts = state.accounts
  has_right_recipient = if state.first_in_line() is some(first) {
    first.class == @recipient.class
  } else {
    is_neediest(accounts, @recipient.class)
  }

  has_right_donor = if @is_urgent {
    not accounts.any(account => account.is_comfortable(state.headroom_percent))
      and state.first_in_line()?.is_urgent == true
      and is_best_urgent_donor(accounts, @donor.class)
  } else {
    is_best_donor(accounts, @donor.class, state.headroom_percent)
  }

  has_right_recipient
    and has_right_donor
    and accounts[@recipient.class].is_described_by(@recipient)
    and accounts[@donor.class].is_described_by(@donor)
}

spec fn is_neediest(accounts: [Account], class: Size) -> Bool {
  class < accounts.size and accounts[class].is_starving() and every other, account in accounts {
    outranks(accounts[class].slots_short(), class, account.slots_short(), other)
  }
}

spec fn is_best_donor(accounts: [Account], class: Size, headroom_percent: Int) -> Bool {
  class < accounts.size
    and accounts[class].is_comfortable(headroom_percent)
    and every other, account in accounts {
      if account.is_comfortable(headroom_percent) {
        outranks(accounts[class].spare_pages(), class, account.spare_pages(), other)
      }
    }
}

spec fn is_best_urgent_donor(accounts: [Account], class: Size) -> Bool {
  class < accounts.size and accounts[class].has_page_free() and every other, account in accounts {
    if account.has_page_free() {
      outranks(accounts[class].free_pages(), class, account.free_pages(), other)
    }
  }
}

spec fn outranks(score: Int, class: Int, other_score: Int, other: Int) -> Bool {
  score > other_score or (score == other_score and class <= other)
}

// What a caller is promised, whatever the policy is. Today's policy implies all of this, but it's
// claimed separately so that a change to the policy can't break a promise unnoticed.
pub spec fn keeps_promises(choice: Plan?, state: Snapshot) -> Bool {
  if choice is some(plan) {
    plan.is_safe_for_donor(state) and plan.is_needed(state) and plan.is_in_turn(state)
  } else {
    state.may_be_idle()
  }
}

// The donor isn't cooling, and keeps its guarantee and room for its messages and ready slots.
spec fn Plan.is_safe_for_donor(self, state: Snapshot) -> Bool {
  donor = state.accounts.get(@donor.class) else return false
  donor.has_page_free() and @donor.class != @recipient.class
}

// Refusals alone can't pile up pages in a class that isn't using them, and the only reservations
// that count are those that are still open.
spec fn Plan.is_needed(self, state: Snapshot) -> Bool {
  recipient = state.accounts.get(@recipient.class) else return false
  (recipient.is_overbooked() or recipient.has_used_its_pages())
    and @recipient.ready_slots + @recipient.waiting_slots
      == state.reservations.unused_in(@recipient.class)
}

// No transfer begins to another class while the reservation that's first in line waits, and an
// urgent one only begins for an urgent reservation that waits.
spec fn Plan.is_in_turn(self, state: Snapshot) -> Bool {
  first = state.first_in_line() else return not @is_urgent
  first.class == @recipient.class
    and if @is_urgent {
      first.is_urgent and any open: Reservation { state.reservations.booking(open) == first }
    }
}

// No class is left to refuse messages, or to wait, while another has a page to spare. Nor is an
// urgent reservation left to wait while a class that may lose a page has one's worth free.
spec fn Snapshot.may_be_idle(self) -> Bool {
  has_need = @accounts.any(account => account.is_turning_messages_away() or account.is_overbooked())
  has_spare_page = @accounts.any(account => account.is_comfortable(@headroom_percent))
  has_urgent_need = @reservations.entries.any(booking => booking.is_urgent and @waits(booking))
  has_free_page = @accounts.any(account => account.has_page_free())
  not (has_need and has_spare_page) and not (has_urgent_need and has_free_page)
}
