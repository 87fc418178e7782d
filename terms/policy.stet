// The terms that the claims on choosing a transfer are written in. None of this is compiled.

part of ledger

// All that a transfer is chosen from.
pub spec data Snapshot {
  accounts: List<Account>,
  reservations: Reservations,
  headroom_percent: Int,
}

pub spec fn Ledger.snapshot(self) -> Snapshot {
  Snapshot { accounts: @accounts, reservations: @reservations, headroom_percent: @headroom_percent }
}

// A reservation waits if it's open, and its class's empty slots don't reach to the end of it.
pub spec fn Snapshot.waits(self, booking: Booking) -> Bool {
  account = @accounts.get(booking.class) else return false
  @reservations.reaches_past(booking, account.pages * account.slots_per_page - account.messages)
}

// The oldest urgent reservation that waits, or else the oldest that waits.
pub spec fn Snapshot.first_in_line(self) -> Booking? {
  opaque

  claim if result is some(first) { @reservations.entries.has(first) and @waits(first) }
  claim every other in @reservations.entries {
    if @waits(other) {
      result is some(first) and (other == first or other.is_behind(first))
    }
  }

  waiting = @reservations.entries.filter(booking => @waits(booking))
  urgent = waiting.filter(booking => booking.is_urgent)
  urgent.min_by(booking => booking.serial) else waiting.min_by(booking => booking.serial)
}

pub spec fn Snapshot.calls_for_transfer(self) -> Bool {
  @accounts.any(account => account.is_starving())
    and @accounts.any(account => account.is_comfortable(@headroom_percent))
}

pub spec fn Snapshot.calls_for_urgent_transfer(self) -> Bool {
  @first_in_line()?.is_urgent == true and @accounts.any(account => account.has_page_free())
}

// The plan is between the two classes that the policy picks, and it has their true figures.
pub spec fn Plan.is_justified(self, state: Snapshot) -> Bool {
  opaque
  accounts = state.accounts
  has_right_recipient = if state.first_in_line() is some(first) {
    first.class == @recipient.class
  } else {
    is_neediest(accounts, @recipient.class)
  }

  has_right_donor = if @is_urgent {
    not accounts.any(account => account.is_comfortable(state.headroom_percent))
      and state.first_in_line()?.is_urgent == true
      and is_best_urgent_donor(accounts, @donor.class)
  } else {
    is_best_donor(accounts, @donor.class, state.headroom_percent)
  }

  has_right_recipient
    and has_right_donor
    and accounts[@recipient.class].is_described_by(@recipient)
    and accounts[@donor.class].is_described_by(@donor)
}

// It refused a message recently, and it's full or has fewer slots than its recent demand.
spec fn is_short_of_its_demand(class: Figures) -> Bool {
  class.refusals > 0 and (class.free_slots == 0 or class.demand > class.messages + class.free_slots)
}

spec fn is_neediest(accounts: [Account], class: Size) -> Bool {
  class < accounts.size and accounts[class].is_starving() and every other, account in accounts {
    outranks(accounts[class].slots_short(), class, account.slots_short(), other)
  }
}

spec fn is_best_donor(accounts: [Account], class: Size, headroom_percent: Int) -> Bool {
  class < accounts.size
    and accounts[class].is_comfortable(headroom_percent)
    and every other, account in accounts {
      if account.is_comfortable(headroom_percent) {
        outranks(accounts[class].spare_pages(), class, account.spare_pages(), other)
      }
    }
}

spec fn is_best_urgent_donor(accounts: [Account], class: Size) -> Bool {
  class < accounts.size and accounts[class].has_page_free() and every other, account in accounts {
    if account.has_page_free() {
      outranks(accounts[class].free_pages(), class, account.free_pages(), other)
    }
  }
}

spec fn outranks(score: Int, class: Int, other_score: Int, other: Int) -> Bool {
  score > other_score or (score == other_score and class <= other)
}
