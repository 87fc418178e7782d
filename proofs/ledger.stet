// Helpers for the ledger's proofs. None of this is compiled.

part of ledger

// A class's counts show whether any of its reservations waits, with no need to search them.
pub proof fn overbooked_classes_wait(ledger: Ledger) {
  claim every booking in ledger.reservations.entries {
    if ledger.snapshot().waits(booking) { ledger.accounts[booking.class].is_overbooked() }
  }

  claim every class, account in ledger.accounts {
    if account.is_overbooked() {
      any booking in ledger.reservations.entries {
        booking.class == class and ledger.snapshot().waits(booking)
      }
    }
  } by {
    newest_is_last(ledger.reservations, class)
  }
}

// The class's turn at a page comes no later than the booking's would.
spec fn Ledger.is_no_later(self, class: Int, booking: Booking) -> Bool {
  any own in @reservations.entries {
    own.class == class and @snapshot().waits(own) and not own.is_behind(booking)
  }
}
