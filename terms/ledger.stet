// The terms that the ledger's claims are written in. None of this is compiled.

part of ledger

pub spec fn Ledger.has_settings_in(self, config: Config) -> Bool {
  @page_count == config.page_count
    and @cooling_windows == config.cooling_windows
    and @headroom_percent == config.headroom_percent
    and @reservations.entries.size == config.max_reservations
    and @accounts.size == config.classes.size
    and every class, account in @accounts {
      account.slot_size == config.classes[class].slot_size
        and account.slots_per_page == config.page_size / account.slot_size
        and account.guaranteed_pages == config.classes[class].guaranteed_pages
        and account.history.size == config.history_windows
    }
}

pub spec fn Ledger.has_settings_of(self, before: Ledger) -> Bool {
  @page_count == before.page_count
    and @cooling_windows == before.cooling_windows
    and @headroom_percent == before.headroom_percent
    and @reservations.entries.size == before.reservations.entries.size
    and @accounts.size == before.accounts.size
    and every class, account in @accounts {
      account.slot_size == before.accounts[class].slot_size
        and account.slots_per_page == before.accounts[class].slots_per_page
        and account.guaranteed_pages == before.accounts[class].guaranteed_pages
        and account.history.size == before.accounts[class].history.size
    }
}

pub spec fn Ledger.only_class_changed(self, before: Ledger, changed: Int) -> Bool {
  @accounts.size == before.accounts.size and every class, account in @accounts {
    class == changed or identical(account, before.accounts[class])
  }
}

pub spec fn Ledger.has_unreserved(
  self,
  before: Ledger,
  class: Size,
  slots: Int,
  new_messages: Int,
) -> Bool {
  class < @accounts.size
    and @only_class_changed(before, class)
    and @accounts[class].has_counted_unreserving(before.accounts[class], slots, new_messages)
}

// The slots that a class would have with every page that isn't guaranteed to another.
pub spec fn Ledger.most_slots(self, class: Int) -> Int {
  require 0 <= class < @accounts.size

  for_others =
    @accounts.sum(account => account.guaranteed_pages) - @accounts[class].guaranteed_pages
  (@page_count - for_others) * @accounts[class].slots_per_page
}

// A reservation has whatever empty slots the older ones in its class leave, up to its own count.
pub spec fn Ledger.ready_for(self, reservation: Reservation) -> Int {
  booking = @reservations.booking(reservation) else return 0
  account = @accounts[booking.class]
  taken = account.messages + @reservations.unused_before(booking.class, booking.serial)
  min(max(account.pages * account.slots_per_page - taken, 0), booking.unused)
}

// No reservation that's still open has lost a ready slot.
pub spec fn Ledger.keeps_ready_slots(self, before: Ledger) -> Bool {
  opaque
  every reservation: Reservation {
    @reservations.booking(reservation) is none
      or @ready_for(reservation) >= before.ready_for(reservation)
  }
}

// Why a message of this size can't be stored through a reservation, or none if it can.
pub spec fn Ledger.reason_to_refuse(
  self,
  reservation: Reservation,
  size: Int,
) -> ReservedPutError? {
  booking = @reservations.booking(reservation) else return :ended
  if size > @accounts[booking.class].slot_size { return :too_large }
  if @ready_for(reservation) == 0 { :not_ready } else { none }
}

pub spec fn Ledger.account_in_next_window(self, class: Int) -> Account {
  require 0 <= class < @accounts.size

  @accounts[class].in_next_window(@reservations.expiring_in(class))
}
