// The terms that the ledger's claims are written in. None of this is compiled.

part of ledger

pub spec fn Ledger.has_settings_in(self, config: Config) -> Bool {
  @page_count == config.page_count
    and @cooling_windows == config.cooling_windows
    and @headroom_percent == config.headroom_percent
    and @reservations.entries.size == config.max_reservations
    and @accounts.size == config.classes.size
    and every class, account in @accounts {
      account.slot_size == config.classes[class].slot_size
        and account.slots_per_page == config.page_size / account.slot_size
        and account.guaranteed_pages == config.classes[class].guaranteed_pages
        and account.history.size == config.history_windows
    }
}

pub spec fn Ledger.has_settings_of(self, before: Ledger) -> Bool {
  @page_count == before.page_count
    and @cooling_windows == before.cooling_windows
    and @headroom_percent == before.headroom_percent
    and @reservations.entries.size == before.reservations.entries.size
    and @accounts.size == before.accounts.size
    and every class, account in @accounts {
      account.slot_size == before.accounts[class].slot_size
        and account.slots_per_page == before.accounts[class].slots_per_page
        and account.guaranteed_pages == before.accounts[class].guaranteed_pages
        and account.history.size == before.accounts[class].history.size
    }
}

pub spec fn Ledger.only_class_changed(self, before: Ledger, changed: Int) -> Bool {
  @accounts.size == before.accounts.size and every class, account in @accounts {
    class == changed or identical(account, before.accounts[class])
  }
}

pub spec fn Ledger.has_unreserved(
  self,
  before: Ledger,
  class: Size,
  slots: Int,
  new_messages: Int,
) -> Bool {
  class < @accounts.size
    and @only_class_changed(before, class)
    and @accounts[class].has_counted_unreserving(before.accounts[class], slots, new_messages)
}

// The slots that a class would have with every page that isn't guaranteed to another.
pub spec fn Ledger.most_slots(self, class: Int) -> Int {
  require 0 <= class < @accounts.size

  for_others =
    @accounts.sum(account => account.guaranteed_pages) - @accounts[class].guaranteed_pages
  (@page_count - for_others) * @accounts[class].slots_per_page
}

// A reservation has whatever empty slots the older ones in its class leave, up to its own count.
pub spec fn Ledger.ready_for(self, reservation: Reservation) -> Int {
  booking = @reservations.booking(reservation) else return 0
  account = @accounts[booking.class]
  taken = account.messages + @reservations.unused_before(booking.class, booking.serial)
  min(max(account.pages * account.slots_per_page - taken, 0), booking.unused)
}

// The reservation's class, if it's urgent and has a waiting slot.
pub spec fn Ledger.urgent_need(self, reservation: Reservation) -> Size? {
  booking = try @reservations.booking(reservation)
  if booking.is_urgent and @ready_for(reservation) < booking.unused { booking.class } else { none }
}

// What's left of a reservation, if it has a waiting slot.
pub spec fn Ledger.waiting_booking(self, reservation: Reservation) -> Booking? {
  booking = try @reservations.booking(reservation)
  if @ready_for(reservation) < booking.unused { booking } else { none }
}

// The reservation has a waiting slot, and is behind no other that has one.
pub spec fn Ledger.is_first_in_line(self, reservation: Reservation) -> Bool {
  @waiting_booking(reservation) is some(first) and every other: Reservation {
    if @waiting_booking(other) is some(booking) { not first.is_behind(booking) }
  }
}

// A reservation of the class has a waiting slot.
spec fn Ledger.has_waiting(self, class: Int, only_urgent: Bool) -> Bool {
  account = @accounts.get(class) else return false
  account.is_waiting() and (not only_urgent or waits_urgently(@accounts, @reservations, class))
}

spec fn Ledger.oldest_serial(self, class: Int, only_urgent: Bool) -> Int {
  require 0 <= class < @accounts.size

  @reservations.oldest_serial(class, @accounts[class].empty_slots(), only_urgent)
}

// No reservation that's still open has lost a ready slot.
pub spec fn Ledger.keeps_ready_slots(self, before: Ledger) -> Bool {
  opaque
  every reservation: Reservation {
    @reservations.booking(reservation) is none
      or @ready_for(reservation) >= before.ready_for(reservation)
  }
}

// Why a message of this size can't be stored through a reservation, or none if it can.
pub spec fn Ledger.reason_to_refuse(
  self,
  reservation: Reservation,
  size: Int,
) -> ReservedPutError? {
  booking = @reservations.booking(reservation) else return :ended
  if size > @accounts[booking.class].slot_size { return :too_large }
  if @ready_for(reservation) == 0 { :not_ready } else { none }
}

pub spec fn Ledger.account_in_next_window(self, class: Int) -> Account {
  require 0 <= class < @accounts.size

  @accounts[class].in_next_window(@reservations.expiring_in(class))
}

pub spec fn calls_for_transfer(accounts: [Account], headroom_percent: Int) -> Bool {
  accounts.any(account => account.is_starving())
    and accounts.any(account => account.is_comfortable(headroom_percent))
}

pub spec fn calls_for_urgent_transfer(accounts: [Account], queues: Reservations) -> Bool {
  opaque
  accounts.any(account => account.has_page_free())
    and any class in 0..accounts.size { waits_urgently(accounts, queues, class) }
}

spec fn waits_urgently(accounts: [Account], queues: Reservations, class: Int) -> Bool {
  account = accounts.get(class) else return false
  queues.waits_urgently(class, account.pages * account.slots_per_page - account.messages)
}

// The plan is between the two classes that the policy picks, and it has their true figures.
pub spec fn Plan.is_justified(
  self,
  accounts: [Account],
  queues: Reservations,
  headroom_percent: Int,
) -> Bool {
  opaque
  has_right_recipient = if accounts.any(account => account.is_waiting()) {
    has_first_in_line(accounts, queues, @recipient.class)
  } else {
    is_neediest(accounts, @recipient.class)
  }

  has_right_donor = if @is_urgent {
    not accounts.any(account => account.is_comfortable(headroom_percent))
      and waits_urgently(accounts, queues, @recipient.class)
      and is_best_urgent_donor(accounts, @donor.class)
  } else {
    is_best_donor(accounts, @donor.class, headroom_percent)
  }

  has_right_recipient
    and has_right_donor
    and accounts[@recipient.class].is_described_by(@recipient)
    and accounts[@donor.class].is_described_by(@donor)
}

// It refused a message recently, and it's full or has fewer slots than its recent demand.
spec fn is_short_of_its_demand(class: Figures) -> Bool {
  class.refusals > 0 and (class.free_slots == 0 or class.demand > class.messages + class.free_slots)
}

spec fn is_neediest(accounts: [Account], class: Size) -> Bool {
  class < accounts.size and accounts[class].is_starving() and every other, account in accounts {
    outranks(accounts[class].slots_short(), class, account.slots_short(), other)
  }
}

spec fn is_best_donor(accounts: [Account], class: Size, headroom_percent: Int) -> Bool {
  class < accounts.size
    and accounts[class].is_comfortable(headroom_percent)
    and every other, account in accounts {
      if account.is_comfortable(headroom_percent) {
        outranks(accounts[class].spare_pages(), class, account.spare_pages(), other)
      }
    }
}

// The booking is open, and its class's empty slots don't reach to the end of it.
spec fn is_waiting(accounts: [Account], queues: Reservations, booking: Booking) -> Bool {
  account = accounts.get(booking.class) else return false
  queues.waits(
    booking,
    booking.class,
    account.pages * account.slots_per_page - account.messages,
    only_urgent: false,
  )
}

// The reservation that's first in line is in this class.
spec fn has_first_in_line(accounts: [Account], queues: Reservations, class: Size) -> Bool {
  any first in queues.entries {
    first.class == class and is_waiting(accounts, queues, first) and every other in queues.entries {
      if is_waiting(accounts, queues, other) { not first.is_behind(other) }
    }
  }
}

spec fn is_best_urgent_donor(accounts: [Account], class: Size) -> Bool {
  class < accounts.size and accounts[class].has_page_free() and every other, account in accounts {
    if account.has_page_free() {
      outranks(accounts[class].free_pages(), class, account.free_pages(), other)
    }
  }
}

spec fn outranks(score: Int, class: Int, other_score: Int, other: Int) -> Bool {
  score > other_score or (score == other_score and class <= other)
}
