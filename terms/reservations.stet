// The terms that the claims on reservations are written in. None of this is compiled.

part of reservations

// What's left of a reservation, or none if it isn't open.
pub spec fn Reservations.booking(self, reservation: Reservation) -> Booking? {
  if reservation.entry < @entries.size
      and @entries[reservation.entry].serial == reservation.serial
      and @entries[reservation.entry].unused > 0 {
    @entries[reservation.entry]
  } else {
    none
  }
}

pub spec fn Reservations.unused_in(self, class: Int) -> Int {
  claim result >= 0

  @entries.sum(booking => booking.unused_in(class))
}

spec fn Booking.unused_in(self, class: Int) -> Int {
  if @class == class { @unused } else { 0 }
}

pub spec fn Reservations.expiring_in(self, class: Int) -> Int {
  claim 0 <= result <= @unused_in(class)

  @entries.sum(booking => if booking.windows_left == 0 { booking.unused_in(class) } else { 0 })
}

// The unused slots of a class's reservations that were made before the one with this serial.
pub spec fn Reservations.unused_before(self, class: Int, serial: Int) -> Int {
  claim 0 <= result <= @unused_in(class)

  @entries.sum(booking => if booking.serial < serial { booking.unused_in(class) } else { 0 })
}

// The booking is open, and has a slot that isn't among the first `slots` of its class's queue.
pub spec fn Reservations.reaches_past(self, booking: Booking, slots: Int) -> Bool {
  booking.unused > 0 and @unused_before(booking.class, booking.serial) + booking.unused > slots
}

spec fn Booking.is_urgent_in(self, class: Int) -> Bool { @is_urgent and @unused_in(class) > 0 }

// Urgent reservations are in line for pages before the others, and then the oldest go first.
pub spec fn Booking.is_behind(self, other: Booking) -> Bool {
  if @is_urgent == other.is_urgent { @serial > other.serial } else { other.is_urgent }
}

pub spec fn Reservations.open_count(self) -> Int { @entries.count(booking => booking.unused > 0) }

pub spec fn Reservations.has_issued(self, reservation: Reservation) -> Bool {
  reservation.serial <= @last_serial
}

pub spec fn Reservations.only_changed(self, before: Reservations, changed: Reservation) -> Bool {
  every other: Reservation { other == changed or @booking(other) == before.booking(other) }
}

// The reservation is the newest, and has never been given out before.
pub spec fn Reservations.has_opened(
  self,
  before: Reservations,
  reservation: Reservation,
  class: Int,
  count: Int,
  life_windows: Int,
  is_urgent: Bool,
) -> Bool {
  @booking(reservation) is some(booking)
    and booking.serial == @last_serial
    and @last_serial == before.last_serial + 1
    and booking.class == class
    and booking.unused == count
    and booking.windows_left == life_windows
    and booking.is_urgent == is_urgent
    and @only_changed(before, reservation)
}

// The reservation has one slot fewer, and has ended if that was its last.
pub spec fn Reservations.has_used_slot(
  self,
  before: Reservations,
  reservation: Reservation,
) -> Bool {
  earlier = before.booking(reservation) else return false
  left = if earlier.unused > 1 {
    some(Booking { ..earlier, unused: earlier.unused - 1 })
  } else {
    none
  }

  @booking(reservation) == left and @only_changed(before, reservation)
}

// Each reservation has one window fewer, and has ended if that was its last.
pub spec fn Reservations.has_aged(self, before: Reservations) -> Bool {
  every reservation: Reservation {
    if before.booking(reservation) is some(earlier) and earlier.windows_left > 0 {
      @booking(reservation) == Booking { ..earlier, windows_left: earlier.windows_left - 1 }
    } else {
      @booking(reservation) is none
    }
  }
}

// No place in a queue has more slots ahead of it than it had.
pub spec fn Reservations.sets_none_back(self, before: Reservations) -> Bool {
  every class: Size {
    every serial: u64 {
      @unused_before(class, serial) <= before.unused_before(class, serial)
    }
  }
}
