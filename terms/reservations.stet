// The terms that the claims on reservations are written in. None of this is compiled.

part of reservations

// What's left of a reservation, or none if it isn't open.
pub spec fn Reservations.booking(self, reservation: Reservation) -> Booking? {
  if reservation.entry < @entries.size
      and @entries[reservation.entry].serial == reservation.serial
      and @entries[reservation.entry].unused > 0 {
    @entries[reservation.entry]
  } else {
    none
  }
}

pub spec fn Reservations.unused_in(self, class: Int) -> Int {
  claim result >= 0

  @entries.sum(booking => booking.unused_in(class))
}

spec fn Booking.unused_in(self, class: Int) -> Int {
  if @class == class { @unused } else { 0 }
}

pub spec fn Reservations.expiring_in(self, class: Int) -> Int {
  claim 0 <= result <= @unused_in(class)

  @entries.sum(booking => if booking.windows_left == 0 { booking.unused_in(class) } else { 0 })
}

spec fn Booking.in_next_window(self) -> Booking {
  if @windows_left == 0 {
    Booking { ..self, unused: 0 }
  } else {
    Booking { ..self, windows_left: @windows_left - 1 }
  }
}
