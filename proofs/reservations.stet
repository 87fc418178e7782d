// Lemmas about the queues of reservations. None of this is compiled.

part of reservations

// A reservation's slots come before those of every newer one, and all are among its class's.
pub proof fn queues_are_in_order(queues: Reservations) {
  claim every booking in queues.entries {
    queues.unused_before(booking.class, booking.serial) + booking.unused
      <= queues.unused_in(booking.class)
  }

  claim every older in queues.entries {
    every newer in queues.entries {
      if older.serial < newer.serial {
        queues.unused_before(older.class, older.serial) + older.unused
          <= queues.unused_before(older.class, newer.serial)
      }
    }
  }
}

pub proof fn every_booking_has_a_reservation(queues: Reservations) {
  claim every booking in queues.entries {
    booking.unused == 0 or any reservation: Reservation { queues.booking(reservation) == booking }
  }

  prove every entry, booking in queues.entries {
    booking.unused == 0 or queues.booking(Reservation { entry, serial: booking.serial }) == booking
  }
}
