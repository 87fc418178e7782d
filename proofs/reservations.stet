// Lemmas about the queues of reservations. None of this is compiled.

part of reservations

// A reservation's slots come before those of every newer one, and all are among its class's.
pub proof fn queues_are_in_order(queues: Reservations) {
  claim every booking in queues.entries {
    queues.unused_before(booking.class, booking.serial) + booking.unused
      <= queues.unused_in(booking.class)
  } by {
    slots_come_before(queues, booking, booking.serial + 1)
  }

  claim every older in queues.entries {
    every newer in queues.entries {
      if older.serial < newer.serial {
        queues.unused_before(older.class, older.serial) + older.unused
          <= queues.unused_before(older.class, newer.serial)
      }
    }
  } by {
    slots_come_before(queues, older, newer.serial)
  }
}

proof fn slots_come_before(queues: Reservations, booking: Booking, serial: Int) {
  require queues.entries.has(booking) and booking.serial < serial
  claim queues.unused_before(booking.class, booking.serial) + booking.unused
    <= queues.unused_before(booking.class, serial)
}
