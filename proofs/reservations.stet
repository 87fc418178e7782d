// Lemmas about the queues of reservations. None of this is compiled.

part of reservations

// A reservation's slots come before those of every newer one, and all are among its class's.
pub proof fn queues_are_in_order(queues: Reservations) {
  claim every booking in queues.entries {
    queues.unused_before(booking.class, booking.serial) + booking.unused
      <= queues.unused_in(booking.class)
  }

  claim every older in queues.entries {
    every newer in queues.entries {
      if older.serial < newer.serial {
        queues.unused_before(older.class, older.serial) + older.unused
          <= queues.unused_before(older.class, newer.serial)
      }
    }
  }
}

pub proof fn every_booking_has_a_reservation(queues: Reservations) {
  claim every booking in queues.entries {
    booking.unused == 0 or any reservation: Reservation { queues.booking(reservation) == booking }
  }

  prove every entry, booking in queues.entries {
    booking.unused == 0 or queues.booking(Reservation { entry, serial: booking.serial }) == booking
  }
}

// A class's queue splits at any serial into the slots before it, the slots of the one reservation
// that may have it, and the slots after it.
proof fn every_slot_has_a_place(queues: Reservations, class: Int, serial: Int) {
  claim every booking in queues.entries {
    if booking.unused_in(class) > 0 {
      end = queues.unused_before(class, booking.serial) + booking.unused
      if booking.serial < serial {
        end <= queues.unused_before(class, serial)
      } else {
        end >= queues.unused_before(class, serial + 1)
      }
    }
  }

  claim queues.unused_before(class, serial) == queues.unused_before(class, serial + 1)
    or any booking in queues.entries { booking.unused_in(class) > 0 and booking.serial == serial }
}

// Some reservation has a class's last slot.
pub proof fn newest_is_last(queues: Reservations, class: Int) {
  claim queues.unused_in(class) == 0 or any booking in queues.entries {
    booking.unused_in(class) > 0
      and queues.unused_before(class, booking.serial) + booking.unused >= queues.unused_in(class)
  }

  open = queues.entries.filter(booking => booking.unused_in(class) > 0)
  if open.max_by(booking => booking.serial) is some(newest) {
    every_slot_has_a_place(queues, class, newest.serial)
  }
}
