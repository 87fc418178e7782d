// The open reservations, and their order in each class's queue. It knows nothing of pages: the
// ledger decides how far along a queue the ready slots reach.

part proofs/reservations, terms/reservations

import ./config { Positive, max_slot_numbers }

// Refers to slots that were set aside for a batch of messages. Use it only with the allocator that
// it came from.
pub type Reservation { entry: Size, serial: u64 }

// Two reservations from one allocator are equal exactly if the same `reserve` returned them.
Reservation is Equal

// What's left of a reservation. It has ended once it has no unused slots, and then its entry may be
// reused. Serials only go up, so they tell reservations apart, and give their order.
pub data Booking {
  serial: u64 = 0,
  class: Size = 0,
  unused: Size = 0,
  // It lasts for the rest of the current window, and this many more.
  windows_left: Size = 0,
  is_urgent: Bool = false,
}

// Whether this one would get a page before the other, if both were waiting.
pub fn Booking.goes_before(self, other: Booking) -> Bool {
  claim result == other.is_behind(self)

  if @is_urgent != other.is_urgent { @is_urgent } else { @serial < other.serial }
}

pub type Reservations {
  pub readonly entries: List<Booking>,
  pub readonly last_serial: u64 = 0,
  // How many open reservations are urgent, so that a step needn't search to find that none is.
  pub readonly urgent_count: Size = 0,
}
  claim @urgent_count == @entries.count(booking => booking.is_urgent and booking.unused > 0)
  claim every booking in @entries { booking.serial <= @last_serial }
  // No two open reservations have the same place in a queue.
  claim every later, booking in @entries {
    booking.unused == 0 or every earlier in 0..later {
      @entries[earlier].unused == 0 or @entries[earlier].serial != booking.serial
    }
  }
  claim every method { @entries.size == old @entries.size }

pub fn Reservations.new(capacity: Size) -> Reservations {
  claim result.entries.size == capacity and result.last_serial == 0
  claim every booking in result.entries { booking.unused == 0 }
  claim every class: Size { result.unused_in(class) == 0 }

  Reservations { entries: List.filled(capacity, Booking {}) }
}

// Adds a reservation to the back of its class's queue, unless too many are open.
pub fn Reservations.open(
  edit self,
  class: Size,
  count: Positive,
  life_windows: Size,
  is_urgent: Bool = false,
) -> Reservation? {
  claim never panics except [out_of_reservation_serials]
  claim (result is none) == ((old self).open_count() == old @entries.size)
  claim if result is some(reservation) {
    @has_opened(old self, reservation, class, count, life_windows, is_urgent)
  } else {
    identical(self, old self)
  }

  // It goes behind every other.
  claim every each: Size {
    every serial: u64 {
      serial > old @last_serial
        or @unused_before(each, serial) == (old self).unused_before(each, serial)
    }
  }

  claim every each: Size {
    @unused_in(each)
      == (old self).unused_in(each) + if result is not none and each == class { count } else { 0 }
  }

  entry = try @entries.find_where(booking => booking.unused == 0)
  @last_serial = @last_serial.checked_add(1) else out_of_reservation_serials()
  @entries[entry] = Booking {
    serial: @last_serial,
    class,
    unused: count,
    windows_left: life_windows,
    is_urgent,
  }

  if is_urgent { @urgent_count += 1 }
  Reservation { entry, serial: @last_serial }
}

// This is a function so that a claim can allow for just this panic.
pub fn out_of_reservation_serials() -> never {
  panic("an allocator can only ever make 2^64 - 1 reservations")
}

// Returns none if the reservation has ended.
pub fn Reservations.find(self, reservation: Reservation) -> Booking? {
  claim result == @booking(reservation)

  booking = try @entries.get(reservation.entry)
  if booking.serial == reservation.serial and booking.unused > 0 { booking } else { none }
}

// The unused slots that come before a serial in a class's queue.
pub fn Reservations.slots_before(self, class: Size, serial: u64) -> Int {
  proved require @unused_in(class) <= max_slot_numbers
  claim never panics
  claim result == @unused_before(class, serial)

  // The sum can't overflow, since it's part of the class's total.
  prove @unused_before(class, serial) <= max_slot_numbers
  @entries.sum(booking => {
    if booking.class == class and booking.serial < serial { booking.unused } else { 0 }
  })
}

// Whether an urgent reservation has a slot that isn't among the first `slots` of its class's queue.
pub fn Reservations.has_urgent_past(self, class: Size, slots: Int) -> Bool {
  proved require @unused_in(class) <= max_slot_numbers
  claim never panics
  claim result == any booking in @entries {
    booking.is_urgent_in(class) and @reaches_past(booking, slots)
  }

  if @urgent_count == 0 { return false }

  // If any has, then the newest has.
  var newest: Booking? = none
  for at, booking in @entries {
    invariant if newest is some(found) { found.is_urgent_in(class) and @entries.has(found) }
    invariant every earlier in @entries[..at] {
      if earlier.is_urgent_in(class) { newest is some(found) and earlier.serial <= found.serial }
    }

    if not booking.is_urgent or booking.unused == 0 or booking.class != class { continue }
    if newest is some(found) and found.serial > booking.serial { continue }
    newest = booking
  }

  newest is some(last) and @slots_before(class, last.serial) + last.unused > slots
}

// Of the reservations that have a slot past the first `slots` of a class's queue, finds the one
// that would get a page first.
pub fn Reservations.first_past(self, class: Size, slots: Int) -> Booking {
  proved require 0 <= slots < @unused_in(class) <= max_slot_numbers
  claim never panics
  claim @entries.has(result) and result.class == class and @reaches_past(result, slots)
  claim every other in @entries {
    if other.class == class and @reaches_past(other, slots) { not result.is_behind(other) }
  }

  serial = @serial_past(class, slots)
  proof every_slot_has_a_place(self, class, serial)
  var first: Booking? = none
  for at, booking in @entries {
    invariant if first is some(found) {
      @entries.has(found) and found.unused_in(class) > 0 and found.serial >= serial
    }

    invariant every earlier in @entries[..at] {
      if earlier.unused_in(class) > 0 and earlier.serial >= serial {
        first is some(found) and not found.is_behind(earlier)
      }
    }

    if booking.class != class or booking.unused == 0 or booking.serial < serial { continue }
    if first is some(found) and found.goes_before(booking) { continue }
    first = booking
  }

  first else panic("the queue has more slots than that")
}

// The serial at which the first `slots` of a class's queue run out. The entries aren't in order of
// age, and asking each what's ahead of it would take quadratic time, so this bisects the serials.
fn Reservations.serial_past(self, class: Size, slots: Int) -> u64 {
  proved require 0 <= slots < @unused_in(class) <= max_slot_numbers
  claim never panics
  claim terminates
  claim @unused_before(class, result) <= slots < @unused_before(class, result + 1)

  var low: u64 = 0, high = @last_serial
  while low < high {
    // The slots run out somewhere from `low` to `high`.
    invariant @unused_before(class, low) <= slots < @unused_before(class, high + 1)
    decreases high - low

    serial = high - (high - low) / 2
    if @slots_before(class, serial) <= slots { low = serial } else { high = serial - 1 }
  }

  low
}

pub fn Reservations.use_slot(edit self, reservation: Reservation) {
  proved require @booking(reservation) is not none
  claim never panics
  claim @has_used_slot(old self, reservation)
  claim every class: Size {
    every serial: u64 {
      is_ahead = (old self).booking(reservation)?.class == class and reservation.serial < serial
      @unused_before(class, serial) == (old self).unused_before(class, serial) - Int(is_ahead)
    }
  }

  claim every class: Size {
    @unused_in(class)
      == (old self).unused_in(class) - Int((old self).booking(reservation)?.class == class)
  }

  edit booking = @entries[reservation.entry]
  booking.unused -= 1
  if booking.is_urgent and booking.unused == 0 { @urgent_count -= 1 }
}

// Ends a reservation, and returns what was left of it, or none if it had already ended.
pub fn Reservations.cancel(edit self, reservation: Reservation) -> Booking? {
  claim result == (old self).booking(reservation)
  claim @booking(reservation) is none and @only_changed(old self, reservation)
  claim if result is none { identical(self, old self) }
  claim @sets_none_back(old self)
  claim every class: Size {
    @unused_in(class)
      == (old self).unused_in(class)
        - if result is some(ended) and ended.class == class { ended.unused } else { 0 }
  }

  booking = try @find(reservation)
  @entries[reservation.entry].unused = 0
  if booking.is_urgent { @urgent_count -= 1 }
  booking
}

// The unused slots of a class's reservations that end with the current window.
pub fn Reservations.expiring_slots(self, class: Size) -> Int {
  proved require @unused_in(class) <= max_slot_numbers
  claim never panics
  claim result == @expiring_in(class)

  @entries.sum(booking => {
    if booking.class == class and booking.windows_left == 0 { booking.unused } else { 0 }
  })
}

pub fn Reservations.close_window(edit self) {
  claim @has_aged(old self)
  claim @sets_none_back(old self)
  claim every class: Size {
    @unused_in(class) == (old self).unused_in(class) - (old self).expiring_in(class)
  }

  for edit booking in @entries {
    if booking.windows_left == 0 { booking.unused = 0 } else { booking.windows_left -= 1 }
  }

  if @urgent_count > 0 {
    @urgent_count = @entries.count(booking => booking.is_urgent and booking.unused > 0)
  }
}
