fn Reservations.add(
  edit self,
  class: Size,
  count: Positive,
  is_urgent: Bool = false,
  life: Size = 0,
) -> Reservation {
  @open(class, count, life, is_urgent) else panic("there's a vacant entry")
}

test "an ended reservation isn't mistaken for the next one in its entry" {
  var reservations = Reservations.new(1)
  first = reservations.add(0, 5)
  expect reservations.open(0, 5, life_windows: 0) is none
  expect reservations.cancel(first)?.unused == 5

  second = reservations.add(0, 5)
  expect first != second and reservations.find(first) is none
  expect reservations.cancel(first) is none and reservations.find(second)?.unused == 5
}

test "each class's queue is in order of age, whichever entries it's in" {
  var reservations = Reservations.new(4)
  gone = reservations.add(0, 1000)
  oldest = reservations.add(0, 1)
  other_class = reservations.add(1, 100)
  middle = reservations.add(0, 10)
  _ = reservations.cancel(gone)
  newest = reservations.add(0, 7)
  for (reservation, ahead) in [(oldest, 0), (other_class, 0), (middle, 1), (newest, 11)] {
    booking = reservations.find(reservation) else panic("it's still open")
    expect reservations.slots_before(booking.class, booking.serial) == ahead
  }
}

test "urgency reaches to the end of a class's newest urgent reservation that's still open" {
  var reservations = Reservations.new(5)
  gone = reservations.add(0, 1000)
  _ = reservations.add(0, 2, is_urgent: true)
  _ = reservations.add(0, 10)
  _ = reservations.cancel(gone)
  newest = reservations.add(0, 3, is_urgent: true)
  _ = reservations.add(0, 50)
  _ = reservations.add(1, 100, is_urgent: true)
  expect reservations.has_urgent_past(0, 14) and not reservations.has_urgent_past(0, 15)
  expect not reservations.has_urgent_past(2, 0)

  _ = reservations.cancel(newest)
  expect reservations.has_urgent_past(0, 1) and not reservations.has_urgent_past(0, 2)
}

test "the first past some slots is the oldest urgent one or else the oldest, in any entry" {
  has_urgent = each(false, true)
  var reservations = Reservations.new(5)
  reservations.last_serial = each(0, u64.max_value() - 6)
  gone = reservations.add(0, 1000)
  first = reservations.add(0, 2, is_urgent: has_urgent)
  _ = reservations.add(1, 100, is_urgent: true)
  second = reservations.add(0, 10)
  _ = reservations.cancel(gone)
  third = reservations.add(0, 3, is_urgent: has_urgent)
  last = reservations.add(0, 1)
  middle = if has_urgent { third } else { second }
  for (slots, expected) in [
    (0, first),
    (1, first),
    (2, middle),
    (11, middle),
    (12, third),
    (14, third),
    (15, last),
  ] {
    expect reservations.first_past(0, slots).serial == expected.serial
  }
}

test "an urgent reservation is counted until it's used up, cancelled or expired" {
  var reservations = Reservations.new(4)
  used = reservations.add(0, 2, is_urgent: true)
  cancelled = reservations.add(0, 2, is_urgent: true)
  _ = reservations.add(0, 2, is_urgent: true, life: 1)
  _ = reservations.cancel(reservations.add(0, 2))
  for count in [3, 2] {
    reservations.use_slot(used)
    expect reservations.urgent_count == count
  }

  for _ in 0..2 {
    _ = reservations.cancel(cancelled)
    expect reservations.urgent_count == 1
  }

  for count in [1, 0] {
    reservations.close_window()
    expect reservations.urgent_count == count
  }
}
