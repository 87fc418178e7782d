fn Reservations.add(edit self, class: Size, count: Positive) -> Reservation {
  @open(class, count, life_windows: 0) else panic("there's a vacant entry")
}

test "an ended reservation isn't mistaken for the next one in its entry" {
  var reservations = Reservations.new(1)
  first = reservations.add(0, 5)
  expect reservations.open(0, 5, life_windows: 0) is none
  expect reservations.cancel(first)?.unused == 5

  second = reservations.add(0, 5)
  expect first != second and reservations.find(first) is none
  expect reservations.cancel(first) is none and reservations.find(second)?.unused == 5
}

test "each class's queue is in order of age, whichever entries it's in" {
  var reservations = Reservations.new(4)
  gone = reservations.add(0, 1000)
  oldest = reservations.add(0, 1)
  other_class = reservations.add(1, 100)
  middle = reservations.add(0, 10)
  _ = reservations.cancel(gone)
  newest = reservations.add(0, 7)
  for (reservation, ahead) in [(oldest, 0), (other_class, 0), (middle, 1), (newest, 11)] {
    expect reservations.find(reservation).map(found => reservations.slots_ahead_of(found)) == ahead
  }
}
