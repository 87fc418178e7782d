// How each reason for a failed call is worded.

import slabs { Refusal, ReserveError, ReservedPutError }

test "a refusal says whether it's worth trying again" {
  expect "{Refusal.full}" == "there's no free slot for a message of this size"
  expect "{Refusal.too_large}" == "the message is larger than the largest slot"
}

test "a refused reservation says why" {
  expect "{ReserveError.too_large}" == "the messages would be larger than the largest slot"
  expect "{ReserveError.impossible}"
    == "the class could never have this many slots besides those already reserved"
  expect "{ReserveError.too_many}" == "as many reservations are open as max_reservations allows"
}

test "a message that wasn't stored through a reservation says why" {
  expect "{ReservedPutError.ended}" == "the reservation has ended"
  expect "{ReservedPutError.too_large}" == "the message is larger than the reservation's slots"
  expect "{ReservedPutError.not_ready}" == "none of the reservation's slots is ready yet"
}
