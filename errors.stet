// Why the allocator's calls fail, and how each reason is worded.

// Why a message wasn't stored. `full` may pass, but `too_large` never will.
pub type Refusal = full | too_large

Refusal is Shown {
  fn text(self) -> Text {
    match self {
      :full => "there's no free slot for a message of this size"
      :too_large => "the message is larger than the largest slot"
    }
  }
}

// Why a reservation was refused.
pub type ReserveError = too_large | impossible | too_many

ReserveError is Shown {
  fn text(self) -> Text {
    match self {
      :too_large => "the messages would be larger than the largest slot"
      :impossible => "the class could never have this many slots besides those already reserved"
      :too_many => "as many reservations are open as max_reservations allows"
    }
  }
}

// Why a message wasn't stored through a reservation. Only `not_ready` may pass.
pub type ReservedPutError = ended | too_large | not_ready

ReservedPutError is Shown {
  fn text(self) -> Text {
    match self {
      :ended => "the reservation has ended"
      :too_large => "the message is larger than the reservation's slots"
      :not_ready => "none of the reservation's slots is ready yet"
    }
  }
}
