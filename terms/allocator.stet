// The terms that the allocator's claims are written in. None of this is compiled.

part of slabs

// What `get` returns for a handle.
pub spec fn Allocator.contents(self, handle: Handle) -> [u8]? { @store.message(handle)?.bytes }

pub spec fn Allocator.has_issued(self, handle: Handle) -> Bool { @store.has_issued(handle) }

// What's left of a reservation, or none if it isn't open.
internal spec fn Allocator.booking(self, reservation: Reservation) -> Booking? {
  @ledger.reservations.booking(reservation)
}

pub spec fn Allocator.has_ended(self, reservation: Reservation) -> Bool {
  @ledger.reservations.has_issued(reservation) and @booking(reservation) is none
}

// The reservation is open, and was made urgently.
pub spec fn Allocator.is_urgent(self, reservation: Reservation) -> Bool {
  @booking(reservation) is some(booking) and booking.is_urgent
}

// The reservation is open, and its slots are large enough for the message.
pub spec fn Allocator.fits(self, reservation: Reservation, message: [u8]) -> Bool {
  @booking(reservation) is some(booking)
    and message.size <= @settings.classes[booking.class].slot_size
}

// The ready count that `readiness` gives, or 0 if the reservation has ended.
pub spec fn Allocator.ready_for(self, reservation: Reservation) -> Int {
  @ledger.ready_for(reservation)
}

// The message has a handle that had never been given out, and no other handle is affected.
spec fn Allocator.has_stored(self, before: Allocator, message: [u8], handle: Handle) -> Bool {
  @contents(handle) == message
    and @has_issued(handle)
    and not before.has_issued(handle)
    and before.contents(handle) is none
    and @reads_like_except(before, handle)
}

spec fn Allocator.reads_like(self, before: Allocator) -> Bool {
  every handle: Handle { @store.message(handle) == before.store.message(handle) }
}

spec fn Allocator.reads_like_except(self, before: Allocator, changed: Handle) -> Bool {
  every handle: Handle {
    handle == changed or @store.message(handle) == before.store.message(handle)
  }
}

spec fn Allocator.is_window_over(self, now: MonotonicTime) -> Bool {
  @window_start is some(start) and now - start >= @window
}

spec fn Allocator.window_start_at(self, now: MonotonicTime) -> MonotonicTime {
  if @is_window_over(now) { now } else { @window_start else now }
}

// The accounts that a step goes by, once it has ended the window if that's due.
spec fn Allocator.accounts_at(self, now: MonotonicTime) -> List<Account> {
  claim result.size == @ledger.accounts.size

  if @is_window_over(now) {
    range_list(0, @ledger.accounts.size).map(class => @ledger.account_in_next_window(class))
  } else {
    @ledger.accounts
  }
}

// What a step chose from, if it began as `before` and ended as this.
spec fn Allocator.snapshot_for_step(self, before: Allocator, now: MonotonicTime) -> Snapshot {
  Snapshot { ..@ledger.snapshot(), accounts: before.accounts_at(now) }
}

// Reservations only age, or expire, when a window ends.
spec fn Allocator.has_aged_reservations(self, before: Allocator, now: MonotonicTime) -> Bool {
  if before.is_window_over(now) {
    @ledger.reservations.has_aged(before.ledger.reservations)
  } else {
    identical(@ledger.reservations, before.ledger.reservations)
  }
}

// Whether a class is cooling, and still would be at `time` if every window ended as early as it
// can.
pub spec fn Allocator.cools_past(self, class: Int, time: MonotonicTime) -> Bool {
  0 <= class < @ledger.accounts.size
    and @ledger.accounts[class].cooling_windows > 0
    and @window_start is some(start)
    and @ledger.accounts[class].cooling_windows * @settings.window.micros()
      > (time - start).micros()
}

// Each class that was cooling past `time` still is, and has lost no page.
pub spec fn Allocator.keeps_cooling(self, before: Allocator, time: MonotonicTime) -> Bool {
  opaque
  @ledger.accounts.size == before.ledger.accounts.size
    and every class, account in @ledger.accounts {
      if before.cools_past(class, time) {
        @cools_past(class, time) and account.pages >= before.ledger.accounts[class].pages
      }
    }
}

// The transfer's page is one of its donor's emptiest, and has as many messages as the transfer
// says.
spec fn Allocator.is_donor_page(self, report: Transfer) -> Bool {
  report.page < @store.pages.page_count()
    and @store.pages.state_of(report.page) == :open(report.donor.class)
    and @store.pages.is_nearly_emptiest(report.page, report.donor.class)
    and @store.pages.taken(report.page) == report.messages_on_page
}

pub spec fn Allocator.is_moving(self) -> Bool { @in_progress is not none }

pub spec fn Allocator.is_moving_urgently(self) -> Bool {
  @in_progress is some(current) and current.is_urgent
}

// The most steps that can report a transfer as moving, in all and from now on.
pub spec fn Allocator.step_limit(self, report: Transfer) -> Int {
  @settings.page_size / @settings.step_bytes + report.donor.slots_per_page / @settings.step_slots
}

pub spec fn Allocator.steps_left(self) -> Int { steps_for(@store.backlog(), @settings) }

spec fn steps_for(backlog: Backlog, settings: Config) -> Int {
  backlog.bytes / settings.step_bytes + backlog.slots / settings.step_slots
}

spec fn Progress.transfer(self) -> Transfer? {
  match self {
    :idle => none
    :moving(report) | :finished(report) => report
  }
}

spec fn Progress.plan(self) -> Plan? {
  report = try @transfer()
  Plan { donor: report.donor, recipient: report.recipient, is_urgent: report.is_urgent }
}
