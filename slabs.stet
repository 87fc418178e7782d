// A size-class allocator that moves pages to the classes that need them.

pub module

part proofs/allocator, terms/allocator

import ./account { Account, too_many_refusals }
import ./class_index { ClassIndex }
import ./config
import ./errors
import ./ledger { Ledger, Plan, Snapshot, follows_policy, keeps_promises }
import ./reservations { Booking, out_of_reservation_serials }
import ./store { Backlog, Store, out_of_serials }
import ./transfer

pub type Positive = config.Positive

pub type BlockSize = config.BlockSize
pub type Config = config.Config
pub type SizeClass = config.SizeClass
pub type ConfigError = config.ConfigError
pub type Figures = account.Figures
pub type Handle = store.Handle
pub type Reservation = reservations.Reservation
pub type Readiness = ledger.Readiness
pub type Refusal = errors.Refusal
pub type ReserveError = errors.ReserveError
pub type ReservedPutError = errors.ReservedPutError
pub type Transfer = transfer.Transfer

// What a step did. Each transfer is reported as `finished` exactly once.
pub type Progress = idle | moving(Transfer) | finished(Transfer)

pub data Step { progress: Progress, bytes_copied: Size }

// It's unique so that the whole arena can't be copied by accident.
pub unique type Allocator {
  classes: ClassIndex,
  ledger: Ledger,
  store: Store,
  pub readonly step_bytes: Positive,
  step_slots: Positive,
  window: Duration,
  // The first step starts the clock.
  window_start: MonotonicTime? = none,
  in_progress: Transfer? = none,
  // What `new` was given. Only proofs see this.
  pub readonly settings: ProofOnly<Config>,
}
  // Every part works by the caller's settings.
  claim @step_bytes == @settings.step_bytes
    and @step_slots == @settings.step_slots
    and @window == @settings.window
    and @window > 0s
  claim @ledger.has_settings_in(@settings) and @store.pages.has_sizes_in(@settings)
  claim @classes.slot_sizes.size == @settings.classes.size
    and every at, class in @settings.classes { @classes.slot_sizes[at] == class.slot_size }
  // The ledger's counts are those of the real pages, messages and slots.
  claim every class, account in @ledger.accounts { account.pages == @store.pages.open_pages(class) }
  claim every class, account in @ledger.accounts { account.messages == @store.messages_in(class) }
  claim every class, account in @ledger.accounts {
    account.pages * account.slots_per_page - account.messages == @store.room(class)
  }
  claim every page in 0..@ledger.page_count {
    (@store.pages.state_of(page) == :uncut) == (page >= @ledger.page_count - @ledger.uncut_pages)
  }
  // The page that's being emptied is the donor's, in the transfer that the ledger planned.
  claim if @in_progress is some(current) {
    @ledger.plan is some(plan)
      and plan.donor == current.donor
      and plan.recipient == current.recipient
      and plan.is_urgent == current.is_urgent
      and @store.leaving_page() == current.page
      and current.page < @ledger.page_count
      and @store.pages.state_of(current.page) == :withdrawn(current.donor.class)
  } else {
    @ledger.plan is none and @store.leaving_page() is none
  }
  claim if @in_progress is some(current) {
    current.bytes_copied + @store.backlog().bytes <= @settings.page_size
      and current.messages_moved + @store.backlog().messages <= current.messages_on_page
  }
  // No class really has fewer pages than the caller guaranteed it.
  claim every at, class in @settings.classes {
    @store.pages.open_pages(at) >= class.guaranteed_pages
  }
  // Nothing but storing and removing changes what any handle leads to.
  claim every method except [put, put_reserved, remove] {
    @reads_like(old self) and @store.last_serial == old @store.last_serial
  }
  // Only `step` keeps time or moves pages, and nothing else can set a transfer back.
  claim every pub method except [step] {
    @window_start == old @window_start and @in_progress == old @in_progress
  }
  claim every pub method except [step] {
    every time: MonotonicTime { @keeps_cooling(old self, time) }
  }
  claim every pub method except [step] { 0 <= @steps_left() <= (old self).steps_left() }
  claim every method { @settings == old @settings }
  // A ready slot stays its reservation's until it's used, or the reservation ends.
  claim every method except [put_reserved] { @ledger.keeps_ready_slots(old @ledger) }
  // Nothing else opens, uses or ends a reservation.
  claim every pub method except [reserve, put_reserved, cancel, step] {
    identical(@ledger.reservations, old @ledger.reservations)
  }
  claim every method except [reserve] {
    @ledger.reservations.last_serial == old @ledger.reservations.last_serial
  }

// Reserves all the memory that the allocator will ever use.
pub fn Allocator.new(settings: Config) -> Allocator fails ConfigError {
  claim never panics
  claim succeeds == settings.is_valid()
  claim if succeeds {
    result.settings == settings and result.window_start is none and result.in_progress is none
  }

  claim if succeeds { result.ledger.accounts.all(account => account.is_new()) }
  claim if succeeds {
    result.store.last_serial == 0 and every handle: Handle { result.contents(handle) is none }
  }

  claim if succeeds {
    result.ledger.reservations.last_serial == 0 and result.ledger.reservations.open_count() == 0
  }

  settings.validate()

  var messages = Store.new(settings), page = 0
  for at, class in settings.classes {
    invariant is_cut_up_to(messages, settings, page, at, 0)

    for done in 0..class.guaranteed_pages {
      invariant is_cut_up_to(messages, settings, page, at, done)

      prove settings.classes[..at + 1].sum(each => each.guaranteed_pages) <= settings.page_count
      messages.cut(page, at)
      page += 1
    }
  }

  Allocator {
    classes: ClassIndex.new(settings.classes),
    ledger: Ledger.new(settings),
    store: messages,
    step_bytes: settings.step_bytes,
    step_slots: settings.step_slots,
    window: settings.window,
    settings: proof_only(settings),
  }
}

// Copies a message into a slot of the smallest class that it fits.
pub fn Allocator.put(edit self, message: [u8]) -> Handle fails Refusal {
  claim never allocates
  claim terminates

  // It only panics if a counter has really run out.
  claim never panics except [too_many_refusals, out_of_serials]
  claim before out_of_serials() { old @store.last_serial == u64.max_value() }
  claim before too_many_refusals() {
    any account in (old @ledger).accounts { account.current.refusals == 1 << 56 }
  }

  // The message gets a handle that has never been given out, and no other handle is affected.
  claim if succeeds { @has_stored(old self, message, result) } else { @reads_like(old self) }

  // Only a message that's stored uses up a serial, so they last for 2^64 - 1 messages.
  claim @store.last_serial == old @store.last_serial + Int(succeeds)

  // It's refused only for want of a real slot that isn't reserved, and either way just its own
  // class counts it.
  claim if (old @settings).class_for(message.size) is some(class) {
    succeeds
        == ((old @store).room(class) > (old @ledger).reservations.unused_in(class)
          or old @ledger.uncut_pages > 0)
      and (if succeeds { @store.message(result)?.class == class } else { fails :full })
      and @ledger.only_class_changed(old @ledger, class)
      and @ledger.accounts[class].has_counted_put(
        (old @ledger).accounts[class],
        succeeds,
        @settings.cooling_windows,
      )
  } else {
    fails :too_large and identical(self, old self)
  }

  class = @classes.class_for(message.size) else fail :too_large
  match @ledger.admit(class) {
    :admitted => {}
    :admitted_to_uncut_page(page) => @store.cut(page, class)
    :refused => fail :full
  }

  @store.put(class, message)
}

// Returns the message without copying it, or none if it has been removed.
pub fn Allocator.get(self, handle: Handle) -> [u8]? {
  claim never allocates
  claim never panics
  claim terminates
  claim result == @contents(handle)

  @store.get(handle)
}

// Frees a message's slot. Returns false if it had already been removed.
pub fn Allocator.remove(edit self, handle: Handle) -> Bool {
  claim never allocates
  claim never panics
  claim terminates
  claim result == ((old self).contents(handle) is not none)
  claim @contents(handle) is none and @reads_like_except(old self, handle)
  claim @store.last_serial == old @store.last_serial
  claim if (old @store).message(handle) is some(message) {
    0 <= message.class < @ledger.accounts.size
      and @ledger.only_class_changed(old @ledger, message.class)
      and @ledger.accounts[message.class].has_counted_removal((old @ledger).accounts[message.class])
  } else {
    identical(self, old self)
  }

  class = @store.remove(handle) else return false
  @ledger.release(class)
  true
}

// Sets aside `count` slots in the smallest class that fits `message_size`. Those that it can't have
// at once wait for slots to be freed, or for steps to bring pages. The reservation lasts for the
// rest of the current window, and `life_windows` more. An urgent one may draw pages that are free
// right now, even if their class needed them lately.
pub fn Allocator.reserve(
  edit self,
  message_size: Size,
  count: Positive,
  life_windows: Size,
  is_urgent: Bool = false,
) -> Reservation fails ReserveError {
  spec earlier = old @ledger.reservations
  claim never allocates
  claim terminates
  claim never panics except [out_of_reservation_serials]
  claim before out_of_reservation_serials() { earlier.last_serial == u64.max_value() }

  // It's refused for the first reason that applies, and then nothing changes.
  claim if fails { identical(self, old self) }
  claim if (old @settings).class_for(message_size) is some(class) {
    if earlier.unused_in(class) + count > (old @ledger).most_slots(class) {
      fails :impossible
    } else if earlier.open_count() == @settings.max_reservations {
      fails :too_many
    } else {
      succeeds
        and @ledger.reservations.has_opened(earlier, result, class, count, life_windows, is_urgent)
    }
  } else {
    fails :too_large
  }

  // Just its own class counts it, and takes the uncut pages that it needs.
  claim if succeeds and (old @settings).class_for(message_size) is some(class) {
    @ledger.only_class_changed(old @ledger, class)
      and @ledger.accounts[class].has_counted_reservation(
        (old @ledger).accounts[class],
        count,
        old @ledger.uncut_pages - @ledger.uncut_pages,
        @settings.cooling_windows,
      )
  }

  class = @classes.class_for(message_size) else fail :too_large
  first_uncut = @ledger.first_uncut_page()
  reservation = @ledger.reserve(class, count, life_windows, is_urgent)
  @store.cut_range(first_uncut, @ledger.first_uncut_page(), class)

  // The store has gained just the slots that the ledger counted.
  spec taken = old @ledger.uncut_pages - @ledger.uncut_pages
  spec account = @ledger.accounts[class]
  prove account.slots_per_page == @store.pages.slots_per_page(class)
  prove @store.room(class) == (old @store).room(class) + taken * account.slots_per_page
  prove (old @store).room(class)
    == (account.pages - taken) * account.slots_per_page - account.messages
  reservation
}

// Says how many of a reservation's slots are ready and waiting, or returns none if it has ended.
pub fn Allocator.readiness(self, reservation: Reservation) -> Readiness? {
  claim never allocates
  claim never panics
  claim terminates
  claim if @booking(reservation) is some(booking) {
    result is some(slots)
      and slots.ready == @ready_for(reservation)
      and slots.ready + slots.waiting == booking.unused
  } else {
    result is none
  }

  // No reservation waits while its class has a free slot or a page is uncut.
  claim if result is some(slots) and slots.waiting > 0 and @booking(reservation) is some(booking) {
    @figures(booking.class).free_slots == 0
      and every page in 0..@settings.page_count { @store.pages.state_of(page) != :uncut }
  }

  // The waiting that puts a reservation in line for pages is just what's reported here.
  claim if result is some(slots) and @booking(reservation) is some(booking) {
    (slots.waiting > 0) == @ledger.snapshot().waits(booking)
  }

  @ledger.readiness(reservation)
}

// Copies a message into one of a reservation's ready slots, even if it would fit a smaller class.
pub fn Allocator.put_reserved(edit self, reservation: Reservation, message: [u8]) -> Handle
    fails ReservedPutError {
  claim never allocates
  claim terminates
  claim never panics except [out_of_serials]
  claim before out_of_serials() { old @store.last_serial == u64.max_value() }
  claim @store.last_serial == old @store.last_serial + Int(succeeds)

  // It fails for the first reason that applies, and then nothing changes.
  claim if (old @ledger).reason_to_refuse(reservation, message.size) is some(reason) {
    fails error and error == reason and identical(self, old self)
  } else {
    succeeds and @has_stored(old self, message, result)
  }

  // The message takes one of this reservation's slots, in the reservation's class.
  claim if succeeds {
    (old self).booking(reservation) is some(booking)
      and @store.message(result)?.class == booking.class
      and @ledger.reservations.has_used_slot(old @ledger.reservations, reservation)
      and @ledger.has_unreserved(old @ledger, booking.class, slots: 1, new_messages: 1)
  }

  claim every each: Reservation {
    @ready_for(each) == (old self).ready_for(each) - Int(succeeds and each == reservation)
  }

  class = @ledger.admit_reserved(reservation, message.size)
  @store.put(class, message)
}

// Gives up a reservation's unused slots. Returns false if it had already ended.
pub fn Allocator.cancel(edit self, reservation: Reservation) -> Bool {
  claim never allocates
  claim never panics
  claim terminates
  claim @booking(reservation) is none
  claim if (old self).booking(reservation) is some(booking) {
    result
      and @ledger.reservations.only_changed(old @ledger.reservations, reservation)
      and @ledger.has_unreserved(old @ledger, booking.class, slots: booking.unused, new_messages: 0)
  } else {
    not result and identical(self, old self)
  }

  @ledger.cancel(reservation)
}

// Does a little maintenance: ends the window if it's due, and starts or continues a transfer.
// Call it often. Pages only move between classes here.
pub fn Allocator.step(edit self, now: MonotonicTime) -> Step {
  claim never allocates
  claim never panics
  claim terminates

  // It reports all that it really copies, and keeps to both limits.
  claim result.bytes_copied <= @step_bytes
  claim result.bytes_copied == @store.arena.written.bytes - old @store.arena.written.bytes
  claim Store.evacuate.calls.size <= 1
  claim before Store.evacuate(_, _, max_slots) { max_slots == old @step_slots }

  // A window ends only when it's due. Otherwise just a transfer changes a class's account.
  spec due = (old self).accounts_at(now)
  claim @window_start == (old self).window_start_at(now)
  claim every class, account in @ledger.accounts {
    account.has_counted_transfer(
      due[class],
      has_donated: old @in_progress is none and result.progress.transfer()?.donor.class == class,
      has_received: result.progress is :finished(report) and report.recipient.class == class,
      cooling_windows: @settings.cooling_windows,
    )
  }

  claim @has_aged_reservations(old self, now)

  // So no number of steps can hurry a class's cooling.
  claim every time: MonotonicTime { now > time or @keeps_cooling(old self, time) }

  // With no transfer under way, it chooses whether to begin one, and which. terms/policy.stet has
  // the policy, and the promises that hold whatever the policy is.
  claim if old @in_progress is none {
    state = @snapshot_for_step(old self, now)
    follows_policy(result.progress.plan(), state) and keeps_promises(result.progress.plan(), state)
  }

  // A new transfer takes one of its donor's emptiest pages.
  claim if old @in_progress is none and result.progress.transfer() is some(report) {
    (old self).is_donor_page(report)
  }

  // A transfer is reported until it has finished.
  claim if old @in_progress is some(earlier) {
    result.progress.transfer() is some(report) and report.continues(earlier)
  }

  claim @in_progress == if result.progress is :moving(report) { some(report) } else { none }

  // The report counts the work that was really done.
  claim if result.progress.transfer() is some(report) {
    report.bytes_copied == (old @in_progress?.bytes_copied else 0) + result.bytes_copied
      and report.messages_moved + @store.backlog().messages
        == if old @in_progress is some(earlier) {
          earlier.messages_moved + (old @store).backlog().messages
        } else {
          report.messages_on_page
        }
  } else {
    result.bytes_copied == 0
  }

  // A step that doesn't finish the transfer brings its end nearer.
  claim if result.progress is :moving(report) {
    before = if old @in_progress is none { @step_limit(report) } else { (old self).steps_left() }
    0 <= @steps_left() < before
  }

  @keep_time(now)
  if @in_progress is none { @begin_transfer() }
  spec decided = self

  // Only those two could shorten a cooling period or take a page. The rest can only give one.
  prove every time: MonotonicTime { now > time or decided.keeps_cooling(old self, time) }
  edit current = @in_progress else return Step { progress: :idle, bytes_copied: 0 }
  spec backlog = @store.backlog()
  work = @store.evacuate(@step_bytes, @step_slots)
  current.bytes_copied += work.bytes_copied
  current.messages_moved += work.messages_moved
  if @store.messages_on(current.page) > 0 {
    proof less_work_takes_fewer_steps(
      backlog,
      Backlog { ..backlog, bytes: @settings.page_size },
      @settings,
    )
    return Step { progress: :moving(current), bytes_copied: work.bytes_copied }
  }

  prove every class, account in @ledger.accounts { account.pages == @store.pages.open_pages(class) }
  @store.finish_evacuation(current.recipient.class)

  // The recipient now has a page that the ledger has yet to count.
  prove every class, account in @ledger.accounts {
    @store.pages.open_pages(class) == account.pages + Int(class == current.recipient.class)
  }

  prove every class, account in @ledger.accounts {
    @store.room(class)
      == account.pages * account.slots_per_page
        - account.messages
        + if class == current.recipient.class { account.slots_per_page } else { 0 }
  }

  @ledger.finish_transfer()
  progress = Progress.finished(current)
  @in_progress = none
  prove every time: MonotonicTime { @keeps_cooling(decided, time) }
  Step { progress, bytes_copied: work.bytes_copied }
}

fn Allocator.begin_transfer(edit self) {
  proved require @in_progress is none

  // It passes on the ledger's choice.
  claim follows_policy(@ledger.plan, (old @ledger).snapshot())
  claim keeps_promises(@ledger.plan, (old @ledger).snapshot())

  // The donor loses one page, and no other class is touched.
  claim every class, account in @ledger.accounts {
    account.has_counted_transfer(
      (old @ledger).accounts[class],
      has_donated: @in_progress?.donor.class == class,
      has_received: false,
      cooling_windows: @settings.cooling_windows,
    )
  }

  claim every time: MonotonicTime { @keeps_cooling(old self, time) }

  // It picks the page, and leaves all the work of emptying it.
  claim @store.arena.written == old @store.arena.written
  claim if @in_progress is some(report) {
    (old self).is_donor_page(report)
      and report.messages_on_page == @store.backlog().messages
      and report.messages_moved == 0
      and report.bytes_copied == 0
      and @store.backlog().slots == report.donor.slots_per_page
      and @store.backlog().bytes <= @settings.page_size
  }

  plan = @ledger.begin_transfer() else return

  // Without this step, the claim on the backlog's slots needs a long search.
  prove plan.donor.slots_per_page == @store.pages.slots_per_page(plan.donor.class)
  page = @store.begin_evacuation(plan.donor.class)
  @in_progress = Transfer {
    page,
    donor: plan.donor,
    recipient: plan.recipient,
    is_urgent: plan.is_urgent,
    messages_on_page: @store.messages_on(page),
  }
}

// A long gap between steps is one long window. If it counted as many, all but the first would look
// quiet, whatever had really happened in them.
fn Allocator.keep_time(edit self, now: MonotonicTime) {
  claim @window_start == (old self).window_start_at(now)
  claim identical(@ledger.accounts, (old self).accounts_at(now))
  claim @has_aged_reservations(old self, now)
  claim every time: MonotonicTime { now > time or @keeps_cooling(old self, time) }

  if @window_start is some(start) {
    if now - start < @window { return }
    @ledger.close_window()
  }

  @window_start = now
}

// Says how a class is doing. `class` is a position in the config's list of classes.
pub fn Allocator.figures(self, class: Size) -> Figures {
  require class < @class_count()
  claim never panics
  claim result.class == class and @ledger.accounts[class].is_described_by(result)
  claim result.pages == @store.pages.open_pages(class)
  claim result.messages == @store.messages_in(class)
  claim result.free_slots + result.ready_slots == @store.room(class)
  claim result.ready_slots + result.waiting_slots == @ledger.reservations.unused_in(class)

  @ledger.figures(class)
}

pub fn Allocator.class_count(self) -> Size {
  claim result == @settings.classes.size

  @ledger.accounts.size
}
