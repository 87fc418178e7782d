// Decides which class has how many pages, from counts alone.

part proofs/ledger, terms/ledger, terms/policy

import ./account { Account, Figures, too_many_refusals }
import ./config { Config, Positive, max_slot_numbers, every_slot_has_a_number }
import ./errors { ReserveError, ReservedPutError }
import ./reservations {
  Booking, Reservation, Reservations, every_booking_has_a_reservation, newest_is_last,
  out_of_reservation_serials, queues_are_in_order,
}

pub type Ledger {
  pub readonly accounts: List<Account>,
  pub readonly reservations: Reservations,
  pub readonly page_count: Size,
  // How many pages are guaranteed to no class.
  unguaranteed_pages: Size,
  // Pages that no class has had yet. These are always the last ones.
  pub readonly uncut_pages: Size,
  // One page at a time is on its way between classes, and meanwhile it counts for neither.
  pub readonly plan: Plan? = none,
  pub readonly cooling_windows: Size,
  pub readonly headroom_percent: u16,
}
  // No page is lost or counted twice.
  claim @accounts.sum(account => account.pages) + @uncut_pages + Int(@plan is not none)
    == @page_count
  claim @uncut_pages <= @page_count
  claim @accounts.sum(account => account.guaranteed_pages) + @unguaranteed_pages == @page_count
  // Only open reservations hold slots, or wait for them.
  claim every class, account in @accounts { account.reserved == @reservations.unused_in(class) }
  claim every booking in @reservations.entries {
    booking.unused == 0 or booking.class < @accounts.size
  }
  // No reservation waits while a page is uncut.
  claim @uncut_pages == 0 or every account in @accounts { not account.is_overbooked() }
  claim every account in @accounts { @page_count * account.slots_per_page <= max_slot_numbers }
  claim every account in @accounts { account.cooling_windows <= @cooling_windows + 1 }
  claim if @plan is some(plan) {
    plan.donor.class < @accounts.size and plan.recipient.class < @accounts.size
  }
  claim every method { @has_settings_of(old self) }
  claim every method except [admit_reserved] { @keeps_ready_slots(old self) }

// The two classes' figures at the moment when a transfer was decided.
pub data Plan { donor: Figures, recipient: Figures, is_urgent: Bool = false }

pub type Admission = admitted | admitted_to_uncut_page(Size) | refused

// A reservation's unused slots. A message can be stored in one as soon as it's ready.
pub data Readiness { ready: Size, waiting: Size }

// Each class starts with its guaranteed pages.
pub fn Ledger.new(config: Config) -> Ledger {
  proved require config.is_valid()
  claim result.has_settings_in(config) and result.plan is none
  claim result.uncut_pages
    == config.page_count - config.classes.sum(class => class.guaranteed_pages)
  claim every account in result.accounts { account.is_new() }
  claim result.reservations.last_serial == 0 and result.reservations.open_count() == 0

  proof every_slot_has_a_number(config)
  accounts = config.classes.map(class => Account.new(class, config))

  // An importer's proof needs this step, even if this package's own doesn't.
  prove accounts.sum(account => account.pages)
    == config.classes.sum(class => class.guaranteed_pages)
  uncut_pages = config.page_count - accounts.sum(account => account.pages)
  Ledger {
    accounts,
    reservations: Reservations.new(config.max_reservations),
    page_count: config.page_count,
    unguaranteed_pages: uncut_pages,
    uncut_pages,
    cooling_windows: config.cooling_windows,
    headroom_percent: config.headroom_percent,
  }
}

pub fn Ledger.first_uncut_page(self) -> Size { @page_count - @uncut_pages }

pub fn Ledger.admit(edit self, class: Size) -> Admission {
  require class < @accounts.size

  // A message is refused only if its class is full and there's no uncut page left.
  spec before = old @accounts[class]
  claim (result is :refused) == (before.is_full() and old @uncut_pages == 0)
  claim (result is :admitted) == not before.is_full()
  claim if result is :admitted_to_uncut_page(page) { page == @page_count - old @uncut_pages }
  claim @uncut_pages == old @uncut_pages - Int(result is :admitted_to_uncut_page(_))
  claim @accounts[class].has_counted_put(before, result is not :refused, @cooling_windows)
  claim @only_class_changed(old self, class)
  claim never panics except [too_many_refusals]

  proof queues_are_in_order(@reservations)
  edit account = @accounts[class]
  var admission = Admission.admitted
  if account.free_slots() == 0 and @uncut_pages > 0 {
    admission = :admitted_to_uncut_page(@page_count - @uncut_pages)
    @uncut_pages -= 1
    account.receive_page(@cooling_windows)
  }

  if account.admit() { admission } else { :refused }
}

pub fn Ledger.release(edit self, class: Size) {
  spec before = old @accounts[class]
  claim @accounts[class].has_counted_removal(before)
  claim @only_class_changed(old self, class)

  @accounts[class].release()
}

// Opens a reservation, and gives its class the uncut pages that it needs.
pub fn Ledger.reserve(
  edit self,
  class: Size,
  count: Positive,
  life_windows: Size,
  is_urgent: Bool = false,
) -> Reservation fails ReserveError {
  require class < @accounts.size

  spec before = old @accounts[class]
  claim never panics except [out_of_reservation_serials]
  claim before out_of_reservation_serials() { old @reservations.last_serial == u64.max_value() }
  claim terminates
  claim if before.reserved + count > (old self).most_slots(class) {
    fails :impossible
  } else if (old @reservations).open_count() == @reservations.entries.size {
    fails :too_many
  } else {
    succeeds
      and @reservations.has_opened(old @reservations, result, class, count, life_windows, is_urgent)
  }

  claim if succeeds {
    @only_class_changed(old self, class)
      and @accounts[class].has_counted_reservation(
        before,
        count,
        old @uncut_pages - @uncut_pages,
        @cooling_windows,
      )
  } else {
    identical(self, old self)
  }

  edit account = @accounts[class]
  most_slots = (account.guaranteed_pages + @unguaranteed_pages) * account.slots_per_page
  if account.reserved + count > most_slots { fail :impossible }
  reservation = @reservations.open(class, count, life_windows, is_urgent) else fail :too_many

  account.reserve(count)
  while account.waiting_slots() > 0 and @uncut_pages > 0 {
    invariant account.has_counted_reservation(
      before,
      count,
      old @uncut_pages - @uncut_pages,
      @cooling_windows,
    )

    @uncut_pages -= 1
    account.receive_page(@cooling_windows)
  }

  reservation
}

// Returns none if the reservation has ended.
pub fn Ledger.readiness(self, reservation: Reservation) -> Readiness? {
  claim never panics
  claim if @reservations.booking(reservation) is some(open) {
    result is some(slots)
      and slots.ready == @ready_for(reservation)
      and slots.ready + slots.waiting == open.unused
  } else {
    result is none
  }

  claim if @reservations.booking(reservation) is some(open)
      and result is some(slots)
      and slots.waiting > 0 {
    @accounts[open.class].is_overbooked()
  }

  booking = try @reservations.find(reservation)
  ready = @ready_slots_of(booking)
  Readiness { ready, waiting: booking.unused - ready }
}

// A class's empty slots go to its oldest reservations first.
fn Ledger.ready_slots_of(self, booking: Booking) -> Size {
  proved require booking.class < @accounts.size

  ahead = @reservations.slots_before(booking.class, booking.serial)
  left_over = @accounts[booking.class].empty_slots() - ahead
  left_over.clamp(0, booking.unused)
}

// Uses up one of a reservation's ready slots for a message of this size, and returns its class.
pub fn Ledger.admit_reserved(edit self, reservation: Reservation, size: Size) -> Size
    fails ReservedPutError {
  claim never panics
  claim if (old self).reason_to_refuse(reservation, size) is some(reason) {
    fails error and error == reason and identical(self, old self)
  } else {
    succeeds
      and (old @reservations).booking(reservation)?.class == result
      and @reservations.has_used_slot(old @reservations, reservation)
      and @has_unreserved(old self, result, slots: 1, new_messages: 1)
  }

  claim every each: Reservation {
    @ready_for(each) == (old self).ready_for(each) - Int(succeeds and each == reservation)
  }

  proof queues_are_in_order(@reservations)
  booking = @reservations.find(reservation) else fail :ended
  if size > @accounts[booking.class].slot_size { fail :too_large }
  if @ready_slots_of(booking) == 0 { fail :not_ready }

  @reservations.use_slot(reservation)
  @accounts[booking.class].admit_reserved()
  booking.class
}

pub fn Ledger.cancel(edit self, reservation: Reservation) -> Bool {
  claim never panics
  claim @reservations.booking(reservation) is none
  claim if (old @reservations).booking(reservation) is some(ended) {
    result
      and @reservations.only_changed(old @reservations, reservation)
      and @has_unreserved(old self, ended.class, slots: ended.unused, new_messages: 0)
  } else {
    not result and identical(self, old self)
  }

  booking = @reservations.cancel(reservation) else return false
  @accounts[booking.class].unreserve(booking.unused)
  true
}

pub fn Ledger.close_window(edit self) {
  claim @reservations.has_aged(old @reservations)
  claim @accounts.size == old @accounts.size and every class, account in @accounts {
    identical(account, (old self).account_in_next_window(class))
  }

  for class, edit account in @accounts {
    // Most classes have reserved nothing, so the reservations needn't be searched for them.
    if account.reserved > 0 { account.unreserve(@reservations.expiring_slots(class)) }
    account.close_window()
  }

  // The accounts have already let go of the slots that are about to expire.
  prove every class, account in @accounts {
    account.reserved == @reservations.unused_in(class) - @reservations.expiring_in(class)
  }

  @reservations.close_window()
}

pub fn Ledger.figures(self, class: Size) -> Figures {
  require class < @accounts.size
  claim never panics

  @accounts[class].figures(class)
}

// Takes a page from the most comfortable class, for the reservation that's first in line or else
// the largest shortfall. If no class is comfortable, an urgent reservation may still draw a page.
pub fn Ledger.begin_transfer(edit self) -> Plan? {
  require @plan is none

  spec before = old @accounts
  claim never panics
  claim @plan == result
  claim follows_policy(result, (old self).snapshot())
  claim keeps_promises(result, (old self).snapshot())

  // The donor loses one page, and no other class is touched.
  claim @accounts.size == before.size and every class, account in @accounts {
    if result is some(plan) and class == plan.donor.class {
      account.has_counted_transfer(
        before[class],
        has_donated: true,
        has_received: false,
        cooling_windows: @cooling_windows,
      )
    } else {
      identical(account, before[class])
    }
  }

  proof overbooked_classes_wait(self)
  proof every_booking_has_a_reservation(@reservations)
  plan = @ordinary_plan() else try @urgent_plan()
  @plan = plan
  @accounts[plan.donor.class].donate_page()
  plan
}

fn Ledger.ordinary_plan(self) -> Plan? {
  claim (result is not none) == @snapshot().calls_for_transfer()
  claim if result is some(plan) { not plan.is_urgent and plan.is_justified(@snapshot()) }

  proof overbooked_classes_wait(self)
  if not @accounts.any(account => account.needs_page()) { return none }
  donor = try @most_comfortable()
  recipient = @first_waiting_class() else try @largest_shortfall()
  Plan { donor: @figures(donor), recipient: @figures(recipient) }
}

fn Ledger.urgent_plan(self) -> Plan? {
  proved require not @snapshot().calls_for_transfer()
  claim (result is not none) == @snapshot().calls_for_urgent_transfer()
  claim if result is some(plan) { plan.is_urgent and plan.is_justified(@snapshot()) }

  proof overbooked_classes_wait(self)
  if @reservations.urgent_count == 0 { return none }
  donor = try @most_free()
  recipient = try @first_urgent_class()
  Plan { donor: @figures(donor), recipient: @figures(recipient), is_urgent: true }
}

// Gives the page to its recipient, whose cooling period starts now.
pub fn Ledger.finish_transfer(edit self) {
  require @plan is not none
  claim never panics
  claim @plan is none
  claim if old @plan is some(plan) {
    @accounts[plan.recipient.class].has_counted_transfer(
      (old @accounts)[plan.recipient.class],
      has_donated: false,
      has_received: true,
      cooling_windows: @cooling_windows,
    ) and @only_class_changed(old self, plan.recipient.class)
  }

  plan = @plan.take() else panic("a transfer is under way")
  @accounts[plan.recipient.class].receive_page(@cooling_windows)
}

// Picks the class of the reservation that's first in line.
fn Ledger.first_waiting_class(self) -> Size? {
  claim result == @snapshot().first_in_line()?.class

  // Looking for an urgent one first saves comparing the classes that have none.
  if @first_urgent_class() is some(class) { return class }

  proof overbooked_classes_wait(self)
  var chosen: Size? = none
  for class, account in @accounts {
    invariant if chosen is some(best) { best < class and @accounts[best].is_overbooked() }
    invariant every other in @reservations.entries {
      if other.class < class and @snapshot().waits(other) {
        chosen is some(best) and @is_no_later(best, other)
      }
    }

    if account.waiting_slots() > 0 { chosen = @earlier_in_line(class, chosen) }
  }

  chosen
}

// Picks the class of the reservation that's first in line, if that one is urgent.
fn Ledger.first_urgent_class(self) -> Size? {
  claim if @snapshot().first_in_line() is some(first) and first.is_urgent {
    result == first.class
  } else {
    result is none
  }

  proof overbooked_classes_wait(self)
  var chosen: Size? = none
  for class, account in @accounts {
    invariant if chosen is some(best) {
      best < class
        and @accounts[best].is_overbooked()
        and @snapshot().first_in_line()?.is_urgent == true
    }

    invariant every other in @reservations.entries {
      if other.class < class and other.is_urgent and @snapshot().waits(other) {
        chosen is some(best) and @is_no_later(best, other)
      }
    }

    if account.waiting_slots() > 0 and @reservations.has_urgent_past(class, account.empty_slots()) {
      chosen = @earlier_in_line(class, chosen)
    }
  }

  chosen
}

// Picks between two classes whose reservations wait. That takes a search, which a class with no
// rival is spared.
fn Ledger.earlier_in_line(self, class: Size, rival: Size?) -> Size {
  proved require class < @accounts.size and @accounts[class].is_overbooked()
  proved require if rival is some(other) { other < class and @accounts[other].is_overbooked() }
  claim result == class or result == rival
  claim every booking in @reservations.entries {
    if (booking.class == class and @snapshot().waits(booking))
        or (rival is some(other) and @is_no_later(other, booking)) {
      @is_no_later(result, booking)
    }
  }

  other = rival else return class
  if @first_waiting_in(other).goes_before(@first_waiting_in(class)) { other } else { class }
}

fn Ledger.first_waiting_in(self, class: Size) -> Booking {
  proved require class < @accounts.size and @accounts[class].is_overbooked()

  @reservations.first_past(class, @accounts[class].empty_slots())
}

// Picks the class whose refusals call for the most slots. A tie goes to the smaller class.
fn Ledger.largest_shortfall(self) -> Size? {
  claim (result is not none) == @accounts.any(account => account.slots_short() > 0)
  claim if result is some(class) { is_neediest(@accounts, class) }

  class = try @accounts.find_max_by(account => account.shortfall())
  if @accounts[class].shortfall() > 0 { class } else { none }
}

// Picks the donor with the most whole pages to spare. A tie goes to the smaller class.
fn Ledger.most_comfortable(self) -> Size? {
  claim (result is not none) == @accounts.any(account => account.is_comfortable(@headroom_percent))
  claim if result is some(class) {
    class < @accounts.size and @accounts[class].is_comfortable(@headroom_percent)
  }

  claim if result is some(class) { is_best_donor(@accounts, class, @headroom_percent) }

  var chosen: Size? = none, largest = 0
  for class, account in @accounts {
    invariant every other in 0..class {
      if @accounts[other].is_comfortable(@headroom_percent) {
        chosen is some(best) and outranks(largest, best, @accounts[other].spare_pages(), other)
      }
    }

    invariant if chosen is some(best) {
      best < class
        and largest == @accounts[best].spare_pages()
        and @accounts[best].is_comfortable(@headroom_percent)
    }

    if not account.can_donate(@headroom_percent) { continue }
    spare_pages = account.spare_slots() / account.slots_per_page
    if chosen is none or spare_pages > largest { (chosen, largest) = (class, spare_pages) }
  }

  chosen
}

// Picks the urgent donor with the most whole pages free. A tie goes to the smaller class.
fn Ledger.most_free(self) -> Size? {
  claim (result is not none) == @accounts.any(account => account.has_page_free())
  claim if result is some(class) { is_best_urgent_donor(@accounts, class) }

  class = try @accounts.find_max_by(account => account.urgent_offer())
  if @accounts[class].urgent_offer() > 0 { class } else { none }
}
