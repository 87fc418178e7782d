// Laws about several calls. This file is only here for its proofs, and nothing imports it.

import ./account { Account }
import ./config { max_slot_numbers }
import ./ledger { Ledger }
import ./slabs { Allocator, Config, Handle, Positive, Reservation, Transfer }

pub data Batch { message_size: Size, count: Positive, life_windows: Size, is_urgent: Bool }

// Everything that a caller can do to an allocator.
pub type Call =
  | put(List<u8>)
  | remove(Handle)
  | step(MonotonicTime)
  | reserve(Batch)
  | put_reserved(Reservation, List<u8>)
  | cancel(Reservation)

fn make_call(edit relay: Allocator, call: Call) {
  claim relay.settings == old relay.settings
  claim every handle: Handle {
    if (old relay).has_issued(handle) {
      expected = if call == :remove(handle) { none } else { (old relay).contents(handle) }
      relay.has_issued(handle) and relay.contents(handle) == expected
    }
  }

  claim if call is not :step(_) {
    relay.is_moving() == (old relay).is_moving()
      and relay.is_moving_urgently() == (old relay).is_moving_urgently()
      and 0 <= relay.steps_left() <= (old relay).steps_left()
  }

  claim every until: MonotonicTime {
    (call is :step(now) and now > until) or relay.keeps_cooling(old relay, until)
  }

  claim every reservation: Reservation {
    if (old relay).has_ended(reservation) { relay.has_ended(reservation) }
  }

  claim every reservation: Reservation {
    if (old relay).booking(reservation) is some(earlier) and not relay.has_ended(reservation) {
      relay.booking(reservation)?.class == earlier.class
        and relay.is_urgent(reservation) == earlier.is_urgent
        and relay.ready_for(reservation)
          >= (old relay).ready_for(reservation) - Int(call.stores_through(reservation))
    }
  }

  claim every reservation: Reservation {
    if relay.is_urgent(reservation) { (old relay).is_urgent(reservation) or call.is_urgent() }
  }

  match call {
    :put(message) => _ = relay.put(message) catch _ { return }
    :remove(handle) => _ = relay.remove(handle)
    :step(now) => _ = relay.step(now)
    :reserve(batch) => _ = reserve(edit relay, batch) catch _ { return }
    :put_reserved(reservation, message) => _ = relay.put_reserved(reservation, message) catch _ {
      return
    }
    :cancel(reservation) => _ = relay.cancel(reservation)
  }
}

fn reserve(edit relay: Allocator, batch: Batch) -> Reservation {
  relay.reserve(batch.message_size, batch.count, batch.life_windows, batch.is_urgent)
}

spec fn Call.stores_through(self, reservation: Reservation) -> Bool {
  self is :put_reserved(used, _) and used == reservation
}

spec fn Call.is_urgent(self) -> Bool { self is :reserve(batch) and batch.is_urgent }

// Messages and their handles

// Stores a message in either way.
fn put(edit relay: Allocator, message: [u8], through: Reservation?) -> Handle {
  if through is some(reservation) {
    relay.put_reserved(reservation, message)
  } else {
    relay.put(message)
  }
}

// Whatever calls follow, a handle leads to its own message, byte for byte, until it's removed.
// After that it never leads to anything. Returns whether that was so.
pub fn put_then_carry_on(
  edit relay: Allocator,
  message: [u8],
  through: Reservation?,
  calls: [Call],
) -> Bool {
  claim if succeeds { result }

  handle = put(edit relay, message, through)
  for at, call in calls {
    invariant relay.has_issued(handle)
    invariant relay.contents(handle)
      == if calls[..at].has(:remove(handle)) { none } else { some(message) }

    make_call(edit relay, call)
  }

  if calls.has(:remove(handle)) { relay.get(handle) is none } else { relay.get(handle) == message }
}

// Two messages never get equal handles, however they're stored and whatever calls come between.
// Returns whether they differed.
pub fn put_twice(
  edit relay: Allocator,
  first: [u8],
  calls: [Call],
  second: [u8],
  through: (Reservation?, Reservation?),
) -> Bool {
  claim if succeeds { result }

  earlier = put(edit relay, first, through.0)
  for call in calls {
    invariant relay.has_issued(earlier)

    make_call(edit relay, call)
  }

  put(edit relay, second, through.1) != earlier
}

// Reservations

// Whatever calls come first, a message that fits is stored in a ready slot that they didn't use,
// unless the reservation has ended. Returns false if it's refused.
pub fn carry_on_then_put_reserved(
  edit relay: Allocator,
  reservation: Reservation,
  calls: [Call],
  message: [u8],
) -> Bool {
  proved require relay.fits(reservation, message)
  proved require calls.count(call => call.stores_through(reservation))
    < relay.ready_for(reservation)
  claim result

  for at, call in calls {
    invariant relay.has_ended(reservation)
      or (relay.fits(reservation, message)
        and calls[at..].count(later => later.stores_through(reservation))
          < relay.ready_for(reservation))

    make_call(edit relay, call)
  }

  if relay.readiness(reservation) is none { return true }
  handle = relay.put_reserved(reservation, message) catch _ { return false }
  relay.get(handle) == message
}

// Once a reservation has ended, no call brings it back. Returns false if one does.
pub fn end_then_carry_on(edit relay: Allocator, batch: Batch, calls: [Call]) -> Bool {
  claim if succeeds { result }

  reservation = reserve(edit relay, batch)
  for call in calls {
    invariant relay.has_ended(reservation) or relay.booking(reservation) is not none

    had_ended = relay.readiness(reservation) is none
    make_call(edit relay, call)
    if had_ended and relay.readiness(reservation) is not none { return false }
  }

  true
}

// Two reservations are never equal, whatever calls come between. Returns whether they differed.
pub fn reserve_twice(edit relay: Allocator, first: Batch, calls: [Call], second: Batch) -> Bool {
  claim if succeeds { result }

  earlier = reserve(edit relay, first)
  for call in calls {
    invariant relay.has_ended(earlier) or relay.booking(earlier) is not none

    make_call(edit relay, call)
  }

  reserve(edit relay, second) != earlier
}

// Urgency

// A program that never reserves urgently never sees an urgent transfer. Returns false if it does.
pub fn carry_on_without_urgency(settings: Config, calls: [Call]) -> Bool {
  proved require not calls.any(call => call.is_urgent())
  claim if succeeds { result }

  var relay = Allocator.new(settings)
  for call in calls {
    invariant not relay.is_moving_urgently()
    invariant every reservation: Reservation { not relay.is_urgent(reservation) }

    if call is :step(now) {
      match relay.step(now).progress {
        :moving(transfer) | :finished(transfer) if transfer.is_urgent => return false
        else => {}
      }
    } else {
      make_call(edit relay, call)
    }
  }

  true
}

// No step is idle while an urgent reservation waits, and a class that may lose a page has a page's
// worth of free slots. Returns false if one is.
pub fn step_while_urgent(
  edit relay: Allocator,
  now: MonotonicTime,
  reservation: Reservation,
  class: Size,
) -> Bool {
  proved require relay.is_urgent(reservation) and class < relay.class_count()
  claim result

  if relay.step(now).progress is not :idle { return true }
  slots = relay.readiness(reservation) else return true
  other = relay.figures(class)
  slots.waiting == 0
    or other.pages == other.guaranteed_pages
    or other.cooling_windows > 0
    or other.free_slots < other.slots_per_page
}

// Cooling

// For `cooling_windows` times `window` by the caller's clock, no call takes a page from a
// transfer's recipient, however many steps are made. So stepping often can't hurry cooling, which
// the law by windows doesn't show. Returns false if a call takes one.
pub fn cool_by_the_clock(
  edit relay: Allocator,
  now: MonotonicTime,
  calls: [Call],
  until: MonotonicTime,
) -> Bool {
  proved require (until - now).micros()
    <= relay.settings.cooling_windows * relay.settings.window.micros()
  proved require every call in calls {
    if call is :step(later) { later <= until }
  }

  claim result

  :finished(transfer) = relay.step(now).progress else return true
  class = transfer.recipient.class
  for call in calls {
    invariant relay.cools_past(class, until)

    pages = relay.figures(class).pages
    make_call(edit relay, call)
    if relay.figures(class).pages < pages { return false }
  }

  true
}

// Everything that an allocator can ask of its ledger. A Call doesn't show whether a step ends a
// window, but here that's an event of its own, so a law can count the windows.
pub type LedgerEvent =
  | put(Size)
  | remove(Size)
  | close_window
  | begin_transfer
  | finish_transfer
  | reserve(Size, Batch)
  | put_reserved(Reservation, Size)
  | cancel(Reservation)

// After a transfer, its recipient loses no page until the rest of that window and `cooling_windows`
// more have ended, whatever the traffic does. The law by the clock says nothing once its time is
// up. This one holds however long the windows take, as they may when steps are far apart.
pub fn cool_by_windows(edit ledger: Ledger, events: [LedgerEvent]) {
  proved require events.count(event => event is :close_window) <= ledger.cooling_windows
  claim if old ledger.plan is some(plan) {
    ledger.accounts[plan.recipient.class].pages > (old ledger).accounts[plan.recipient.class].pages
  }

  class = (ledger.plan else return).recipient.class
  ledger.finish_transfer()
  for at, event in events {
    // The class still has its new page, since it has more windows to cool than are left to end.
    invariant ledger.accounts[class].pages > (old ledger).accounts[class].pages
    invariant ledger.accounts[class].cooling_windows
      > events[at..].count(later => later is :close_window)

    match event {
      :put(other) => _ = ledger.admit(other)
      :remove(other) => ledger.release(other)
      :close_window => ledger.close_window()
      :begin_transfer => _ = ledger.begin_transfer()
      :finish_transfer => ledger.finish_transfer()
      :reserve(other, batch) => {
        _ = ledger.reserve(other, batch.count, batch.life_windows, batch.is_urgent) catch _ {
          continue
        }
      }
      :put_reserved(reservation, size) => _ = ledger.admit_reserved(reservation, size) catch _ {
        continue
      }
      :cancel(reservation) => _ = ledger.cancel(reservation)
    }
  }
}

// How long a transfer takes

// No traffic can hold a transfer up. This counts the steps from the one that begins it, until one
// says that it has finished.
pub fn count_steps_to_finish(
  edit relay: Allocator,
  now: MonotonicTime,
  calls: [Call],
) -> (Transfer, Int)? {
  proved require not relay.is_moving()
  claim if result is some((transfer, steps)) { steps <= relay.step_limit(transfer) }

  :moving(transfer) = relay.step(now).progress else return none
  var steps = 1
  for call in calls {
    invariant relay.is_moving() and 0 <= relay.steps_left() <= relay.step_limit(transfer) - steps

    if call is :step(later) {
      if relay.step(later).progress is :finished(_) { break }
      steps += 1
    } else {
      make_call(edit relay, call)
    }
  }

  (transfer, steps)
}

// Bursts and backlogs

// Offers each of some messages once, and returns how many were stored.
fn offer(edit account: Account, count: Size) -> Size {
  proved require account.reserved == 0
  claim result == min(count, (old account).free_slots())
  claim has_counted_offer(account, old account, count)

  var stored = 0
  for offered in 0..count {
    invariant stored == account.messages - old account.messages
    invariant has_counted_offer(account, old account, offered)

    if account.admit() { stored += 1 }
  }

  stored
}

// The messages that didn't fit are one row of refusals, which goes on from the last if none did.
spec fn has_counted_offer(account: Account, before: Account, count: Int) -> Bool {
  stored = min(count, before.free_slots())
  row = count - stored + if stored == 0 { before.refusals_in_row } else { 0 }
  account.messages == before.messages + stored
    and account.refusals_in_row == row
    and account.current.demand
      == max(before.current.demand, if stored < count { account.messages + row } else { 0 })
    and account.history == before.history
    and account.pages == before.pages
    and account.slots_per_page == before.slots_per_page
    and account.reserved == 0
}

// A burst is offered to a class and delivered, some windows end, and some pages arrive. While the
// burst is recent, the class starves until it has room for another like it, or has doubled.
pub fn burst_then_grow(edit account: Account, count: Size, windows: Size, pages: Size) {
  proved require account.reserved == 0 and windows <= account.history.size
  proved require (account.pages + pages) * account.slots_per_page <= max_slot_numbers
  spec before = old account
  spec enough = min(before.messages + count, max(2 * before.pages, 1) * before.slots_per_page)
  claim account.is_starving() or account.pages * account.slots_per_page >= enough

  stored = offer(edit account, count)
  spec burst = account.current
  for _ in 0..stored { account.release() }
  for ended in 0..windows {
    invariant (account.history + [account.current])[account.history.size - ended] == burst

    account.close_window()
  }

  for arrived in 0..pages {
    invariant account.pages == before.pages + arrived

    account.receive_page(cooling_windows: 0)
  }
}

// What can happen to a class while its backlog is retried as README.md advises.
pub type Turn = retry_one_if_free | retry_in_new_window(Size) | close_window | draw_page

// Those retries draw no page once the class has more slots than its messages and backlog need.
pub fn offer_then_retry(edit account: Account, backlog: Size, turns: [Turn]) {
  proved require account.reserved == 0 and account.recent_refusals() == 0
  proved require account.messages + backlog + account.slots_per_page <= max_slot_numbers
  spec needed = old account.messages + backlog
  claim account.pages <= max(old account.pages, needed / account.slots_per_page + 1)

  var left = backlog - offer(edit account, backlog)
  for turn in turns {
    invariant account.messages + left == needed and left >= 0 and account.reserved == 0
    invariant every window in account.history + [account.current] { window.demand <= needed }

    match turn {
      :retry_one_if_free => if account.free_slots() > 0 {
        left -= offer(edit account, min(left, 1))
      }
      :retry_in_new_window(count) => {
        account.close_window()
        left -= offer(edit account, min(left, count))
      }
      :close_window => account.close_window()
      :draw_page => if account.shortfall() > 0 { account.receive_page(cooling_windows: 0) }
    }
  }
}
