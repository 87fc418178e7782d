// Laws about several calls. This file is only here for its proofs, and nothing imports it.

import ./ledger { Ledger }
import ./slabs { Allocator, Handle, Transfer }

// Everything that a caller can do to an allocator.
pub type Call = put(List<u8>) | remove(Handle) | step(MonotonicTime)

fn make_call(edit relay: Allocator, call: Call) {
  claim relay.settings == old relay.settings
  claim every handle: Handle {
    if (old relay).has_issued(handle) {
      expected = if call == :remove(handle) { none } else { (old relay).contents(handle) }
      relay.has_issued(handle) and relay.contents(handle) == expected
    }
  }

  claim if call is not :step(_) {
    relay.is_moving() == (old relay).is_moving()
      and 0 <= relay.steps_left() <= (old relay).steps_left()
  }

  claim every until: MonotonicTime {
    (call is :step(now) and now > until) or relay.keeps_cooling(old relay, until)
  }

  match call {
    :put(message) => _ = relay.put(message) catch _ { return }
    :remove(handle) => _ = relay.remove(handle)
    :step(now) => _ = relay.step(now)
  }
}

// Whatever calls follow, a handle leads to its own message, byte for byte, until it's removed.
// After that it never leads to anything. Returns whether that was so.
pub fn put_then_carry_on(edit relay: Allocator, message: [u8], calls: [Call]) -> Bool {
  claim if succeeds { result }

  handle = relay.put(message)
  for at, call in calls {
    invariant relay.has_issued(handle)
    invariant relay.contents(handle)
      == if calls[..at].has(:remove(handle)) { none } else { some(message) }

    make_call(edit relay, call)
  }

  if calls.has(:remove(handle)) { relay.get(handle) is none } else { relay.get(handle) == message }
}

// Two `put`s never return equal handles, whatever the messages are and whatever calls come between.
// Returns whether they differed.
pub fn put_twice(edit relay: Allocator, first: [u8], calls: [Call], second: [u8]) -> Bool {
  claim if succeeds { result }

  earlier = relay.put(first)
  for call in calls {
    invariant relay.has_issued(earlier)

    make_call(edit relay, call)
  }

  relay.put(second) != earlier
}

// For `cooling_windows` times `window` by the caller's clock, no call takes a page from a
// transfer's recipient, however many steps are made. Returns false if one does.
pub fn step_then_carry_on(
  edit relay: Allocator,
  now: MonotonicTime,
  calls: [Call],
  until: MonotonicTime,
) -> Bool {
  proved require (until - now).micros()
    <= relay.settings.cooling_windows * relay.settings.window.micros()
  proved require every call in calls {
    if call is :step(later) { later <= until }
  }

  claim result

  :finished(transfer) = relay.step(now).progress else return true
  class = transfer.recipient.class
  for call in calls {
    invariant relay.cools_past(class, until)

    pages = relay.figures(class).pages
    make_call(edit relay, call)
    if relay.figures(class).pages < pages { return false }
  }

  true
}

// No traffic can hold a transfer up. This counts the steps from the one that begins it, until one
// says that it has finished.
pub fn count_steps_to_finish(
  edit relay: Allocator,
  now: MonotonicTime,
  calls: [Call],
) -> (Transfer, Int)? {
  proved require not relay.is_moving()
  claim if result is some((transfer, steps)) { steps <= relay.step_limit(transfer) }

  :moving(transfer) = relay.step(now).progress else return none
  var steps = 1
  for call in calls {
    invariant relay.is_moving() and 0 <= relay.steps_left() <= relay.step_limit(transfer) - steps

    if call is :step(later) {
      if relay.step(later).progress is :finished(_) { break }
      steps += 1
    } else {
      make_call(edit relay, call)
    }
  }

  (transfer, steps)
}

// Everything that an allocator can ask of its ledger.
pub type Event = put(Size) | remove(Size) | close_window | begin_transfer | finish_transfer

// After a transfer, its recipient loses no page until the rest of that window and `cooling_windows`
// more have ended, whatever the traffic does.
pub fn finish_then_carry_on(edit ledger: Ledger, events: [Event]) {
  proved require events.count(event => event is :close_window) <= ledger.cooling_windows
  claim if old ledger.plan is some(plan) {
    ledger.accounts[plan.recipient.class].pages > (old ledger).accounts[plan.recipient.class].pages
  }

  class = (ledger.plan else return).recipient.class
  ledger.finish_transfer()
  for at, event in events {
    // The class still has its new page, since it has more windows to cool than are left to end.
    invariant ledger.accounts[class].pages > (old ledger).accounts[class].pages
    invariant ledger.accounts[class].cooling_windows
      > events[at..].count(later => later is :close_window)

    match event {
      :put(other) => _ = ledger.admit(other)
      :remove(other) => ledger.release(other)
      :close_window => ledger.close_window()
      :begin_transfer => _ = ledger.begin_transfer()
      :finish_transfer => ledger.finish_transfer()
    }
  }
}
