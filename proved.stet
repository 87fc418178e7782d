// Laws about several calls. This file is only here for its proofs, and nothing imports it.

import ./ledger { Ledger }

// Everything that an allocator can ask of its ledger.
pub type Event = put(Size) | remove(Size) | close_window | begin_transfer | finish_transfer

// After a transfer, its recipient loses no page until the rest of that window and `cooling_windows`
// more have ended, whatever the traffic does.
pub fn finish_then_carry_on(edit ledger: Ledger, events: [Event]) {
  proved require events.count(event => event is :close_window) <= ledger.cooling_windows
  claim if old ledger.plan is some(plan) {
    ledger.accounts[plan.recipient.class].pages > (old ledger).accounts[plan.recipient.class].pages
  }

  class = (ledger.plan else return).recipient.class
  ledger.finish_transfer()
  for at, event in events {
    invariant ledger.accounts.size == old ledger.accounts.size
    invariant ledger.accounts[class].pages > (old ledger).accounts[class].pages
    invariant ledger.accounts[class].cooling_windows
      > events[at..].count(later => later is :close_window)

    match event {
      :put(other) => _ = ledger.admit(other)
      :remove(other) => ledger.release(other)
      :close_window => ledger.close_window()
      :begin_transfer => _ = ledger.begin_transfer()
      :finish_transfer => ledger.finish_transfer()
    }
  }
}
