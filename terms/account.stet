// The figures and the policy as the claims state them, window by window. None of this is compiled.

part of account

// Only one value of each figure passes this test.
pub spec fn Account.is_described_by(self, figures: Figures) -> Bool {
  recent = @history + [@current]
  figures.slot_size == @slot_size
    and figures.slots_per_page == @slots_per_page
    and figures.pages == @pages
    and figures.guaranteed_pages == @guaranteed_pages
    and figures.messages == @messages
    and figures.cooling_windows == @cooling_windows
    and figures.messages + figures.ready_slots + figures.free_slots == @pages * @slots_per_page
    and figures.peak_messages + figures.ready_slots + figures.spare_slots
      == @pages * @slots_per_page
    and figures.ready_slots + figures.waiting_slots == @reserved
    and min(figures.free_slots, figures.waiting_slots) == 0
    and recent.all(window => window.refusals <= figures.refusals)
    and recent.any(window => window.refusals == figures.refusals)
    and recent.all(window => window.peak_messages <= figures.peak_messages)
    and recent.any(window => window.peak_messages == figures.peak_messages)
    and recent.all(window => window.demand <= figures.demand)
    and recent.any(window => window.demand == figures.demand)
}

pub spec fn Account.is_starving(self) -> Bool {
  recent = @history + [@current]
  slots = @ordinary_slots()
  @is_overbooked()
    or (recent.any(window => window.refusals > 0)
      and (@is_full() or recent.any(window => window.demand > slots))
      and recent.any(window => slots < max(2 * window.peak_messages, @slots_per_page)))
}

// Its pages can't hold both its messages and all that's reserved. That's so exactly if one of its
// reservations waits, as `overbooked_classes_wait` proves.
pub spec fn Account.is_overbooked(self) -> Bool { @messages + @reserved > @pages * @slots_per_page }

// The slots that hold a message, or that an ordinary one could take.
pub spec fn Account.ordinary_slots(self) -> Int {
  max(@pages * @slots_per_page - @reserved, @messages)
}

pub spec fn Account.is_full(self) -> Bool { @messages + @reserved >= @pages * @slots_per_page }

// Apart from ready slots, it has less than a page of them, or recently filled more than half at
// once.
pub spec fn Account.has_used_its_pages(self) -> Bool {
  @ordinary_slots() < @slots_per_page or any window in @history + [@current] {
    window.peak_messages > @ordinary_slots() - window.peak_messages
  }
}

// It recently refused a message, and it would refuse the next.
pub spec fn Account.is_turning_messages_away(self) -> Bool {
  @is_full() and any window in @history + [@current] { window.refusals > 0 }
}

pub spec fn Account.is_comfortable(self, headroom_percent: Int) -> Bool {
  @pages > @guaranteed_pages and @cooling_windows == 0 and every window in @history + [@current] {
    window.refusals == 0
      and window.peak_messages * (100 + headroom_percent)
        <= (@ordinary_slots() - @slots_per_page) * 100
  }
}

// It could lose a page right now, and break no promise.
pub spec fn Account.has_page_free(self) -> Bool {
  @pages > @guaranteed_pages
    and @cooling_windows == 0
    and @messages + @reserved <= (@pages - 1) * @slots_per_page
}

// What the ledger ranks recipients and donors by.
pub spec fn Account.slots_short(self) -> Int {
  demand = if @recent_refusals() > 0 { max(@recent_demand(), @messages + 1) } else { @messages }
  slots_wanted = min(demand, max(2 * @recent_peak(), @slots_per_page))
  max(slots_wanted - @ordinary_slots(), 0)
}

pub spec fn Account.spare_pages(self) -> Int {
  (@ordinary_slots() - @recent_peak()) / @slots_per_page
}

pub spec fn Account.free_pages(self) -> Int { (@ordinary_slots() - @messages) / @slots_per_page }

// The account as it would be if the current window ended now, along with this many reserved slots.
pub spec fn Account.in_next_window(self, expired_slots: Int) -> Account {
  require 0 <= expired_slots <= @reserved

  history = @history[1..] + [@current]
  Account {
    ..self,
    reserved: @reserved - expired_slots,
    history,
    worst: worst_of(history),
    current: Window { refusals: 0, peak_messages: @messages, demand: 0 },
    refusals_in_row: 0,
    cooling_windows: max(@cooling_windows - 1, 0),
  }
}

pub spec fn Account.is_new(self) -> Bool {
  @pages == @guaranteed_pages
    and @messages == 0
    and @reserved == 0
    and @cooling_windows == 0
    and @refusals_in_row == 0
    and every window in @history + [@current] { window == Window {} }
}

// Each of the terms below names just the fields that change, and `identical` keeps all the others.

// A class that's full can only store a message by taking an uncut page, which makes it cool.
pub spec fn Account.has_counted_put(
  self,
  before: Account,
  is_stored: Bool,
  cooling_windows: Int,
) -> Bool {
  took_page = is_stored and before.is_full()
  identical(self, Account {
    ..before,
    messages: @messages,
    current: @current,
    refusals_in_row: @refusals_in_row,
    pages: @pages,
    cooling_windows: @cooling_windows,
  })
    and @messages == before.messages + Int(is_stored)
    and @current.refusals == before.current.refusals + Int(not is_stored)
    and @current.peak_messages == max(before.current.peak_messages, @messages)
    and @has_counted_demand(before, is_stored)
    and @pages == before.pages + Int(took_page)
    and @cooling_windows == if took_page { cooling_windows + 1 } else { before.cooling_windows }
}

// An ordinary message ends the row of refusals if it's stored, and otherwise adds to it.
spec fn Account.has_counted_demand(self, before: Account, is_stored: Bool) -> Bool {
  if is_stored {
    @refusals_in_row == 0 and @current.demand == before.current.demand
  } else {
    @refusals_in_row == before.refusals_in_row + 1
      and @current.demand == max(before.current.demand, @messages + @refusals_in_row)
  }
}

pub spec fn Account.has_counted_removal(self, before: Account) -> Bool {
  identical(self, Account { ..before, messages: @messages }) and @messages == before.messages - 1
}

// A reservation takes no more uncut pages than it needs, and taking any makes its class cool.
pub spec fn Account.has_counted_reservation(
  self,
  before: Account,
  count: Int,
  pages_taken: Int,
  cooling_windows: Int,
) -> Bool {
  identical(self, Account {
    ..before,
    reserved: @reserved,
    pages: @pages,
    cooling_windows: @cooling_windows,
  })
    and @reserved == before.reserved + count
    and @pages == before.pages + pages_taken
    and if pages_taken > 0 {
      @messages + @reserved > (@pages - 1) * @slots_per_page
        and @cooling_windows == cooling_windows + 1
    } else {
      pages_taken == 0 and @cooling_windows == before.cooling_windows
    }
}

// Some reserved slots have been given up, or else used by new messages.
pub spec fn Account.has_counted_unreserving(
  self,
  before: Account,
  slots: Int,
  new_messages: Int,
) -> Bool {
  identical(self, Account { ..before, messages: @messages, reserved: @reserved, current: @current })
    and @messages == before.messages + new_messages
    and @reserved == before.reserved - slots
    and @current
      == Window { ..before.current, peak_messages: max(before.current.peak_messages, @messages) }
}

pub spec fn Account.has_counted_transfer(
  self,
  before: Account,
  has_donated: Bool,
  has_received: Bool,
  cooling_windows: Int,
) -> Bool {
  identical(self, Account { ..before, pages: @pages, cooling_windows: @cooling_windows })
    and @pages == before.pages - Int(has_donated) + Int(has_received)
    and @cooling_windows == if has_received { cooling_windows + 1 } else { before.cooling_windows }
}
