// The counts for one size class, and the rules that depend on nothing else.

part terms/account

import ./config { BlockSize, Config, SizeClass, max_slot_numbers }

// How a class is doing. "Recent" windows are the current one and the `history_windows` before it.
pub data Figures {
  class: Size,
  slot_size: Size,
  slots_per_page: Size,
  pages: Size,
  guaranteed_pages: Size,
  messages: Size,
  free_slots: Int,
  // Its reservations' unused slots. A ready slot is neither free nor spare.
  ready_slots: Size = 0,
  waiting_slots: Size = 0,
  // The most messages that it refused in any one recent window.
  refusals: Size,
  // The most messages that it held at once in any recent window.
  peak_messages: Size,
  // The most that its messages and its refusals in a row added up to at any recent refusal, or 0.
  demand: Int = 0,
  // The slots that it didn't need even then. Ready slots can take this below 0.
  spare_slots: Int,
  // How many windows have to end before it may donate.
  cooling_windows: Int,
}

// A demand adds messages to refusals, so it can be more than a Size holds.
type Demand = Int where 0 <= it <= (1 << 56) + max_slot_numbers

pub data Window { refusals: Size = 0, peak_messages: Size = 0, demand: Demand = 0 }

// This is a function so that a claim can allow for just this panic.
pub fn too_many_refusals() -> never { panic("a class can only count 2^56 refusals in one window") }

pub type Account {
  pub readonly slot_size: BlockSize,
  pub readonly slots_per_page: BlockSize,
  pub readonly guaranteed_pages: Size,
  pub readonly pages: Size,
  pub readonly messages: Size = 0,
  // The unused slots of its open reservations. How many are ready is worked out from this, so a
  // slot goes to them at once, however it becomes empty.
  pub readonly reserved: Size = 0,
  pub readonly cooling_windows: Int = 0,
  pub readonly current: Window = Window {},
  // The current window's refusals since an ordinary message was last stored.
  pub readonly refusals_in_row: Size = 0,
  // The windows before the current one, oldest first.
  pub readonly history: List<Window>,
  // The largest of each count in `history`, so that a step doesn't have to search it.
  worst: Window = Window {},
}
  // No class falls below its guaranteed pages.
  claim @pages >= @guaranteed_pages
  // Every message has a slot on a page that the class keeps.
  claim @messages <= @pages * @slots_per_page
  claim @messages <= @current.peak_messages <= max_slot_numbers
  claim @worst.peak_messages <= max_slot_numbers
  claim @reserved <= max_slot_numbers
  claim @refusals_in_row <= @current.refusals
  claim every window in @history + [@current] { (window.demand == 0) == (window.refusals == 0) }
  claim @history.size >= 1 and @worst == worst_of(@history)
  claim @cooling_windows >= 0 and @pages * @slots_per_page <= max_slot_numbers
  // A class that's cooling never loses a page, and only the end of a window shortens its cooling.
  claim every method {
    if old @cooling_windows > 0 { @pages >= old @pages }
  }
  claim every method except [close_window] { @cooling_windows >= old @cooling_windows }

pub fn Account.new(class: SizeClass, config: Config) -> Account {
  proved require class.guaranteed_pages * (config.page_size / class.slot_size) <= max_slot_numbers

  history = List.filled(config.history_windows, Window {})
  Account {
    slot_size: class.slot_size,
    slots_per_page: config.page_size / class.slot_size,
    guaranteed_pages: class.guaranteed_pages,
    pages: class.guaranteed_pages,
    worst: worst_of(history),
    history,
  }
}

// The slots that hold no message. Each is either ready or free.
pub fn Account.empty_slots(self) -> Int { @pages * @slots_per_page - @messages }

fn Account.ready_slots(self) -> Size { min(@reserved, @empty_slots()) }
pub fn Account.waiting_slots(self) -> Size { @reserved - @ready_slots() }
pub fn Account.free_slots(self) -> Int { max(@empty_slots() - @reserved, 0) }

// The slots that the policy goes by.
fn Account.unreserved_slots(self) -> Int { @pages * @slots_per_page - @ready_slots() }

pub fn Account.reserve(edit self, count: Size) {
  proved require @reserved + count <= max_slot_numbers

  @reserved += count
}

pub fn Account.unreserve(edit self, count: Size) {
  require count <= @reserved

  @reserved -= count
}

// Counts a new message, or else counts a refusal and returns false.
pub fn Account.admit(edit self) -> Bool {
  claim result == (old @messages + @reserved < @pages * @slots_per_page)
  claim @messages == old @messages + Int(result)
  claim @current.refusals == old @current.refusals + Int(not result)
  claim @current.peak_messages == max(old @current.peak_messages, @messages)
  claim @has_counted_demand(old self, is_stored: result)
  claim before too_many_refusals() { old @current.refusals == 1 << 56 }

  if @free_slots() == 0 {
    @current.refusals = Size.of(@current.refusals + 1) else too_many_refusals()
    @refusals_in_row += 1
    @current.demand = max(@current.demand, @messages + @refusals_in_row)
    return false
  }

  @refusals_in_row = 0
  @messages += 1
  @current.peak_messages = max(@current.peak_messages, @messages)
  true
}

// Counts a new message that takes a ready slot.
pub fn Account.admit_reserved(edit self) {
  proved require @ready_slots() > 0

  @reserved -= 1
  @messages += 1
  @current.peak_messages = max(@current.peak_messages, @messages)
}

pub fn Account.release(edit self) {
  require @messages > 0

  @messages -= 1
}

pub fn Account.receive_page(edit self, cooling_windows: Size) {
  proved require (@pages + 1) * @slots_per_page <= max_slot_numbers
  claim @pages == old @pages + 1 and @cooling_windows > cooling_windows

  @pages += 1

  // Part of the current window has already gone, so it doesn't count.
  @cooling_windows = max(@cooling_windows, cooling_windows + 1)
}

// Whether the class is comfortable enough to lose a page.
pub fn Account.can_donate(self, headroom_percent: u16) -> Bool {
  spec slots_left = (@pages - 1) * @slots_per_page - @reserved

  // Whatever the policy is, it mustn't break a promise.
  claim if result {
    @pages > @guaranteed_pages and @messages <= slots_left and @cooling_windows == 0
  }

  // Nor may it take a page that the class needed in any recent window.
  claim if result {
    every window in @history + [@current] {
      window.refusals == 0 and window.peak_messages <= slots_left
    }
  }

  claim result == @is_comfortable(headroom_percent)
  claim never panics

  peak = @recent_peak()
  @pages > @guaranteed_pages
    and @cooling_windows == 0
    and @recent_refusals() == 0
    and @unreserved_slots() - @slots_per_page >= peak + (peak * headroom_percent).ceil_div(100)
}

// How many whole pages its free slots add up to, or 0 if it mustn't lose a page. Urgency sets aside
// a class's recent traffic, but not its guarantee or its cooling.
pub fn Account.urgent_offer(self) -> Int {
  claim (result > 0) == @has_page_free()
  claim result == if @has_page_free() { @free_pages() } else { 0 }

  if @pages == @guaranteed_pages or @cooling_windows > 0 { return 0 }
  @free_slots() / @slots_per_page
}

// The page stops counting at once, so new messages can't take the slots that its messages need.
pub fn Account.donate_page(edit self) {
  proved require @has_page_free()
  claim @pages == old @pages - 1

  @pages -= 1
}

// Whether the class is starving: a reservation waits, or its refusals call for more slots.
pub fn Account.needs_page(self) -> Bool {
  claim result == @is_starving()
  claim if @is_turning_messages_away() { result }

  // Most classes have reserved nothing, and testing that first keeps an idle step quick.
  (@reserved > 0 and @waiting_slots() > 0) or @shortfall() > 0
}

// How many more slots its refusals call for.
pub fn Account.shortfall(self) -> Int {
  claim result == @slots_short()

  if @recent_refusals() == 0 { return 0 }

  // A retry looks just like a new message, so demand only counts as far as real use backs it.
  ceiling = max(2 * @recent_peak(), @slots_per_page)
  wanted = min(max(@recent_demand(), @messages + 1), ceiling)
  max(wanted - @unreserved_slots(), 0)
}

pub fn Account.spare_slots(self) -> Int { @unreserved_slots() - @recent_peak() }

pub fn Account.recent_refusals(self) -> Size {
  claim every window in @history + [@current] { window.refusals <= result }
  claim any window in @history + [@current] { window.refusals == result }

  max(@worst.refusals, @current.refusals)
}

fn Account.recent_peak(self) -> Size {
  claim every window in @history + [@current] { window.peak_messages <= result }
  claim any window in @history + [@current] { window.peak_messages == result }

  max(@worst.peak_messages, @current.peak_messages)
}

fn Account.recent_demand(self) -> Demand {
  claim every window in @history + [@current] { window.demand <= result }
  claim any window in @history + [@current] { window.demand == result }

  max(@worst.demand, @current.demand)
}

pub fn Account.close_window(edit self) {
  claim identical(self, (old self).in_next_window(expired_slots: 0))

  if @cooling_windows > 0 { @cooling_windows -= 1 }
  oldest = @history[0]
  last = @history.size - 1
  @history.copy_items(1, 0, last)
  @history[last] = @current
  prove every window in old @history { window == oldest or @history.has(window) }

  // A long history is slow to search, and that's only needed if one of its largest counts is going.
  may_fall = (oldest.refusals == @worst.refusals and @current.refusals < oldest.refusals)
    or (oldest.peak_messages == @worst.peak_messages
      and @current.peak_messages < oldest.peak_messages)
    or (oldest.demand == @worst.demand and @current.demand < oldest.demand)
  @worst = if may_fall { worst_of(@history) } else { worst_of([@worst, @current]) }
  @current = Window { peak_messages: @messages }
  @refusals_in_row = 0
}

fn worst_of(windows: [Window]) -> Window {
  claim every window in windows {
    window.refusals <= result.refusals
      and window.peak_messages <= result.peak_messages
      and window.demand <= result.demand
  }

  claim result.refusals == 0 or any window in windows { window.refusals == result.refusals }
  claim result.peak_messages == 0
    or any window in windows { window.peak_messages == result.peak_messages }
  claim result.demand == 0 or any window in windows { window.demand == result.demand }

  var worst = Window {}
  for window in windows {
    worst.refusals = max(worst.refusals, window.refusals)
    worst.peak_messages = max(worst.peak_messages, window.peak_messages)
    worst.demand = max(worst.demand, window.demand)
  }

  worst
}

pub fn Account.figures(self, class: Size) -> Figures {
  claim never panics
  claim result.class == class and @is_described_by(result)

  Figures {
    class,
    slot_size: @slot_size,
    slots_per_page: @slots_per_page,
    pages: @pages,
    guaranteed_pages: @guaranteed_pages,
    messages: @messages,
    free_slots: @free_slots(),
    ready_slots: @ready_slots(),
    waiting_slots: @waiting_slots(),
    refusals: @recent_refusals(),
    peak_messages: @recent_peak(),
    demand: @recent_demand(),
    spare_slots: @spare_slots(),
    cooling_windows: @cooling_windows,
  }
}
