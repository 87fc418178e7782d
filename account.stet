// The counts for one size class, and the rules that depend on nothing else.

import ./config { BlockSize, Config, SizeClass }

// How a class is doing. "Recent" windows are the current one and the `history_windows` before it.
pub data Figures {
  class: Size,
  slot_size: Size,
  slots_per_page: Size,
  pages: Size,
  guaranteed_pages: Size,
  messages: Size,
  free_slots: Int,
  // The most messages that it refused in any one recent window.
  refusals: Size,
  // The most messages that it held at once in any recent window.
  peak_messages: Size,
  // The slots that it didn't need even then.
  spare_slots: Int,
}

pub data Window { refusals: Size = 0, peak_messages: Size = 0 }

pub type Account {
  pub readonly slot_size: BlockSize,
  pub readonly slots_per_page: BlockSize,
  pub readonly guaranteed_pages: Size,
  pub readonly pages: Size,
  pub readonly messages: Size = 0,
  pub readonly current: Window = Window {},
  // The windows before the current one, oldest first.
  pub readonly history: List<Window>,
  // The largest of each count in `history`, so that a step doesn't have to search it.
  worst: Window = Window {},
}
  // No class falls below its guaranteed pages.
  claim @pages >= @guaranteed_pages
  // Every message has a slot on a page that the class keeps.
  claim @messages <= @pages * @slots_per_page
  claim @messages <= @current.peak_messages
  claim @history.size >= 1 and @worst == worst_of(@history)

pub fn Account.new(class: SizeClass, config: Config) -> Account {
  history = List.filled(config.history_windows, Window {})
  Account {
    slot_size: class.slot_size,
    slots_per_page: config.page_size / class.slot_size,
    guaranteed_pages: class.guaranteed_pages,
    pages: class.guaranteed_pages,
    worst: worst_of(history),
    history,
  }
}

pub fn Account.free_slots(self) -> Int { @pages * @slots_per_page - @messages }

// Counts a new message, or else counts a refusal and returns false.
pub fn Account.admit(edit self) -> Bool {
  claim result == (old @messages < @pages * @slots_per_page)
  claim @messages == old @messages + Int(result)
  claim @current.refusals == old @current.refusals + Int(not result)
  claim @current.peak_messages == max(old @current.peak_messages, @messages)

  if @free_slots() == 0 {
    @current.refusals += 1
    return false
  }

  @messages += 1
  @current.peak_messages = max(@current.peak_messages, @messages)
  true
}

pub fn Account.release(edit self) {
  require @messages > 0

  @messages -= 1
}

pub fn Account.receive_page(edit self) { @pages += 1 }

pub fn Account.close_window(edit self) {
  claim @history == (old @history)[1..] + [old @current]
  claim @current == Window { refusals: 0, peak_messages: @messages }

  last = @history.size - 1
  @history.copy_items(1, 0, last)
  @history[last] = @current
  @worst = worst_of(@history)
  @current = Window { peak_messages: @messages }
}

fn worst_of(windows: [Window]) -> Window {
  claim every window in windows {
    window.refusals <= result.refusals and window.peak_messages <= result.peak_messages
  }

  var worst = Window {}
  for window in windows {
    worst.refusals = max(worst.refusals, window.refusals)
    worst.peak_messages = max(worst.peak_messages, window.peak_messages)
  }

  worst
}

pub fn Account.figures(self, class: Size) -> Figures {
  peak_messages = max(@worst.peak_messages, @current.peak_messages)
  Figures {
    class,
    slot_size: @slot_size,
    slots_per_page: @slots_per_page,
    pages: @pages,
    guaranteed_pages: @guaranteed_pages,
    messages: @messages,
    free_slots: @free_slots(),
    refusals: max(@worst.refusals, @current.refusals),
    peak_messages,
    spare_slots: @pages * @slots_per_page - peak_messages,
  }
}
