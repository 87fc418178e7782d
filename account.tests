// Makes a class with one page of four slots.
fn one_page_account() -> Account {
  class = SizeClass { slot_size: 8, guaranteed_pages: 1 }
  Account.new(class, Config { page_size: 32, page_count: 9, classes: [class], history_windows: 2 })
}

fn Account.offer(edit self, count: Size) {
  for _ in 0..count { _ = @admit() }
}

test "the worst window's refusals are remembered until it leaves the history" {
  var account = one_page_account()
  account.offer(4)
  for (refused, remembered) in [(3, 3), (1, 3), (2, 3), (0, 2), (0, 2), (0, 0)] {
    account.offer(refused)
    expect account.figures(0).refusals == remembered
    account.close_window()
  }
}

test "a row of refusals ends with an ordinary store or its window, and with nothing else" {
  var account = one_page_account()
  account.offer(4 + 3)
  expect account.figures(0).demand == 7

  account.release()
  account.offer(1 + 4)
  expect account.figures(0).demand == 8

  account.close_window()
  account.offer(5)
  expect account.figures(0).demand == 9

  // The row goes on past a removal, a new page and a reserved message.
  account.release()
  account.receive_page(0)
  account.reserve(5)
  for _ in 0..3 { account.admit_reserved() }
  account.offer(1)
  expect account.figures(0).demand == 6 + 6
}

test "slots that were needed for a moment aren't spare" {
  var account = one_page_account()
  account.offer(3)
  account.release()
  account.release()
  for spare in [1, 1, 1, 3] {
    expect account.figures(0).spare_slots == spare and account.figures(0).free_slots == 3
    account.close_window()
  }
}

test "an empty slot is ready before it's free, and ordinary messages can't take it" {
  var account = one_page_account()
  account.offer(3)
  account.reserve(2)
  expect not account.admit()
  for (ready, waiting, free, spare) in [(1, 1, 0, 0), (2, 0, 0, -1), (2, 0, 1, -1)] {
    figures = account.figures(0)
    expect (figures.ready_slots, figures.waiting_slots) == (ready, waiting)
    expect (figures.free_slots, figures.spare_slots, figures.peak_messages) == (free, spare, 3)
    account.release()
  }
}

test "the ceiling limits a class's shortfall, but not its waiting slots" {
  (reserved, tries, waiting, shortfall) = each(
    (100, 0, 96, 0),
    (100, 1, 96, 1),
    (100, 1000, 96, 4),
    (4, 0, 0, 0),
    (4, 1000, 0, 4),
    (1, 0, 0, 0),
    (1, 1000, 0, 3),
  )
  var account = one_page_account()
  account.reserve(reserved)
  account.offer(tries)
  expect (account.waiting_slots(), account.shortfall()) == (waiting, shortfall)
  expect account.needs_page() == (waiting + shortfall > 0)
}

test "a donor keeps its ready slots, and needs no headroom for them" {
  (reserved, messages, can_donate) = each((4, 0, true), (5, 0, false), (2, 1, true), (3, 1, false))
  var account = one_page_account()
  account.receive_page(0)
  account.close_window()
  account.reserve(reserved)
  account.offer(messages)
  expect account.can_donate(10) == can_donate
}
