// Makes a class with one page of four slots.
fn one_page_account() -> Account {
  class = SizeClass { slot_size: 8, guaranteed_pages: 1 }
  Account.new(class, Config { page_size: 32, page_count: 9, classes: [class], history_windows: 2 })
}

fn Account.offer(edit self, count: Size) {
  for _ in 0..count { _ = @admit() }
}

test "the worst window's refusals are remembered until it leaves the history" {
  var account = one_page_account()
  account.offer(4)
  for (refused, remembered) in [(3, 3), (1, 3), (2, 3), (0, 2), (0, 2), (0, 0)] {
    account.offer(refused)
    expect account.figures(0).refusals == remembered
    account.close_window()
  }
}

test "slots that were needed for a moment aren't spare" {
  var account = one_page_account()
  account.offer(3)
  account.release()
  account.release()
  for spare in [1, 1, 1, 3] {
    expect account.figures(0).spare_slots == spare and account.figures(0).free_slots == 3
    account.close_window()
  }
}
