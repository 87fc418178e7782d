import ./config { SizeClass }

// Makes classes with 20, 2 and 1 slots on a page. Each gets the given number of pages, and then
// stays empty until it has cooled and its history is quiet.
fn settled_ledger(pages: [Size; 3], guaranteed_pages: Size = 0) -> Ledger {
  var ledger = Ledger.new(Config {
    page_size: 20,
    page_count: pages.sum(),
    classes: [
      SizeClass { slot_size: 1, guaranteed_pages },
      SizeClass { slot_size: 10 },
      SizeClass { slot_size: 20 },
    ],
    history_windows: 2,
    cooling_windows: 5,
  })

  for class, count in pages {
    slots = count * ledger.accounts[class].slots_per_page
    ledger.offer(class, slots)
    for _ in 0..slots { ledger.release(class) }
  }

  for _ in 0..6 { ledger.close_window() }
  ledger
}

fn Ledger.offer(edit self, class: Size, count: Size) {
  for _ in 0..count { _ = @admit(class) }
}

// Fills a class, which raises its ceiling to twice its slots, and then has it refuse some messages.
fn Ledger.overfill(edit self, class: Size, refusals: Size) {
  @offer(class, @accounts[class].free_slots() + refusals)
}

// Makes every transfer that's due, and returns each one's donor and recipient.
fn Ledger.rebalance(edit self) -> List<(Size, Size)> {
  var moves = List<(Size, Size)>()
  while @begin_transfer() is some(plan) {
    moves.push((plan.donor.class, plan.recipient.class))
    @finish_transfer()
  }

  moves
}

test "nothing moves until a class is refused, and then only enough for its refusals" {
  var ledger = settled_ledger([5, 3, 0])
  expect ledger.rebalance().is_empty()
  ledger.overfill(1, 3)
  expect ledger.rebalance() == [(0, 1), (0, 1)]
}

test "the largest shortfall is served first, by the class with the most pages to spare" {
  var ledger = settled_ledger([2, 3, 4])
  ledger.overfill(2, 3)
  expect ledger.rebalance() == [(1, 2), (0, 2), (1, 2)]

  var two_starving = settled_ledger([9, 2, 4])
  two_starving.overfill(1, 2)
  two_starving.overfill(2, 3)
  expect two_starving.rebalance() == [(0, 2), (0, 1), (0, 2), (0, 2)]
}

test "a donor stops at its guaranteed pages" {
  var ledger = settled_ledger([5, 0, 9], guaranteed_pages: 3)
  ledger.overfill(2, 100)
  expect ledger.rebalance().size == 2 and ledger.accounts[0].pages == 3
}

test "a donor keeps a tenth more than its peak, rounded up" {
  (messages, pages_kept) = each((0, 0), (1, 1), (18, 1), (19, 2), (36, 2), (37, 3))
  var ledger = settled_ledger([3, 0, 9])
  ledger.offer(0, messages)
  ledger.overfill(2, 100)
  _ = ledger.rebalance()
  expect ledger.accounts[0].pages == pages_kept
}

test "new messages can't take the slots of a page that's leaving" {
  var ledger = settled_ledger([2, 0, 0])
  ledger.offer(2, 1)
  expect ledger.begin_transfer() is not none
  ledger.offer(0, 40)
  expect ledger.accounts[0].messages == 20
}

test "a page doesn't go back until its recipient has cooled for five whole windows" {
  var ledger = settled_ledger([1, 0, 0])
  ledger.offer(2, 1)
  expect ledger.rebalance() == [(0, 2)]
  for _ in 0..6 {
    ledger.offer(0, 1)
    expect ledger.rebalance().is_empty()
    ledger.close_window()
  }

  expect ledger.rebalance() == [(2, 0)]
}

test "taking an uncut page starts a cooling period too" {
  var ledger =
    Ledger.new(Config { page_size: 8, page_count: 1, classes: [SizeClass { slot_size: 8 }] })
  expect ledger.admit(0) == :admitted_to_uncut_page(0)
  expect ledger.figures(0).cooling_windows == 31
}
