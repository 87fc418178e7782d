import random
import ./config { BlockSize, SizeClass }

// Makes pages of 400 bytes that are all cut for class 0. Class 1 has one slot on a page.
fn cut_pages(page_count: Size, slot_size: BlockSize) -> Pages {
  var pages = Pages.new(Config {
    page_size: 400,
    page_count,
    classes: [SizeClass { slot_size }, SizeClass { slot_size: 400 }],
  })

  for page in 0..page_count { pages.cut(u32(page), 0) }
  pages
}

test "slots tile their pages, and none crosses into the next page" {
  var pages = cut_pages(2, 130)
  offsets = List.filled_by(6, owner => pages.offset_of(pages.acquire(0, u32(owner))))
  expect offsets.sorted() == [0, 130, 260, 400, 530, 660]
}

test "a withdrawn page hands out no slots, even those that are released later" {
  var pages = cut_pages(2, 200)
  slots = List.filled_by(4, owner => pages.acquire(0, u32(owner)))
  pages.release(slots[0])
  pages.release(slots[2])
  withdrawn = pages.withdraw(0)
  for slot in [slots[1], slots[3]] {
    if pages.page_of(slot) == withdrawn { pages.release(slot) }
  }

  expect pages.page_of(pages.acquire(0, 9)) != withdrawn
  expect pages.racks[0].stocked == 0
}

test "a page that's cut again has forgotten its old slots" {
  var pages = cut_pages(1, 100)
  pages.release(pages.acquire(0, 7))
  page = pages.withdraw(0)
  pages.cut(page, 1)
  expect every slot in 0..4 { pages.owner_of(u32(slot)) is none }
  slot = pages.acquire(1, 8)
  expect pages.class_of(slot) == 1 and pages.offset_of(slot) == 0 and pages.owner_of(slot) == 8
}

test "slots come from the fullest page, and the emptiest is withdrawn" (seed: u32) {
  slot_size: BlockSize = each(2, 12, 13, 150, 399)
  slots_per_page = 400 / slot_size

  // Up to 32 slots a page, the choice is exact. Beyond that it's within a sixteenth of a page.
  slack = if slots_per_page <= 32 { 0 } else { slots_per_page / 16 }
  var rng = random.new(seed), pages = cut_pages(4, slot_size), held = List<(Slot, u32)>()
  var counts = [0; 4], owner: u32 = 0
  for _ in 0..4 {
    target = rng.below(4 * slots_per_page + 1)
    while held.size < target {
      fullest = counts.filter(count => count < slots_per_page).max() else panic("there's room")
      slot = pages.acquire(0, owner)
      expect fullest - slack <= counts[pages.page_of(slot)] < slots_per_page
      counts[pages.page_of(slot)] += 1
      held.push((slot, owner))
      owner += 1
    }

    for _ in 0..rng.below(held.size + 1) {
      (slot, _) = held.swap_remove(rng.below(held.size))
      pages.release(slot)
      expect pages.owner_of(slot) is none
      counts[pages.page_of(slot)] -= 1
    }

    expect held.all(((slot, holder)) => pages.owner_of(slot) == holder)
    expect every page in 0..4 { pages.taken_on(u32(page)) == counts[page] }
  }

  if held.size < 4 * slots_per_page {
    withdrawn = pages.withdraw(0)
    expect counts.all(count => counts[withdrawn] <= count + slack)
  }
}
