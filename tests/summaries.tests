// A transfer's summary, which is what it prints as.

import slabs { Config, Figures, SizeClass, Transfer }
import ./relay { Relay, life, photo_class, photo_size, text_size }

test "a summary gives the page, both classes' figures and the work that was done" {
  var relay = Relay.unused(Config {
    page_size: 32,
    page_count: 3,
    classes: [SizeClass { slot_size: 8, guaranteed_pages: 1 }, SizeClass { slot_size: 32 }],
    step_bytes: 5,
  })

  _ = relay.keep_every(2, List.filled_by(12, n => relay.memory.put("text {n}")))
  relay.wait_until_quiet()
  expect relay.offer(32, 1).is_empty()
  expect "{relay.settle()[0]}"
    == "page 2 from 8 B to 32 B slots: recipient refused 1 with 0 free, "
      + "0 pages and a recent peak of 0, for a demand of 1; "
      + "donor had 6 spare at 4 a page, 3 pages with 1 guaranteed; moved 2 of 2 messages, 13 B"
}

test "a summary gives the recipient's pages and recent peak from when it was decided" {
  var relay = Relay.new([SizeClass { ..photo_class, guaranteed_pages: 2 }])
  stored = relay.offer(photo_size, 8 + 1000)
  relay.remove_all(stored[..3])
  [first, second] = relay.settle() else panic("a ceiling of 16 slots takes two more pages")
  expect "{first}".contains(
    "recipient refused 1000 with 3 free, 2 pages and a recent peak of 8, for a demand of 1008;"
  )
  expect "{second}".contains(
    "recipient refused 1000 with 7 free, 3 pages and a recent peak of 8, for a demand of 1008;"
  )
}

test "a summary gives both classes' ready and waiting slots, where they aren't 0" {
  var relay = Relay.new([photo_class])
  _ = relay.memory.reserve(text_size, 96, life)
  _ = relay.memory.reserve(photo_size, 7, life)
  [first, second] = relay.settle() else panic("seven photos take two pages")
  expect "{first}".contains("refused 0 with 0 free, 7 waiting, 0 pages and")
  expect "{second}".ends_with(
    "recipient refused 0 with 0 free, 4 ready, 3 waiting, 1 page and a recent peak of 0; "
      + "donor had 3936 spare at 64 a page, 96 ready, 63 pages with 4 guaranteed; "
      + "moved 0 of 0 messages, 0 B"
  )
}

test "an urgent transfer's summary ends with the free slots that its donor had" {
  var relay = Relay.just_emptied([photo_class])
  _ = relay.reserve_urgently(photo_size, 8)
  [first, second] = relay.settle() else panic("eight photos take two pages")
  expect "{first}".ends_with("; urgent, donor had 4096 free")
  expect "{second}".ends_with(
    "donor had -64 spare at 64 a page, 63 pages with 4 guaranteed; "
      + "moved 0 of 0 messages, 0 B; urgent, donor had 4032 free"
  )
}

test "the free slots in an urgent summary leave out the donor's ready slots and messages" {
  var relay = Relay.just_emptied([photo_class])
  _ = relay.memory.reserve(text_size, 4000, life)
  _ = relay.offer(text_size, 6)
  _ = relay.reserve_urgently(photo_size, 1)
  expect "{relay.settle()[0]}".ends_with("; urgent, donor had 90 free")
}

test "a summary says 1 page, and not 1 pages" {
  var relay = Relay.new([SizeClass { ..photo_class, guaranteed_pages: 1 }])
  _ = relay.offer(photo_size, 5)
  expect "{relay.settle()[0]}".contains("0 free, 1 page and a recent peak of 4, for a demand of 5;")
}

test "a summary words both classes' pages alike, with no commas" {
  (page_count, guaranteed_pages, of_recipient, of_donor) = each(
    (1, 0, " 0 pages and a recent peak of 0, for a demand of 1;", " 1 page with 0 guaranteed"),
    (
      2000,
      1000,
      " 1000 pages and a recent peak of 4000, for a demand of 4001;",
      " 1000 pages with 0 guaranteed",
    ),
  )
  classes = [SizeClass { slot_size: text_size }, SizeClass { ..photo_class, guaranteed_pages }]
  var relay = Relay.from_config(Config { page_size: 4096, page_count, classes: classes[..] })
  _ = relay.offer(photo_size, 4 * guaranteed_pages + 1)
  summary = "{relay.settle()[0]}"
  expect summary.contains(of_recipient) and summary.contains(of_donor)
}

test "every number in a summary is plain digits, and only 1 goes with \"page\"" (drawn: Transfer) {
  counts: List<Size> = [1, 1000, drawn.page]
  transfer = Transfer {
    ..drawn,
    recipient: Figures { ..drawn.recipient, pages: each(counts) },
    donor: Figures { ..drawn.donor, pages: each(counts) },
  }

  summary = "{transfer}"
  expect summary.count(",") == summary.count(", ")
  for (class, next_word) in [(transfer.recipient, "and"), (transfer.donor, "with")] {
    noun = if class.pages == 1 { "page" } else { "pages" }
    expect summary.contains(", {class.pages} {noun} {next_word} ")
  }
}
