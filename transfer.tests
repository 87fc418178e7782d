test "every number in a line is plain digits, and only 1 goes with \"page\"" (drawn: Transfer) {
  counts: List<Size> = [1, 1000, drawn.page]
  transfer = Transfer {
    ..drawn,
    recipient: Figures { ..drawn.recipient, pages: each(counts) },
    donor: Figures { ..drawn.donor, pages: each(counts) },
  }

  line = "{transfer}"
  expect line.count(",") == line.count(", ")
  for (class, next_word) in [(transfer.recipient, "and"), (transfer.donor, "with")] {
    noun = if class.pages == 1 { "page" } else { "pages" }
    expect line.contains(", {class.pages} {noun} {next_word} ")
  }
}
