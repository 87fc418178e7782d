// The record of one page's move between classes.

import ./account { Figures }

pub data Transfer {
  page: Size,
  // Both classes' figures, and the messages on the page, are from when the transfer was decided.
  donor: Figures,
  recipient: Figures,
  messages_on_page: Size,
  // The work so far. A message that's removed before its turn doesn't have to be moved.
  messages_moved: Size = 0,
  bytes_copied: Size = 0,
  // No class had a page to spare, so an urgent reservation drew one that was only free just then.
  is_urgent: Bool = false,
}

// A transfer prints as its summary.
Transfer is Shown {
  fn text(self) -> Text {
    "page {@page} from {@donor.slot_size} B to {@recipient.slot_size} B slots: "
      + "recipient refused {@recipient.refusals} with {@recipient.free_slots} free, "
      + reserved_text(@recipient)
      + "{pages_text(@recipient)} and a recent peak of {@recipient.peak_messages}"
      + (if @recipient.demand > 0 { ", for a demand of {@recipient.demand}" } else { "" })
      + "; donor had {@donor.spare_slots} spare at {@donor.slots_per_page} a page, "
      + reserved_text(@donor)
      + "{pages_text(@donor)} with {@donor.guaranteed_pages} guaranteed; "
      + "moved {@messages_moved} of {@messages_on_page} messages, {@bytes_copied} B"
      + if @is_urgent { "; urgent, donor had {@donor.free_slots} free" } else { "" }
  }
}

// `with_noun` would put commas in the number.
fn pages_text(class: Figures) -> Text {
  if class.pages == 1 { "1 page" } else { "{class.pages} pages" }
}

fn reserved_text(class: Figures) -> Text {
  var text = ""
  if class.ready_slots > 0 { text.add("{class.ready_slots} ready, ") }
  if class.waiting_slots > 0 { text.add("{class.waiting_slots} waiting, ") }
  text
}

// Whether this is a later report of the same transfer. It's only for claims.
pub spec fn Transfer.continues(self, earlier: Transfer) -> Bool {
  self == Transfer { ..earlier, messages_moved: @messages_moved, bytes_copied: @bytes_copied }
}
