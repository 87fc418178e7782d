// The counts for one size class, and the rules that depend on nothing else.

import ./config { BlockSize }

pub type Account {
  pub readonly slot_size: BlockSize,
  pub readonly slots_per_page: BlockSize,
  pub readonly guaranteed_pages: Size,
  pub readonly pages: Size,
  pub readonly messages: Size = 0,
}
  // No class falls below its guaranteed pages.
  claim @pages >= @guaranteed_pages
  // Every message has a slot on a page that the class keeps.
  claim @messages <= @pages * @slots_per_page

pub fn Account.new(
  slot_size: BlockSize,
  slots_per_page: BlockSize,
  guaranteed_pages: Size,
) -> Account {
  Account { slot_size, slots_per_page, guaranteed_pages, pages: guaranteed_pages }
}

pub fn Account.free_slots(self) -> Int { @pages * @slots_per_page - @messages }

// Counts a new message, or returns false if there's no slot for it.
pub fn Account.admit(edit self) -> Bool {
  claim result == (old @messages < @pages * @slots_per_page)
  claim @messages == old @messages + Int(result)

  if @free_slots() == 0 { return false }
  @messages += 1
  true
}

pub fn Account.release(edit self) {
  require @messages > 0

  @messages -= 1
}

pub fn Account.receive_page(edit self) { @pages += 1 }
