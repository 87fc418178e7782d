// Decides which class has how many pages, from counts alone.

import ./account { Account, Figures }
import ./config { Config }

pub type Ledger {
  pub readonly accounts: List<Account>,
  pub readonly page_count: Size,
  // Pages that no class has had yet. These are always the last ones.
  pub readonly uncut_pages: Size,
}
  // No page is lost or counted twice.
  claim @accounts.sum(account => account.pages) + @uncut_pages == @page_count

pub type Admission = admitted | admitted_to_uncut_page(Size) | refused

// Each class starts with its guaranteed pages. The config has to be valid.
pub fn Ledger.new(config: Config) -> Ledger {
  accounts = config.classes.map(class => Account.new(class, config))
  uncut_pages = config.page_count - accounts.sum(account => account.pages)
  Ledger { accounts, page_count: config.page_count, uncut_pages }
}

// Returns the class with the smallest slots that can hold a message of this size.
pub fn Ledger.class_for(self, size: Size) -> Size? {
  class = @accounts.partition_point(account => account.slot_size < size)
  if class < @accounts.size { class } else { none }
}

pub fn Ledger.admit(edit self, class: Size) -> Admission {
  // A message is refused only if its class is full and there's no uncut page left.
  spec before = old @accounts[class]
  claim (result is :refused)
    == (before.messages == before.pages * before.slots_per_page and old @uncut_pages == 0)

  edit account = @accounts[class]
  var admission = Admission.admitted
  if account.free_slots() == 0 and @uncut_pages > 0 {
    admission = :admitted_to_uncut_page(@page_count - @uncut_pages)
    @uncut_pages -= 1
    account.receive_page()
  }

  if account.admit() { admission } else { :refused }
}

pub fn Ledger.release(edit self, class: Size) { @accounts[class].release() }

pub fn Ledger.close_window(edit self) {
  for edit account in @accounts { account.close_window() }
}

pub fn Ledger.figures(self, class: Size) -> Figures { @accounts[class].figures(class) }
