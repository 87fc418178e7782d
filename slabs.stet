// A size-class allocator that moves pages to the classes that need them.

pub module

import ./config
import ./ledger { Ledger }
import ./store { Store }

pub type BlockSize = config.BlockSize
pub type Config = config.Config
pub type SizeClass = config.SizeClass
pub type ConfigError = config.ConfigError
pub type Handle = store.Handle

// Why a message wasn't stored. `full` may pass, but `too_large` never will.
pub type Refusal = full | too_large

Refusal is Shown {
  fn text(self) -> Text {
    match self {
      :full => "there's no free slot for a message of this size"
      :too_large => "the message is larger than the largest slot"
    }
  }
}

// It's unique so that the whole arena can't be copied by accident.
pub unique type Allocator { ledger: Ledger, store: Store }

// Reserves all the memory that the allocator will ever use.
pub fn Allocator.new(settings: Config) -> Allocator fails ConfigError {
  settings.validate()

  var messages = Store.new(settings), page = 0
  for at, class in settings.classes {
    for _ in 0..class.guaranteed_pages {
      messages.cut(page, at)
      page += 1
    }
  }

  Allocator { ledger: Ledger.new(settings), store: messages }
}

// Copies a message into a slot of the smallest class that it fits.
pub fn Allocator.put(edit self, message: [u8]) -> Handle fails Refusal {
  claim never allocates

  class = @ledger.class_for(message.size) else fail :too_large
  match @ledger.admit(class) {
    :admitted => {}
    :admitted_to_uncut_page(page) => @store.cut(page, class)
    :refused => fail :full
  }

  @store.put(class, message)
}

// Returns the message without copying it, or none if it has been removed.
pub fn Allocator.get(self, handle: Handle) -> [u8]? {
  claim never allocates

  @store.get(handle)
}

// Frees a message's slot. Returns false if it had already been removed.
pub fn Allocator.remove(edit self, handle: Handle) -> Bool {
  claim never allocates

  class = @store.remove(handle) else return false
  @ledger.release(class)
  true
}
