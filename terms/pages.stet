// The terms that the claims on Pages are written in. None of this is compiled.

part of pages

pub spec type PageState = uncut | open(Int) | withdrawn(Int)

pub spec fn Pages.page_count(self) -> Int { @pages.size }
pub spec fn Pages.class_count(self) -> Int { @racks.size }
pub spec fn Pages.lease_count(self) -> Int { @leases.count(lease => lease is not none) }

pub spec fn Pages.slots_per_page(self, class: Int) -> Int {
  require 0 <= class < @class_count()

  @racks[class].slots_per_page
}

pub spec fn Pages.bytes_per_slot(self, class: Int) -> Int {
  require 0 <= class < @class_count()

  @racks[class].slot_size
}

pub spec fn Pages.taken(self, page: Int) -> Int {
  require 0 <= page < @page_count()

  @pages[page].taken
}

pub spec fn Pages.state_of(self, page: Int) -> PageState {
  require 0 <= page < @page_count()

  @pages[page].state()
}

pub spec fn Pages.position_on(self, page: Int, slot: Int) -> Int { slot - (page << @slot_bits) }

spec fn Page.state(self) -> PageState {
  if @slot_size == 0 { :uncut } else if @is_withdrawn { :withdrawn(@class) } else { :open(@class) }
}

// How many pages a class really has, and how many of their slots are really free.
pub spec fn Pages.open_pages(self, class: Int) -> Int { open_among(@pages, class) }

pub spec fn Pages.free_slots(self, class: Int) -> Int {
  require 0 <= class < @class_count()

  free_among(@pages, class, @slots_per_page(class))
}

spec fn open_among(pages: [Page], class: Int) -> Int {
  pages.count(page => page.state() == :open(class))
}

spec fn free_among(pages: [Page], class: Int, slots_per_page: Int) -> Int {
  pages.sum(page => page.free_for(class, slots_per_page))
}

spec fn Page.free_for(self, class: Int, slots_per_page: Int) -> Int {
  if @state() == :open(class) { slots_per_page - @taken } else { 0 }
}

pub spec fn Pages.has_sizes_in(self, config: Config) -> Bool {
  @page_size == config.page_size
    and @page_count() == config.page_count
    and @class_count() == config.classes.size
    and every class, rack in @racks {
      rack.slot_size == config.classes[class].slot_size
        and rack.slots_per_page == config.page_size / config.classes[class].slot_size
    }
}

pub spec fn Pages.has_sizes_of(self, before: Pages) -> Bool {
  @page_size == before.page_size
    and @slot_bits == before.slot_bits
    and @page_count() == before.page_count()
    and @leases.size == before.leases.size
    and same_sizes(before.racks, @racks)
}

pub spec fn Pages.has_states_of(self, before: Pages) -> Bool {
  @page_count() == before.page_count()
    and (every page in 0..@page_count() { @state_of(page) == before.state_of(page) })
    and every class in 0..@class_count() { @open_pages(class) == before.open_pages(class) }
}

pub spec fn Pages.only_state_changed(self, before: Pages, changed: Int) -> Bool {
  @page_count() == before.page_count() and every page in 0..@page_count() {
    page == changed or @state_of(page) == before.state_of(page)
  }
}

// No other page of the class is emptier by more than a sixteenth of a page.
pub spec fn Pages.is_nearly_emptiest(self, page: Int, class: Int) -> Bool {
  opaque
  0 <= page < @page_count() and 0 <= class < @class_count() and every other in 0..@page_count() {
    if @state_of(other) == :open(class) {
      @taken(page) <= @taken(other) + @slots_per_page(class) / 16
    }
  }
}
