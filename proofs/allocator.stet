// The terms that the allocator's claims are written in. None of this is compiled.

part of slabs

// What `get` returns for a handle.
pub spec fn Allocator.contents(self, handle: Handle) -> [u8]? { @store.message(handle)?.bytes }

pub spec fn Allocator.has_issued(self, handle: Handle) -> Bool { @store.has_issued(handle) }

spec fn Allocator.reads_like(self, before: Allocator) -> Bool {
  every handle: Handle { @store.message(handle) == before.store.message(handle) }
}

spec fn Allocator.reads_like_except(self, before: Allocator, changed: Handle) -> Bool {
  every handle: Handle {
    handle == changed or @store.message(handle) == before.store.message(handle)
  }
}

// A new store has the guaranteed pages of the classes before `class`, and `done` of that one's.
spec fn is_cut_up_to(
  fresh: Store,
  settings: Config,
  pages_cut: Int,
  class: Size,
  done: Int,
) -> Bool {
  fresh.pages.has_sizes_in(settings)
    and fresh.leaving_page() is none
    and (every message in fresh.messages { message is none })
    and class <= settings.classes.size
    and pages_cut == settings.classes[..class].sum(each => each.guaranteed_pages) + done
    and (every page in 0..settings.page_count {
      (fresh.pages.state_of(page) == :uncut) == (page >= pages_cut)
    })
    and every at, each in settings.classes {
      pages = if at < class { Int(each.guaranteed_pages) } else if at == class { done } else { 0 }
      fresh.pages.open_pages(at) == pages
        and fresh.room(at) == pages * fresh.pages.slots_per_page(at)
    }
}
