// Helpers for the allocator's proofs. None of this is compiled.

part of slabs

// A new store has the guaranteed pages of the classes before `class`, and `done` of that one's.
spec fn is_cut_up_to(
  fresh: Store,
  settings: Config,
  pages_cut: Int,
  class: Size,
  done: Int,
) -> Bool {
  fresh.pages.has_sizes_in(settings)
    and fresh.leaving_page() is none
    and (every message in fresh.messages { message is none })
    and class <= settings.classes.size
    and pages_cut == settings.classes[..class].sum(each => each.guaranteed_pages) + done
    and (every page in 0..settings.page_count {
      (fresh.pages.state_of(page) == :uncut) == (page >= pages_cut)
    })
    and every at, each in settings.classes {
      pages = if at < class { Int(each.guaranteed_pages) } else if at == class { done } else { 0 }
      fresh.pages.open_pages(at) == pages
        and fresh.room(at) == pages * fresh.pages.slots_per_page(at)
    }
}

proof fn less_work_takes_fewer_steps(less: Backlog, more: Backlog, settings: Config) {
  claim if less.is_within(more) {
    is_full_step = less.bytes + settings.step_bytes <= more.bytes
      or less.slots + settings.step_slots <= more.slots
    0 <= steps_for(less, settings) <= steps_for(more, settings) - Int(is_full_step)
  }
}
