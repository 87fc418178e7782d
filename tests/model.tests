// Runs the allocator beside a slow, plain model of the README's rules. The model uses none of the
// allocator's code. It knows nothing of slots, so it has to be told when a transfer has finished.

import random
import slabs {
  Allocator, BlockSize, Config, Figures, Handle, Readiness, Reservation, SizeClass, Transfer,
}

// A class's whole past is kept, with one item for each window.
data ModelClass {
  slot_size: Int,
  per_page: Int,
  guaranteed: Int,
  pages: Int,
  held: Int = 0,
  refusals: List<Int> = [0],
  peaks: List<Int> = [0],
  demands: List<Int> = [0],
  // Whether each ordinary message of the current window was stored.
  answers: List<Bool> = [],
  received_in_window: Int? = none,
}

// What can come of reserving, so that a test can check that the traffic reaches it all.
type Outcome =
  | impossible
  | too_many
  | took_uncut_page
  | not_ready
  | stored_while_donating
  | used_up
  | cancelled
  | expired
  | drew_page
  | passed_greater_need
  | chose_between_batches
  | donated_around_ready_slots

// Likewise for reserving urgently.
type UrgentOutcome =
  | drew_page
  | moved_messages
  | took_from_refusing_class
  | passed_greater_need
  | passed_older_batch
  | passed_cooling_class
  | chose_between_recipients
  | chose_between_donors

data Message { handle: Handle, class: Int, bytes: List<u8> }

// An open reservation. Unlike the allocator, the model hands each one its slots as they become
// free.
data Batch {
  reservation: Reservation,
  class: Int,
  ready: Int = 0,
  waiting: Int,
  last_window: Int,
  is_urgent: Bool,
}

// Both classes' figures are from the moment when the transfer was decided.
data Decision { donor: Figures, recipient: Figures, is_urgent: Bool }

data Model {
  config: Config,
  classes: List<ModelClass>,
  uncut_pages: Int,
  messages: List<Message> = [],
  removed: List<Handle> = [],
  // These are in order of age.
  batches: List<Batch> = [],
  // Every reservation so far, including those that have ended.
  reservations: List<Reservation> = [],
  window: Int = 0,
  window_start: MonotonicTime? = none,
  // The transfer that's under way.
  decision: Decision? = none,
  bytes_copied: Int = 0,
  transfers: Int = 0,
  messages_moved: Int = 0,
  outcomes: Set<Outcome> = Set(),
  urgent_outcomes: Set<UrgentOutcome> = Set(),
}

fn Model.new(config: Config) -> Model {
  classes = config.classes.map(class => ModelClass {
    slot_size: class.slot_size,
    per_page: config.page_size / class.slot_size,
    guaranteed: class.guaranteed_pages,
    pages: class.guaranteed_pages,
  })

  Model { config, uncut_pages: config.page_count - classes.sum(class => class.pages), classes }
}

fn Model.held(self, class: Int) -> Int { @classes[class].held }

fn Model.figures(self, at: Int) -> Figures {
  class = @classes[at]
  slots = class.pages * class.per_page
  peak = class.peaks.last_items(@config.history_windows + 1).max() else 0
  cool_in_window = class.received_in_window.map(window => window + 1 + @config.cooling_windows)
  ready = @batches.sum(batch => if batch.class == at { batch.ready } else { 0 })
  Figures {
    class: at,
    slot_size: class.slot_size,
    slots_per_page: class.per_page,
    pages: class.pages,
    guaranteed_pages: class.guaranteed,
    messages: @held(at),
    free_slots: slots - ready - @held(at),
    ready_slots: ready,
    waiting_slots: @batches.sum(batch => if batch.class == at { batch.waiting } else { 0 }),
    refusals: class.refusals.last_items(@config.history_windows + 1).max() else 0,
    peak_messages: peak,
    demand: class.demands.last_items(@config.history_windows + 1).max() else 0,
    spare_slots: slots - ready - peak,
    cooling_windows: max((cool_in_window else 0) - @window, 0),
  }
}

fn Model.receive_page(edit self, class: Int) {
  @classes[class].pages += 1
  @classes[class].received_in_window = @window
  @hand_out_free_slots()
}

fn Model.hand_out_free_slots(edit self) {
  for at in 0..@batches.size {
    count = min(@batches[at].waiting, @figures(@batches[at].class).free_slots)
    @batches[at].waiting -= count
    @batches[at].ready += count
  }
}

// Returns whether the message was stored.
fn Model.put(edit self, edit relay: Allocator, bytes: [u8]) -> Bool {
  class = @classes.find_where(each => bytes.size <= each.slot_size) else {
    expect relay.put(bytes) fails :too_large
    return false
  }

  if @figures(class).free_slots == 0 {
    if @uncut_pages == 0 {
      expect relay.put(bytes) fails :full
      @classes[class].refuse(@window)
      return false
    }

    @uncut_pages -= 1
    @receive_page(class)
  }

  @add_message(relay.put(bytes), class, bytes)
  @classes[class].answers.push(true)
  true
}

fn ModelClass.refuse(edit self, window: Int) {
  @refusals[window] += 1
  @answers.push(false)
  row = @answers.size - 1 - (@answers.find_last_where(is_stored => is_stored) else -1)
  @demands[window] = max(@demands[window], @held + row)
}

fn Model.add_message(edit self, handle: Handle, class: Int, bytes: [u8]) {
  @messages.push(Message { handle, class, bytes })
  @classes[class].held += 1
  @classes[class].peaks[@window] = max(@classes[class].peaks[@window], @held(class))
}

fn Model.remove(edit self, edit relay: Allocator, at: Int) {
  Message { handle, class, .. } = @messages.swap_remove(at)
  @classes[class].held -= 1
  expect relay.remove(handle)
  expect not relay.remove(handle)
  @removed.push(handle)
  @hand_out_free_slots()
}

fn Model.reserve(
  edit self,
  edit relay: Allocator,
  size: Int,
  count: Int,
  life: Int,
  is_urgent: Bool,
) {
  class = @classes.find_where(each => size <= each.slot_size) else {
    expect relay.reserve(size, count, life, is_urgent) fails :too_large
    return
  }

  figures = @figures(class)
  guaranteed_to_others = @classes.sum(each => each.guaranteed) - figures.guaranteed_pages
  most_slots = (@config.page_count - guaranteed_to_others) * figures.slots_per_page
  if count + figures.ready_slots + figures.waiting_slots > most_slots {
    expect relay.reserve(size, count, life, is_urgent) fails :impossible
    @outcomes.add(:impossible)
    return
  }

  if @batches.size == @config.max_reservations {
    expect relay.reserve(size, count, life, is_urgent) fails :too_many
    @outcomes.add(:too_many)
    return
  }

  reservation = relay.reserve(size, count, life, is_urgent)
  expect not @reservations.has(reservation)
  @reservations.push(reservation)
  @batches.push(Batch {
    reservation,
    class,
    waiting: count,
    last_window: @window + life,
    is_urgent,
  })

  @hand_out_free_slots()
  while @batches[@batches.size - 1].waiting > 0 and @uncut_pages > 0 {
    @uncut_pages -= 1
    @receive_page(class)
    @outcomes.add(:took_uncut_page)
  }
}

fn Model.find_batch(self, reservation: Reservation) -> Int? {
  @batches.find_where(batch => batch.reservation == reservation)
}

// Returns whether the message was stored.
fn Model.put_reserved(
  edit self,
  edit relay: Allocator,
  reservation: Reservation,
  bytes: [u8],
) -> Bool {
  at = @find_batch(reservation) else {
    expect relay.put_reserved(reservation, bytes) fails :ended
    return false
  }

  class = @batches[at].class
  if bytes.size > @classes[class].slot_size {
    expect relay.put_reserved(reservation, bytes) fails :too_large
    return false
  }

  if @batches[at].ready == 0 {
    expect relay.put_reserved(reservation, bytes) fails :not_ready
    @outcomes.add(:not_ready)
    return false
  }

  @add_message(relay.put_reserved(reservation, bytes), class, bytes)
  if @decision?.donor.class == class { @outcomes.add(:stored_while_donating) }
  @batches[at].ready -= 1
  if @batches[at].ready + @batches[at].waiting == 0 {
    _ = @batches.remove(at)
    @outcomes.add(:used_up)
  }

  true
}

fn Model.cancel(edit self, edit relay: Allocator, reservation: Reservation) {
  expect relay.cancel(reservation) == (@find_batch(reservation) is not none)
  _ = @batches.remove(@find_batch(reservation) else return)
  @hand_out_free_slots()
  @outcomes.add(:cancelled)
}

fn Model.step(edit self, edit relay: Allocator, now: MonotonicTime) {
  if @window_start is none { @window_start = now }
  if @window_start is some(start) and now >= start + @config.window {
    @window += 1
    @window_start = now
    for at in 0..@classes.size {
      @classes[at].refusals.push(0)
      @classes[at].peaks.push(@held(at))
      @classes[at].demands.push(0)
      @classes[at].answers.clear()
    }

    if @batches.any(batch => batch.last_window < @window) { @outcomes.add(:expired) }
    @batches.retain(batch => batch.last_window >= @window)
    @hand_out_free_slots()
  }

  if @decision is none { @begin_transfer() }
  step = relay.step(now)
  expect step.bytes_copied <= @config.step_bytes
  @bytes_copied += step.bytes_copied
  match step.progress {
    :idle => expect @decision is none and step.bytes_copied == 0
    :moving(transfer) => @check_report(transfer)
    :finished(transfer) => {
      @check_report(transfer)
      @receive_page(transfer.recipient.class)
      if transfer.is_urgent and transfer.messages_moved > 0 {
        @urgent_outcomes.add(:moved_messages)
      }

      @decision = none
      @bytes_copied = 0
      @transfers += 1
      @messages_moved += transfer.messages_moved
    }
  }
}

fn Model.begin_transfer(edit self) {
  all = List.filled_by(@classes.size, at => @figures(at))
  decision = @decide(all) else @decide_urgently(all) else return
  if decision.is_urgent {
    @record_urgent_outcomes(all, decision)
  } else {
    @record_outcomes(all, decision)
  }

  @decision = decision
  @classes[decision.donor.class].pages -= 1
}

fn shortfall(class: Figures) -> Int {
  ceiling = max(2 * class.peak_messages, class.slots_per_page)
  slots = class.pages * class.slots_per_page - class.ready_slots
  wants = min(max(class.demand, class.messages + 1), ceiling)
  if class.refusals > 0 and wants > slots { wants - slots } else { 0 }
}

fn Model.can_donate(self, class: Figures) -> Bool {
  class.pages > class.guaranteed_pages
    and class.cooling_windows == 0
    and class.refusals == 0
    and (class.spare_slots - class.slots_per_page) * 100
      >= class.peak_messages * @config.headroom_percent
}

fn can_donate_urgently(class: Figures) -> Bool {
  class.pages > class.guaranteed_pages
    and class.cooling_windows == 0
    and class.free_slots >= class.slots_per_page
}

fn Model.first_in_line(self) -> Batch? {
  waiting = @batches.filter(batch => batch.waiting > 0)
  waiting.first_where(batch => batch.is_urgent) else waiting.first()
}

fn Model.decide(self, all: [Figures]) -> Decision? {
  starving = all.filter(class => shortfall(class) > 0)
  neediest = starving.min_by(class => (-shortfall(class), class.class))
  recipient = @first_in_line().map(batch => all[batch.class]) else try neediest
  donors = all.filter(class => @can_donate(class))
  donor = try donors.min_by(class => (-(class.spare_slots / class.slots_per_page), class.class))
  Decision { donor, recipient, is_urgent: false }
}

fn Model.decide_urgently(self, all: [Figures]) -> Decision? {
  first = try @first_in_line()
  if not first.is_urgent { return none }
  donors = all.filter(can_donate_urgently)
  donor = try donors.min_by(class => (-(class.free_slots / class.slots_per_page), class.class))
  Decision { donor, recipient: all[first.class], is_urgent: true }
}

fn Model.record_outcomes(edit self, all: [Figures], decision: Decision) {
  Decision { donor, recipient, .. } = decision
  if recipient.waiting_slots > 0 { @outcomes.add(:drew_page) }
  if passes_greater_need(all, recipient) { @outcomes.add(:passed_greater_need) }
  if all.count(class => class.waiting_slots > 0) > 1 { @outcomes.add(:chose_between_batches) }
  if donor.ready_slots > 0 { @outcomes.add(:donated_around_ready_slots) }
  if @batches.first_where(batch => batch.waiting > 0) is some(oldest)
      and oldest.class != recipient.class {
    @urgent_outcomes.add(:passed_older_batch)
  }
}

fn Model.record_urgent_outcomes(edit self, all: [Figures], decision: Decision) {
  Decision { donor, recipient, .. } = decision
  @urgent_outcomes.add(:drew_page)
  if donor.refusals > 0 { @urgent_outcomes.add(:took_from_refusing_class) }
  if passes_greater_need(all, recipient) { @urgent_outcomes.add(:passed_greater_need) }
  if all.count(can_donate_urgently) > 1 { @urgent_outcomes.add(:chose_between_donors) }
  if @batches.any(
    batch => batch.is_urgent and batch.waiting > 0 and batch.class != recipient.class
  ) {
    @urgent_outcomes.add(:chose_between_recipients)
  }

  cooling = all.filter(class => class.cooling_windows > 0)
  if cooling.any(class => can_donate_urgently(Figures { ..class, cooling_windows: 0 })) {
    @urgent_outcomes.add(:passed_cooling_class)
  }
}

fn passes_greater_need(all: [Figures], recipient: Figures) -> Bool {
  need = recipient.waiting_slots + shortfall(recipient)
  all.any(class => class.waiting_slots + shortfall(class) > need)
}

fn Model.check_report(self, transfer: Transfer) {
  Transfer { donor, recipient, is_urgent, .. } = transfer
  expect @decision == Decision { donor, recipient, is_urgent }
  expect transfer.bytes_copied == @bytes_copied
  expect transfer.messages_moved <= transfer.messages_on_page < transfer.donor.slots_per_page
}

fn Model.compare(self, relay: Allocator) {
  for message in @messages { expect relay.get(message.handle) == message.bytes[..] }
  for handle in @removed.last_items(20) { expect relay.get(handle) is none }
  for reservation in @reservations {
    batch = @batches.first_where(each => each.reservation == reservation)
    expect relay.readiness(reservation)
      == batch.map(open => Readiness { ready: open.ready, waiting: open.waiting })
  }

  for at in 0..@classes.size {
    expect relay.figures(at) == @figures(at)
    expect @held(at) == @messages.count(message => message.class == at)
  }
}

fn random_config(edit rng: random.Rng) -> Config {
  slot_sizes = [rng.between(1, 4), rng.between(5, 12), rng.between(13, 40)]
  classes = slot_sizes.map(slot_size => SizeClass { slot_size, guaranteed_pages: rng.below(3) / 2 })
  Config {
    page_size: rng.between(40, 48),
    page_count: rng.between(3, 8),
    classes: classes[..],
    history_windows: rng.between(1, 2),
    cooling_windows: rng.below(5),
    headroom_percent: u16(rng.below(3) * 15),
    step_bytes: rng.between(1, 12),
    step_slots: rng.between(1, 12),
  }
}

// Makes from one to twelve classes, some of which have as many slots on a page as their neighbors.
fn config_with_any_classes(edit rng: random.Rng) -> Config {
  var classes = List<SizeClass>(), slot_size = 0
  for _ in 0..rng.between(1, 12) {
    slot_size += rng.between(1, 5)
    classes.push(SizeClass { slot_size, guaranteed_pages: rng.below(5) / 2 })
  }

  Config {
    ..random_config(edit rng),
    page_size: slot_size + rng.below(20),
    page_count: classes.sum(class => class.guaranteed_pages) + rng.below(8),
    classes,
  }
}

// A page has this many of the smallest slots.
fn config_with_crowded_pages(edit rng: random.Rng, slots: Int) -> Config {
  page_size = 4 * slots + rng.below(4)
  slot_sizes = [4, rng.between(5, 40), rng.between(41, page_size)]
  Config {
    ..random_config(edit rng),
    page_size,
    classes: slot_sizes.map(slot_size => SizeClass { slot_size }),
    step_bytes: rng.between(1, page_size / 8),
    step_slots: rng.between(1, page_size / 8),
  }
}

// Makes a reservation, or uses or cancels a recent one, which may have ended.
fn Model.send_batch_traffic(
  edit self,
  edit relay: Allocator,
  edit rng: random.Rng,
  is_urgent: Bool,
) {
  // A donor's batch competes with the messages that it's moving, which seldom happens by chance.
  if @decision?.donor is some(donor) and rng.below(3) == 0 {
    count = rng.between(1, @figures(donor.class).free_slots + 2)
    @reserve(edit relay, donor.slot_size, count, rng.below(10), is_urgent)
    latest = @reservations.last() else return
    while @put_reserved(edit relay, latest, rng.bytes(donor.slot_size)) {}
  }

  class = @classes[rng.below(@classes.size)]
  size = class.slot_size + Int(rng.below(8) == 0)
  choice = rng.below(20)
  if choice < 4 {
    pages = if choice == 0 { @config.page_count + 1 } else { 1 }
    @reserve(edit relay, size, rng.between(1, pages * class.per_page), rng.below(10), is_urgent)
  } else if rng.choice(@reservations.last_items(5)) is some(reservation) {
    match choice {
      4 => @cancel(edit relay, reservation)
      5..=12 => for _ in 0..rng.between(1, 3) {
        _ = @put_reserved(edit relay, reservation, rng.bytes(rng.between(0, size)))
      }
      else => {}
    }
  }
}

// Traffic comes in phases that each favor one class and begin with a clear-out, since evenly random
// traffic would seldom leave any class comfortable.
fn run_shifting_traffic(
  seed: Int,
  make_config: fn(edit random.Rng) -> Config,
  has_batches: Bool = false,
  has_urgency: Bool = false,
) -> Model {
  var rng = random.new(seed), now = Clock.monotonic()
  config = make_config(edit rng)
  var relay = Allocator.new(config), model = Model.new(config)
  largest = config.classes[config.classes.size - 1].slot_size
  for _ in 0..6 {
    for _ in 0..model.messages.size * rng.between(4, 9) / 10 {
      model.remove(edit relay, rng.below(model.messages.size))
    }

    favorite = config.classes[rng.below(config.classes.size)].slot_size

    // It takes more traffic to fill a page that has more slots.
    burst = (config.page_size / favorite).ceil_div(48)
    for _ in 0..60 {
      match rng.below(20) {
        0..=4 => for _ in 0..burst * rng.between(1, if burst == 1 { 6 } else { 24 }) {
          _ = model.put(edit relay, rng.bytes(favorite - rng.below(2)))
        }
        5 => _ = model.put(edit relay, rng.bytes(rng.below(max(largest, 40) + 2)))
        6..=8 => for _ in 0..min(burst, model.messages.size) {
          model.remove(edit relay, rng.below(model.messages.size))
        }
        else => {
          now += 250ms * rng.below(4)
          model.step(edit relay, now)
        }
      }

      model.compare(relay)
      if has_batches {
        is_urgent = has_urgency and rng.below(2) == 0
        model.send_batch_traffic(edit relay, edit rng, is_urgent)
        model.compare(relay)
      }
    }
  }

  // A transfer always ends, and every slot that the figures promise really exists.
  for _ in 0..2 * config.page_size {
    if model.decision is not none { model.step(edit relay, now) }
  }

  expect model.decision is none
  for class in config.classes {
    while model.put(edit relay, rng.bytes(class.slot_size)) {}
  }

  for batch in copy model.batches {
    size = config.classes[batch.class].slot_size
    for _ in 0..batch.ready {
      expect model.put_reserved(edit relay, batch.reservation, rng.bytes(size))
    }
  }

  model.compare(relay)
  model
}

test "the allocator agrees with the model as traffic shifts" (seed: u32) {
  set_time_limit(120s)
  _ = run_shifting_traffic(seed, random_config)
}

test "the allocator agrees with the model on any number of classes" (seed: u32) {
  set_time_limit(120s)
  _ = run_shifting_traffic(seed, config_with_any_classes)
}

test "the model's traffic really does move pages and messages" {
  runs = List.filled_by(20, seed => run_shifting_traffic(seed, random_config))
  expect runs.sum(run => run.transfers) >= 40 and runs.sum(run => run.messages_moved) >= 40

  others = List.filled_by(20, seed => run_shifting_traffic(seed, config_with_any_classes))
  expect others.sum(run => run.transfers) >= 20 and others.sum(run => run.messages_moved) >= 10
}

fn run_with_batches(seed: Int, has_urgency: Bool = false) -> Model {
  run_shifting_traffic(
    seed,
    (edit rng) => {
      config = if seed % 4 == 0 {
        config_with_any_classes(edit rng)
      } else {
        random_config(edit rng)
      }

      Config { ..config, max_reservations: rng.below(7) }
    },
    has_batches: true,
    has_urgency: has_urgency,
  )
}

test "the allocator agrees with the model when batches are reserved" (seed: u32) {
  set_time_limit(120s)
  _ = run_with_batches(seed)
}

test "the model's batches really do meet every outcome" {
  set_time_limit(120s)
  runs = List.filled_by(60, seed => run_with_batches(seed))
  expect Outcome.all.filter(outcome => runs.count(run => run.outcomes.has(outcome)) < 5) == []
}

test "the allocator agrees with the model when some batches are urgent" (seed: u32) {
  set_time_limit(120s)
  _ = run_with_batches(seed, has_urgency: true)
}

test "the model's urgent batches really do meet every outcome" {
  set_time_limit(120s)
  runs = List.filled_by(150, seed => run_with_batches(seed, has_urgency: true).urgent_outcomes)
  expect UrgentOutcome.all.filter(outcome => runs.count(run => run.has(outcome)) < 5) == []
}

test "the allocator agrees with the model on thousands of slots on a page" {
  set_time_limit(120s)

  // The widths of a slot's number and of a shelf change at each power of two.
  var runs = List<Model>()
  for bits in 6..=12 {
    for slots in (1 << bits) - 1..=(1 << bits) + 1 {
      for _ in 0..2 {
        runs.push(
          run_shifting_traffic(runs.size, (edit rng) => config_with_crowded_pages(edit rng, slots))
        )
      }
    }
  }

  crowded = runs.filter(run => run.classes[0].per_page > 1000)
  expect crowded.sum(run => run.transfers) >= 20 and crowded.sum(run => run.messages_moved) >= 2000
}

test "the allocator agrees with the model on the default settings, as texts give way to photos" {
  set_time_limit(120s)

  // A page has 4,096 of the first size, and more of the second than 16 bits could count.
  text_size: BlockSize = each(256, 12)
  config = Config {
    page_count: 3,
    classes: [SizeClass { slot_size: text_size }, SizeClass { slot_size: 256 << 10 }],
  }

  var relay = Allocator.new(config), model = Model.new(config)
  var rng = random.new(1), now = Clock.monotonic()
  while model.put(edit relay, rng.bytes(rng.below(text_size + 1))) {}
  for _ in 0..model.messages.size * 3 / 4 {
    model.remove(edit relay, rng.below(model.messages.size))
  }

  photo = rng.bytes(250_000)
  for turn in 0..1000 {
    _ = model.put(edit relay, photo[turn..])
    model.remove(edit relay, rng.below(model.messages.size))
    _ = model.put(edit relay, rng.bytes(text_size))
    now += 500ms
    model.step(edit relay, now)
    if turn % 50 == 49 { model.compare(relay) }
  }

  expect model.transfers == 2 and model.messages_moved > model.classes[0].per_page / 3
}
