# slabs
This Stet package stores byte messages in a fixed amount of memory, for programs whose messages change in size over time. A disaster relay may hold short texts all morning and then receive photos, only to find its memory carved into the wrong sizes. This allocator moves memory from the sizes that can spare it to those that need it, and never loses a message in doing so.

The memory is divided into equal *pages*. You choose some size *classes*, and each page is cut into equal *slots* for one of them. A slot holds one message. When a class runs short, a *transfer* brings it a page from another class, the *donor*. The messages on that page move to the donor's other slots, and your handles to them keep working. You drive that work by calling `step`, which does a little each time.

## Move a page
Add the package to a Stet project with `stet add PATH/TO/THIS/FOLDER relay/slabs`. Save this as src/main.stet, and run it with `stet run src/main.stet`.

```stet
import relay/slabs { Allocator, Config, SizeClass }

fn main() {
  var memory = Allocator.new(Config {
    page_size: 4096,
    page_count: 4,
    classes: [SizeClass { slot_size: 64, guaranteed_pages: 1 }, SizeClass { slot_size: 1024 }],
  })

  // Texts fill all four pages, and then every other one is delivered.
  texts = List.filled_by(256, n => memory.put("text {n}"))
  for n, handle in texts {
    if n % 2 == 0 { _ = memory.remove(handle) }
  }

  // A quiet minute passes. A real program would pass Clock.monotonic() to every step.
  var now = Clock.monotonic()
  for _ in 0..60 {
    now += 1s
    _ = memory.step(now)
  }

  // No page has slots for a photo, so the first is refused.
  photo = List.filled(1000, u8(7))
  _ = memory.put(photo) catch refusal { Console.print("refused: {refusal}") }

  // Because of that refusal, steps move a page to the photos' class.
  loop {
    match memory.step(now).progress {
      :idle => break
      :moving(_) => {}
      :finished(transfer) => Console.print("{transfer}")
    }
  }

  // Now the photo fits, and the texts' handles still work.
  stored = memory.put(photo)
  if memory.get(stored) is some(bytes) { Console.print("stored {bytes.size} bytes") }
  if memory.get(texts[255]) is some(bytes) { Console.print("still here: {bytes.utf8_lossy()}") }
}
```

It prints the following. The transfer prints as a *summary* of the figures that justified it.

```text
refused: there's no free slot for a message of this size
page 3 from 64 B to 1024 B slots: recipient refused 1 with 0 free, 0 pages and a recent peak of 0, for a demand of 1; donor had 128 spare at 64 a page, 4 pages with 1 guaranteed; moved 32 of 32 messages, 256 B
stored 1000 bytes
still here: text 255
```

To watch a relay's whole day, from texts to photos and back, run `stet run demo/main.stet` in this folder.

## Reserve room for a batch
If a sender announces a batch, make a *reservation* for it, and steps will bring the pages before any message is refused. Each reserved slot is *waiting* until there's room for it, and then it's *ready*.

```stet
import relay/slabs { Allocator, Config, SizeClass }

fn main() {
  var memory = Allocator.new(Config {
    page_count: 64,
    classes: [SizeClass { slot_size: 256, guaranteed_pages: 4 }, SizeClass { slot_size: 256 << 10 }],
  })

  // A sender announces up to 100 photos. Hold room for them for about a minute.
  batch = memory.reserve(250_000, 100, life_windows: 60)

  // Carry on stepping until there's room for them all.
  loop {
    _ = memory.step(Clock.monotonic())
    slots = memory.readiness(batch) else {
      Log.line("there was no room in time")
      return
    }

    if slots.waiting == 0 { break }
  }

  // Tell the sender to go ahead. Only 90 photos come, so give the other slots back.
  handles = List.filled_by(90, n => memory.put_reserved(batch, List.filled(250_000, u8(n))))
  _ = memory.cancel(batch)
  Console.print("stored {handles.size} photos")
}
```

```text
stored 90 photos
```

Ordinarily, a class keeps the pages that it needed lately, even while they stand empty. To let a batch take those too, pass `is_urgent: true` to `reserve`.

## What's proved
These hold for any config that `new` accepts and any order of calls on one allocator. They're about the real pages, slots and bytes.

**Messages are safe.**
- A handle leads to its own message, byte for byte, until you remove it, however often it's moved. After that it leads to nothing.
- No two messages get equal handles, and no two reservations are equal.
- Every message on a page that's leaving has a slot kept for it, which new messages can't take.

**Reservations are honored.**
- A ready slot stays yours until you use it or its reservation ends, and a message that fits it is always stored.
- No reservation waits while its class has a free slot, or there's a page that no class has had yet.
- An ended reservation holds no slot, counts toward no new transfer, and never comes back.

**Pages move for good reasons.**
- No class falls below the pages that you guaranteed it, and no page is lost or counted twice.
- A class that receives a page loses none until it has *cooled*. By default that takes at least 30 seconds after a transfer, however often you step.
- The calls follow the rules below on which messages and reservations are accepted, which slots are ready, when a reservation ends, how time is counted, and when and between which classes a page moves.
- No step is idle while one class needs a page by those rules and another can spare one.
- Every figure is true, both in a `Transfer` and from `figures`.
- A program that never reserves urgently never sees an urgent transfer.

**The work is bounded.**
- A step copies just the message bytes that it reports, and keeps to your limits on the bytes that it copies and the slots that it looks at. The count covers every byte that changes, but no proof would notice bytes that were copied twice and counted once.
- No traffic can hold up a transfer beyond the number of steps that the rules give.
- `new` never panics. `put`, `get`, `remove`, `step` and the four calls for reservations always end, never allocate, and never panic. The exceptions are storing a 2^64th message, making a 2^64th reservation, and counting more than 2^56 refusals for one class in one window of time.

It isn't proved that every class ends up with enough pages, and the limits below show how one may not.

## What's only tested
- A burst that keeps coming ends up fitting. Only one round of that is proved, as "Bursts and retries" explains.
- `new` gives the right error for a bad config, and its limit on slots falls in the right place.
- New messages go to a class's fullest pages, so that the others can drain.
- Another project can compare handles and reservations, but can't make or alter one.
- Errors and summaries are worded correctly, and the programs above print what's shown.

The rules are also tested against a plain model, which shares no code with the allocator or its claims. Speed and memory are only measured.

## Calls and settings
| Call | What it does |
|-|-|
| `put(bytes)` | Copies a message into the smallest class that it fits. Fails with `:full` or `:too_large`. |
| `get(handle)` | Returns the message without copying it, or none if it was removed. |
| `remove(handle)` | Frees its slot. Returns false if it was already removed. |
| `reserve(message_size, count, life_windows, is_urgent = false)` | Sets aside slots for a batch, in the smallest class that fits. Fails with `:too_large`, `:impossible` or `:too_many`. |
| `readiness(reservation)` | Returns how many of its slots are `ready` and `waiting`, or none if it has ended. |
| `put_reserved(reservation, bytes)` | Copies a message into one of its ready slots. Fails with `:ended`, `:too_large` or `:not_ready`. |
| `cancel(reservation)` | Gives up its unused slots. Returns false if it had already ended. |
| `step(now)` | Does a little maintenance, and reports `:idle`, `:moving(transfer)` or `:finished(transfer)`. |
| `figures(class)` | Returns a class's pages, messages, recent refusals, peak and demand, cooling, and its free, ready, waiting and spare slots. Classes are numbered from 0 to `class_count() - 1`. |

A call that fails gives the first of those reasons that applies. `reserve` and `put_reserved` then change nothing, and count no refusal. You can compare handles and reservations, and use them as keys. An allocator has one owner and no locks.

A `Config` needs a `page_count` and its `classes`, from the smallest slots to the largest. Each class has a `slot_size`, and may have `guaranteed_pages`. The other settings have defaults.

| Setting | Default | Meaning |
|-|-|-|
| `page_size` | 1 MiB | The size of a page, which has to hold the largest slot. |
| `window` | 1 s | The period over which traffic is counted. |
| `history_windows` | 10 | How many past windows are remembered. |
| `cooling_windows` | 30 | How many whole windows a class cools for. |
| `headroom_percent` | 10 | The margin that a donor keeps above the most that it held lately. |
| `step_bytes` | 16 KiB | The most message bytes that one step copies. A larger message is copied over several steps. |
| `step_slots` | 256 | The most slots that one step looks at. |
| `max_reservations` | 16 | The most reservations that can be open at once. |

## The rules
### Time and pages
A window ends at the first step that comes at least `window` after it began. The *recent* windows are the current one and the `history_windows` before it. A class's *recent peak* is the most messages that it held at once in them.

Each class starts with its guaranteed pages. The rest are *uncut*, and go at once to whichever class needs them first. So `put` fails with `:full` exactly if its class has no free slot and no page is uncut, even if a larger class has room. Once all are cut, pages only move by transfers, one at a time.

A class that receives a page, whether uncut or transferred, cools for the rest of that window and `cooling_windows` more. Each further page starts its cooling again. It can't donate while it cools.

### Reservations
- A class's free slots go at once to its waiting reservations, oldest first. A new one that still waits takes just the uncut pages that it needs, and steps find the rest.
- You can use a ready slot while others wait. It takes any message that fits, even one that would fit a smaller class. `put` never takes a ready slot.
- A reservation ends when you use its last slot or cancel it, or when the current window and `life_windows` more have ended. Its ready slots become free, and its messages stay.
- A reservation is `:impossible` if its count, plus its class's ready and waiting slots, wouldn't fit on all the pages that aren't guaranteed to other classes. It's `:too_many` if `max_reservations` are open.

### Which class gets a page
From here on, a class's ready slots don't count among its slots, or toward its peak.
- A class's *demand*, at each refusal, is the messages that it holds plus its refusals in a row, counting that one. A row ends when `put` stores a message in that class, or the window ends, and at no other time.
- Its *ceiling* is twice its recent peak, or one page's slots if that's more.
- If it refused anything recently, it wants its largest recent demand, or one slot more than its messages if that's more, but no more than its ceiling. Its *shortfall* is how many of those slots it lacks.
- It's *starving* while it has a shortfall or a waiting slot.

A page goes to the class of the reservation that's *first in line*. That's the oldest urgent one with a waiting slot, or else the oldest with one. If none waits, the page goes to the class with the largest shortfall. Since slots go to a class's oldest reservations first, an urgent one also draws pages for those ahead of it in its class.

### Which class gives one
A donor always has more than its guaranteed pages, and isn't cooling. When no transfer is under way, a step does the first of these that it can.
1. It begins an *ordinary transfer* if a class is starving, and another refused nothing recently and could hold its recent peak plus `headroom_percent` without a page. The donor is the one with the most whole pages to spare above its peak.
2. It begins an *urgent transfer* if an urgent reservation has a waiting slot, and another class has a page's worth of free slots right now, whatever its recent traffic. The donor is the one with the most whole pages' worth.
3. It reports `:idle`.

The donor gives up one of its emptiest pages. A transfer that has begun always finishes, even if the traffic changes, its reservation ends or another becomes first in line. It takes at most `page_size / step_bytes + slots_per_page / step_slots + 1` steps, which is 81 with the defaults and a donor of 256-byte slots. Its `Transfer` has the page, both classes' figures from when it was decided, how much was moved, and whether it `is_urgent`.

### Bursts and retries
A class has to fill its new pages to earn more, so a burst can only double it. A burst that keeps coming comes to fit, whatever the gap and however many pages its class began with, if the other classes are idle and can spare the pages. Its messages needn't stay until the next step. One round is proved: if a burst came within one recent window and has been removed, its class is starving until it has room for the whole burst or has doubled its pages.

A retry looks just like a new message, so every `:full` counts as a refusal. Try each message once a window, counting its first try, or retry only while `figures(class).free_slots` is above 0. A backlog that's retried like that and kept is proved to draw at most one page more than it needs, if its class had no recent refusals before it.

Both proofs are about one class's counts, with no reservations or other traffic in that class.

## Limits
### Pages take time to move
- **You have to step often enough.** With the batch example's config, and memory half full of 256-byte texts, ten steps a second readied only 76 of the 100 slots in time. A hundred a second readied them all.
- **Time only passes in steps.** A long gap between steps is just one window of cooling, of history and of a reservation's life. The allocator believes your clock, so after a time that's a day ahead, no window ends for a day.
- **Unannounced traffic moves pages only by being refused.** With no pages and 4 slots on each, bursts of 100 photos have 100, 96, 92, 84, 68 and 36 refused, and the seventh fits. If a burst can't wait, reserve room for it, or guarantee its class the pages.
- **Traffic that swings about as fast as cooling can do worse than a fixed split.** When photos and texts took turns every 30 seconds, more of both were refused than with half the pages guaranteed to each.

### A class can go without
- **Another class's headroom can keep a class from ever having a page.** Texts that keep peaking at 3,666 of their 4,096 slots keep all 64 pages, though they never need six of them. If every class is busy, only urgency moves a page.
- **An idle step doesn't say why a starving class got no page.** Look at the other classes' `figures` to find out.
- **Careless retries can draw pages up to the ceiling.** One message that's retried many times in a window can double a full class, which then has to cool. A class that has held nothing lately gets just one page.
- **Messages that are refused and then reserved count both ways** while the refusals are recent. 120 photos that needed 30 pages drew 45, so reserve before you try them.

### Reservations have costs
- **Any reservation can expire unfilled,** even an urgent one, if others are ahead in line or the empty pages belong to a class that's cooling.
- **A waiting reservation holds up other traffic.** Its class refuses ordinary messages, even on its guaranteed pages, since every freed slot goes to the reservation. While it's first in line, no transfer begins to another class. So keep lives short, and cancel what you no longer need.
- **Cancelling doesn't give pages back.** Any cancelled batch's new pages stay until their class has cooled.
- **Ordinary reservations can make an urgent one `:too_many` or `:impossible`.**
- **Urgency can cost other classes their next messages.** They keep their stored messages and ready slots, but one batch can take them down to their guaranteed pages or leave them no free slot, and `spare_slots` may go below 0. They only draw the pages back once the batch's class has cooled, by refusing messages or reserving room. To protect a class, give it `guaranteed_pages`.

### A caller's mistakes aren't refused
- **A handle or a reservation from another allocator isn't detected.** It may read or remove an unrelated message, or use or cancel an unrelated reservation.
- **A number that's out of range panics** in your own code, as you pass it or put it in a config, so check numbers that come from outside. A batch's `count`, `page_size`, `slot_size`, `history_windows`, `step_bytes` and `step_slots` have to be at least 1. No size or count may be negative or over 2^56, and a page or a slot has to be under 4 GiB. `figures` panics for a class that doesn't exist.

### Large settings slow it down
- **A step that ends a window goes through every class's history.** With 13 classes, that took 15 µs for 3,600 `history_windows` and 0.6 ms for 86,400, and three times as long when each class's busiest window was being forgotten. Use a longer `window` to remember more.
- **`reserve`, `readiness`, `put_reserved` and some steps search a table of `max_reservations` entries,** so don't set that far higher than you need. With 1,000 entries, a step took 2 µs to check a class for urgency, and 30 µs to choose between two waiting classes.

## Speed and memory
`new` reserves the pages, and 20 to 24 bytes of bookkeeping for each slot that they'd hold if all were cut to the smallest size. The system supplies that memory as it's first touched. No other call's work grows with the number of pages or messages, except that `reserve` cuts each uncut page that it takes. A step looks at every class.

bench/main.stet fills 1 GiB with 5.8 million texts, and then shifts 642 pages to photos. On one x86-64 core, a `put` and a `remove` together took 22 ns in the cache, and a `get` or a `remove` at random took about 75 ns. An idle step took 20 ns, and a copying step 11 µs, with 99% under 25 µs. With `put_reserved` in place of `put`, that first pair takes about half as long again.

## Working on the package
slabs.stet has the calls and their claims. It asks ledger.stet which class gets a slot or a page, and has store.stet hold the bytes. terms/ defines the claims' words, proved.stet has the laws about many calls, and proofs/ has what only the proofs need. tests/ has the model and a file for each subject, and test/ has the scripts. NOTES.md lists the rules that must always hold, and a few finer ones.

Check a change with `stet prove --thorough`, and then `stet test --thorough --scripts`. A project that imports this one checks some of the claims again, which adds up to a minute to its first `stet prove`.
