# slabs
A size-class allocator for byte messages that moves pages to where they're needed. When one class is refusing messages and another has had a page to spare for a while, it moves that page's messages into the donor's other slots and recuts the page. Your handles keep working throughout.

Add it to a Stet project with `stet add PATH/TO/THIS/FOLDER relay/slabs`, and then:

```stet
import relay/slabs { Allocator, Config, SizeClass }

fn main() {
  var memory = Allocator.new(Config {
    page_count: 64,  // Pages are 1 MiB by default.
    classes: [SizeClass { slot_size: 256, guaranteed_pages: 4 }, SizeClass { slot_size: 256 << 10 }],
  })

  handle = memory.put("Bridge is out at mile 12") catch refusal {
    Log.line("not stored: {refusal}")
    return
  }

  // Call this often, such as once each time around your event loop.
  step = memory.step(Clock.monotonic())
  if step.progress is :finished(transfer) { Log.line("{transfer}") }

  if memory.get(handle) is some(bytes) { Console.print(bytes.utf8_lossy()) }
  _ = memory.remove(handle)
}
```

demo/main.stet plays a relay's day, from texts to photos and back. Build it with `stet build demo/main.stet -o tmp/demo`, and run `tmp/demo`.

| Call | What it does |
|-|-|
| `put(bytes)` | Copies a message into the smallest class that it fits. Fails with `:full` or `:too_large`. |
| `get(handle)` | Returns the message without copying it, or none if it was removed. |
| `remove(handle)` | Frees its slot. Returns false if it was already removed. |
| `reserve(message_size, count, life_windows, is_urgent = false)` | Sets aside slots for a batch, in the smallest class that fits. Fails with `:too_large`, `:impossible` or `:too_many`. |
| `readiness(reservation)` | Returns how many of its slots are `ready` and `waiting`, or none if it has ended. |
| `put_reserved(reservation, bytes)` | Copies a message into one of its ready slots. Fails with `:ended`, `:too_large` or `:not_ready`. |
| `cancel(reservation)` | Gives up its unused slots. Returns false if it had already ended. |
| `step(now)` | Does a little maintenance, and reports `:idle`, `:moving(transfer)` or `:finished(transfer)`. |
| `figures(class)` | Returns a class's pages, messages, recent refusals, peak and demand, cooling, and its free, ready, waiting and spare slots. Classes are numbered from 0 to `class_count() - 1`. |

A `Transfer` has the page, both classes' figures from the moment it was decided, how much was moved, and whether it `is_urgent`. An allocator has one owner and no locks.

You can compare handles, and use them as keys in a Map or a Set. Two from one allocator are equal exactly if the same call returned them, even after a move, a removal or the reuse of a slot. You can't make one up or alter one. Use a handle only with the allocator that it came from.

## Reserving room for a batch
When a sender announces a batch, reserve its slots, and steps will bring the pages before any message is refused.

```stet
import relay/slabs { Allocator, Config, SizeClass }

fn main() {
  var memory = Allocator.new(Config {
    page_count: 64,
    classes: [SizeClass { slot_size: 256, guaranteed_pages: 4 }, SizeClass { slot_size: 256 << 10 }],
  })

  // A sender announces up to 100 photos. Hold room for them for about a minute.
  batch = memory.reserve(250_000, 100, life_windows: 60)

  // Carry on stepping until there's room for them all.
  loop {
    _ = memory.step(Clock.monotonic())
    slots = memory.readiness(batch) else {
      Log.line("there was no room in time")
      return
    }

    if slots.waiting == 0 { break }
  }

  // Tell the sender to go ahead. Only 90 photos come, so give the other slots back.
  handles = List.filled_by(90, n => memory.put_reserved(batch, List.filled(250_000, u8(n))))
  _ = memory.cancel(batch)

  // Deliver them like any other messages.
  for handle in handles {
    if memory.get(handle) is some(photo) { Console.print("delivered {photo.size} bytes") }
    _ = memory.remove(handle)
  }
}
```

- **Each unused slot is ready or waiting.** A class's free slots go at once to its waiting reservations, oldest first. A new one that still waits takes the uncut pages that it needs, which starts cooling, and steps find the rest. If nobody can donate, it waits.
- **You can use a ready slot while others wait.** It takes any message that fits, even one that would fit a smaller class. `put` never takes a ready slot.
- **A reservation ends** when you use its last slot or cancel it, or when the current window and `life_windows` more have ended. Its ready slots become free, its messages stay, and a transfer that's under way still finishes.
- **It's `:impossible`** if its count, plus the class's ready and waiting slots, wouldn't fit on all the pages that aren't guaranteed to other classes. It's `:too_many` if `max_reservations` are open.
- **A call that fails** gives the first reason that applies, in the order of the table above. `reserve` and `put_reserved` then change nothing, and count no refusal.

Like handles, reservations can be compared and used as keys, can't be made up, and are only for the allocator that they came from.

**A class refuses ordinary messages while a reservation of its own waits,** since every slot that's freed goes to the reservation, even on its guaranteed pages. If nobody can donate, or other reservations are ahead in line, that may last for the reservation's whole life. So keep lives short, and cancel a reservation that you no longer need.

## Urgent batches
If texts fill the memory for a moment every few seconds, they never have a page to spare, and a reservation for photos waits until it expires. If you'd rather have the photos, reserve them urgently:

```stet
batch = memory.reserve(250_000, 8, life_windows: 60, is_urgent: true)
```

When an urgent reservation has a waiting slot, and no class can donate by the ordinary rules in the next section, a step begins an *urgent transfer*.
- **The recipient** is the class of the oldest urgent reservation that has a waiting slot.
- **The donor** has the most whole pages' worth of free slots right now, whatever its recent traffic, and keeps no headroom. It needs at least one page's worth, and more than its guaranteed pages, and it mustn't be cooling. If there's no such class, the step is idle.
- **A tie** between donors goes to the class with smaller slots.
- **Its summary** ends with "; urgent, donor had N free".

An urgent reservation also goes ahead of ordinary ones for pages that are spare. Slots still go to a class's oldest reservations first, so it draws pages for those ahead of it in its class too. It can still expire, even beside free pages, if their class is cooling.

**Urgency can cost the other classes messages.** Nothing that they've stored is lost, and nor is a ready slot, but one batch can take them down to their guaranteed pages, or leave them with no free slot. Their next burst is then partly or wholly refused, and their next reservation may wait. A donor keeps its recent peak, so its `spare_slots` may go below 0.

**The pages come back slowly.** The recipient keeps them at least until it has cooled, even if you cancel. Then the donor draws them like any other class, by refusing messages or by reserving room. To protect a class from urgency, give it `guaranteed_pages`.

## When a page moves
Each class starts with its guaranteed pages, and the rest go uncut to whichever class needs them first. After that, pages move one at a time. *Recent* windows are the current one and the `history_windows` before it. These rules leave a class's ready slots out of its slots, and they don't raise its peak.
- **A class's demand,** at each refusal, is the messages that it holds plus its refusals in a row, counting that one. A row ends when `put` stores a message in that class, or the window ends. Its *recent demand* is the largest in any recent window, or 0. That's `demand` in its figures, and a transfer's summary gives the recipient's unless it's 0.
- **Its ceiling** is twice its recent peak of messages, or one page's slots if that's more.
- **If it refused anything recently, it wants** its recent demand, or one slot more than its messages if that's more, but no more than its ceiling.
- **Its shortfall** is what it wants less its slots, if that's above 0.
- **It's starving** while it has a shortfall or a waiting slot.
- **The page goes to** the class of the reservation that's *first in line:* the oldest urgent one that has a waiting slot, or else the oldest of any that has one. If none waits, it goes to the largest shortfall, and a tie goes to the smaller slots.
- **A class can donate** in an ordinary transfer if it has more than its guaranteed pages, isn't cooling, refused nothing recently, and could hold its recent peak plus `headroom_percent` without the page. The one with the most pages to spare goes first.
- **It gives up its emptiest page,** or one that's within a sixteenth of a page of that. Room for that page's messages is set aside at once.

**A class with only refusals waits behind every reservation** that has a waiting slot. If the first in line needs more pages than are spare, it gets them all, and other classes get none until it fills or ends.

The ceiling only decides whether a transfer begins, so the last page may take a class past it. It takes no page away, and doesn't limit guaranteed or uncut pages, or those that reservations draw.

**Retries can draw pages up to the ceiling.** A retry looks just like a new message, so every `:full` counts as a refusal. However often you retry, a class that has held nothing lately gets one page. But one message that's retried many times in a window can double the pages of a class that's full, say from 5 to 10, and they stay until it has cooled. To draw at most one page more than a backlog needs, try each message once a window, counting its first try, or retry only while `figures(class).free_slots` is above 0. Messages that are refused and then reserved count both ways while the refusals are recent: 120 photos that needed 30 pages drew 45. So reserve before you try them.

**A sudden burst takes several rounds to provide for.** A class has to fill its new pages to earn more, so it only doubles each time, though its messages needn't stay until the next step. With no pages and 4 slots on each, bursts of 100 photos have 100, 96, 92, 84, 68 and 36 refused, and the seventh fits. A burst that keeps coming always comes to fit, whatever the gap and however many pages its class began with, if the other classes are idle and can spare the pages. If it can't wait, reserve room for it, or give its class `guaranteed_pages`.

| Setting | Default | Meaning |
|-|-|-|
| `page_size` | 1 MiB | Less than 4 GiB, and at least the largest slot. |
| `window` | 1 s | A window ends at the first step that comes at least this long after it began. |
| `history_windows` | 10 | How many past windows are remembered. |
| `cooling_windows` | 30 | A class that receives a page can't donate for the rest of that window and this many more. |
| `headroom_percent` | 10 | The margin that a donor keeps above its recent peak. |
| `step_bytes` | 16 KiB | The most message bytes that one step copies. A larger message is copied over several steps. |
| `step_slots` | 256 | The most slots that one step looks at. |
| `max_reservations` | 16 | The most reservations that can be open at once. |

## Speed and memory
`new` reserves the pages, and 20 to 24 bytes of bookkeeping for each slot that they'd hold if all were cut to the smallest size. The system supplies that memory as it's first touched. No other call's work grows with the number of pages or messages, except that `reserve` cuts each uncut page that it takes. A step looks at every class, and one that ends a window goes through their whole history. With 13 classes, that took 15 µs for 3,600 `history_windows` and 0.6 ms for 86,400, and it takes about three times as long when each class's busiest window is being forgotten. So use a longer `window` to remember more.

`reserve`, `readiness`, `put_reserved` and a step that ends a window go through a table of `max_reservations` entries, so don't set that far higher than you need. Such a step goes through it again for each class that has a reservation, and once more if an urgent one is open. While one is, a step that finds a donor goes through it up to twice for each class that waits. That took 2 µs for one class and 1,000 entries. If several classes wait, a step that begins a transfer also searches it for their oldest reservations, which took 30 µs for two classes and 1,000 entries.

bench/main.stet fills 1 GiB with 5.8 million texts, and then shifts 642 pages to photos. On one x86-64 core, a `put` and a `remove` together took 22 ns in the cache, and a `get` or a `remove` at random took about 75 ns. An idle step took 20 ns, and a copying step 11 µs, with 99% under 25 µs. With `put_reserved` in place of `put`, that first pair takes about half as long again.

## What's proved
These hold for any config that `new` accepts and any order of calls. They're about the real pages, slots and bytes.

**Messages**
- A handle leads to its own message, byte for byte, until you remove it, however often it's moved. After that it never leads to anything.
- No two messages get equal handles, whether `put` or `put_reserved` stored them.
- `put` stores a message in the smallest class that it fits. It fails with `:full` exactly if that class has no free slot and no page is uncut, and with `:too_large` exactly if no class fits.

**Reservations**
- A ready slot stays yours until you use it or its reservation ends, and a message that fits it is always stored, whatever else is stored, reserved or moved.
- No reservation waits while its class has a free slot or a page is uncut. Slots go to the oldest first, and `reserve` takes no more uncut pages than it needs.
- A reservation ends exactly when its last slot is used, it's cancelled or its last window ends. After that it holds no slot, counts toward no new transfer, and never comes back.
- No two calls of `reserve` return equal reservations.
- `reserve` and `put_reserved` fail exactly as described above, and then change nothing.

**Pages**
- No class falls below its guaranteed pages, and no page is lost or counted twice.
- Every message on a page that's leaving has a free slot waiting for it, which new messages can't take.
- A window ends at the first step that comes at least `window` after it began, and at no other time.
- A class that receives a page loses none until its cooling windows have ended. After a transfer, that's at least `cooling_windows` times `window` by the times that you pass to `step`, however often you call it.

**Transfers**
- When no transfer is under way, a step begins an ordinary one exactly if some class is starving and some class can donate. It picks the classes and the page as described above.
- Failing that, it begins an urgent one exactly if an urgent reservation has a waiting slot, and some class has a page's worth of free slots, is above its guarantee and isn't cooling. The page goes to a class where such a reservation waits, and the classes and the page are again picked as described.
- No transfer of either kind begins to another class while the reservation that's first in line waits.
- A program that never reserves urgently never sees an urgent transfer.
- However often you retry, no transfer begins to a class that has reached its ceiling, unless a reservation of its own waits. Ready slots don't count toward the ceiling.
- A class is starving if its reservation waits, or if it refused a message recently and is still full when you step. No step is idle while there's such a class and another can donate.
- Say that a class with no reservations is offered a burst within one window, and the burst is then removed. While that window is recent and nothing else is stored, the class is starving until it has room for the whole burst or has doubled its pages.
- Say that a class with no reservations or recent refusals is offered a backlog, which is then retried as advised above and kept. Transfers take it at most one page past what its messages and the backlog need.
- Every figure is true, both in a `Transfer` and from `figures`. Each stored message, refusal and removal is counted once, for its own class and window.
- A step copies just the message bytes that it reports, and no more than `step_bytes`. It looks at no more than `step_slots` of the leaving page's slots.
- Whatever the traffic does, a transfer takes at most `page_size / step_bytes + slots_per_page / step_slots + 1` steps, by the donor's `slots_per_page`. With the defaults and a donor of 256-byte slots, that's 81.

**Calls**
- `new` never panics, even if the settings don't fit together. It can still run out of memory, which ends the program.
- `put`, `get`, `remove`, `step` and the four calls for reservations always end, and never allocate.
- Those calls never panic, unless they're asked to store a 2^64th message, to make a 2^64th reservation, or to count more than 2^56 refusals for one class in one window.

**A number that's out of range does panic,** in your own code, as you pass it or put it in a config. So check numbers that come from a sender or a file. A batch's `count`, `page_size`, `slot_size`, `history_windows`, `step_bytes` and `step_slots` have to be at least 1. No size or count may be negative or over 2^56, and a page or a slot has to be under 4 GiB. `figures` panics for a class that doesn't exist.

The claims on each call are in slabs.stet, and terms/ defines their words. proved.stet has the laws about many calls, and proofs/ has what only the proofs need. A project that imports this one checks some of them again, which adds about half a minute to its first `stet prove`.

## Where the proofs stop
- They show that pages move by the rules above, and not that every class ends up with enough. Any reservation, even an urgent one, can expire while pages go to those ahead of it in line.
- The laws on bursts and backlogs are about one class's counts, which the claims on each call tie to the real messages. They leave out any other traffic in that class.
- They're about one allocator. Nothing detects a handle from another, which may equal one of this allocator's, and so read or remove an unrelated message. A reservation from another may likewise use or cancel an unrelated one.
- They believe the times that you pass to `step`, and a transfer only advances while you call it. After a time that's a day ahead, no window ends for a day.
- A step's count of copied bytes is proved to cover every byte that it changes in the pages. If it copied the same bytes twice and counted them once, no proof would notice.

## What's only tested
- Which error `new` gives for a bad config, and just where its limit on slots falls.
- That a whole series of bursts comes to fit, with any gap and starting pages. The proof covers one round of it.
- That new messages go to a class's fullest pages, so that the others can drain.
- That another project can compare handles and reservations and use them as keys, but can't make or alter one (test/importer.sh).
- The wording of refusals and transfers.

Speed and memory are only measured.

The rules are also tested against a plain model (tests/model.tests), which shares no code with the allocator or its claims. It runs shifting traffic on 1 to 12 classes, with and without reservations, both ordinary and urgent. Without them, it also runs pages of up to 4,097 slots, and the default settings with up to 87,381 slots on a page.
