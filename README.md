# slabs
A size-class allocator for byte messages that moves pages to where they're needed. When one class is refusing messages and another has had a page to spare for a while, it moves that page's messages into the donor's other slots and recuts the page. Your handles keep working throughout.

Add it to a Stet project with `stet add PATH/TO/THIS/FOLDER relay/slabs`, and then:

```stet
import relay/slabs { Allocator, Config, SizeClass }

fn main() {
  var memory = Allocator.new(Config {
    page_count: 64,  // Pages are 1 MiB by default.
    classes: [SizeClass { slot_size: 256, guaranteed_pages: 4 }, SizeClass { slot_size: 256 << 10 }],
  })

  handle = memory.put("Bridge is out at mile 12") catch refusal {
    Log.line("not stored: {refusal}")
    return
  }

  // Call this often, such as once each time around your event loop.
  step = memory.step(Clock.monotonic())
  if step.progress is :finished(transfer) { Log.line("{transfer}") }

  if memory.get(handle) is some(bytes) { Console.print(bytes.utf8_lossy()) }
  _ = memory.remove(handle)
}
```

demo/main.stet plays a relay's day, from texts to photos and back. Build it with `stet build demo/main.stet -o tmp/demo`, and run `tmp/demo`.

| Call | What it does |
|-|-|
| `put(bytes)` | Copies a message into the smallest class that it fits. Fails with `:full` or `:too_large`. |
| `get(handle)` | Returns the message without copying it, or none if it was removed. |
| `remove(handle)` | Frees its slot. Returns false if it was already removed. |
| `step(now)` | Does a little maintenance, and reports `:idle`, `:moving(transfer)` or `:finished(transfer)`. |
| `figures(class)` | Returns a class's pages, messages, recent refusals, spare slots and cooling. Classes are numbered from 0 to `class_count() - 1`. |

A `Transfer` has the page, both classes' figures from the moment it was decided, and how much was moved. An allocator has one owner and no locks.

You can compare handles, and use them as keys in a Map or a Set. Two from one allocator are equal exactly if the same `put` returned them, even after a move, a removal or the reuse of a slot. You can't make one up or alter one. Use a handle only with the allocator that it came from.

## When a page moves
Each class starts with its guaranteed pages, and the rest go uncut to whichever class fills up first. After that, pages move one at a time. *Recent* windows are the current one and the `history_windows` before it.
- **A class's ceiling** is twice its recent peak of messages, or one page's slots if that's more.
- **Its shortfall** is its worst recent window's refusals less its free slots, or its ceiling less all its slots, whichever is smaller.
- **It's starving** while its shortfall is above 0. The largest shortfall is served first.
- **A class can donate** if it has more than its guaranteed pages, isn't cooling, refused nothing recently, and could hold its recent peak plus `headroom_percent` without the page. The one with the most pages to spare goes first.
- **It gives up its emptiest page,** or one that's within a sixteenth of a page of that. Room for that page's messages is set aside at once.

The ceiling only decides whether a transfer begins, so the last page may take a class past it. It takes no page away, and doesn't limit guaranteed or uncut pages.

**Retries can draw pages up to the ceiling.** A retry looks just like a new message, so every `:full` counts as a refusal. However often you retry, a class that has held nothing lately gets one page. But one retried message can double the pages of a class that's full, say from 5 to 10, and they stay until it has cooled. The refusals go on counting while they're recent, so the class also grows if its peak rises in that time. To draw no more than you need, retry once a window, or as soon as `figures(class).free_slots` is above 0.

**A sudden burst takes several rounds to provide for.** A class has to fill its new pages to earn more, so it only doubles each time, though its messages needn't stay until the next step. With no pages and 4 slots on each, bursts of 100 photos have 100, 96, 92, 84, 68 and 36 refused, and the seventh fits. Give a class `guaranteed_pages` if it can't wait.

| Setting | Default | Meaning |
|-|-|-|
| `page_size` | 1 MiB | Less than 4 GiB, and at least the largest slot. |
| `window` | 1 s | A window ends at the first step that comes at least this long after it began. |
| `history_windows` | 10 | How many past windows are remembered. |
| `cooling_windows` | 30 | A class that receives a page can't donate for the rest of that window and this many more. |
| `headroom_percent` | 10 | The margin that a donor keeps above its recent peak. |
| `step_bytes` | 16 KiB | The most message bytes that one step copies. A larger message is copied over several steps. |
| `step_slots` | 256 | The most slots that one step looks at. |

## Speed and memory
`new` reserves the pages, and 20 to 24 bytes of bookkeeping for each slot that they'd hold if all were cut to the smallest size. The system supplies that memory as it's first touched. No other call's work grows with the number of pages or messages. A step looks at every class, and one that ends a window goes through their whole history. With 13 classes, that took 15 µs for 3,600 `history_windows` and 0.6 ms for 86,400, so use a longer `window` to remember more.

bench/main.stet fills 1 GiB with 5.8 million texts, and then shifts 642 pages to photos. On one x86-64 core, a `put` and a `remove` together took 22 ns in the cache, and a `get` or a `remove` at random took about 75 ns. An idle step took 20 ns, and a copying step 11 µs, with 99% under 25 µs.

## What's proved
These hold for any config that `new` accepts and any order of calls. They're about the real pages, slots and bytes.

**Messages**
- A handle leads to its own message, byte for byte, until you remove it, however often it's moved. After that it never leads to anything.
- No two calls of `put` return equal handles.
- `put` stores a message in the smallest class that it fits. It fails with `:full` exactly if that class has no slot left and no page is uncut, and with `:too_large` exactly if no class fits.

**Pages**
- No class falls below its guaranteed pages, and no page is lost or counted twice.
- Every message on a page that's leaving has a free slot waiting for it, which new messages can't take.
- A window ends at the first step that comes at least `window` after it began, and at no other time.
- A class that receives a page loses none until its cooling windows have ended. After a transfer, that's at least `cooling_windows` times `window` by the times that you pass to `step`, however often you call it.

**Transfers**
- When no transfer is under way, a step begins one exactly if some class is starving and some class can donate. It picks the classes and the page as described above.
- However often you retry, no transfer begins to a class that already has slots up to its ceiling.
- A class that refused a message recently, and is still full, is starving. No step is idle while there's such a class and another can donate.
- Every figure is true, both in a `Transfer` and from `figures`. Each `put`, refusal and `remove` is counted once, for its own class and window.
- A step copies just the message bytes that it reports, and no more than `step_bytes`. It looks at no more than `step_slots` of the leaving page's slots.
- Whatever the traffic does, a transfer takes at most `page_size / step_bytes + slots_per_page / step_slots + 1` steps. With the defaults and 256-byte slots, that's 81.

**Calls**
- `new` never panics, even on a bad config. It can still run out of memory, which ends the program.
- `put`, `get`, `remove` and `step` always end, and never allocate.
- They never panic, unless `put` is asked to store its 2^64th message, or to count more than 2^56 refusals for one class in one window.

The claims on each call are in slabs.stet, and terms/ defines their words. proved.stet has the laws about many calls, and proofs/ has what only the proofs need. A project that imports this one checks some of them again, which adds about half a minute to its first `stet prove`.

## Where the proofs stop
- They're about one allocator. Nothing detects a handle from another, which may equal one of this allocator's, and so read or remove an unrelated message.
- They believe the times that you pass to `step`, and a transfer only advances while you call it. After a time that's a day ahead, no window ends for a day.
- The message bytes that a step copies are those that arena.stet tallies, since no other module can write to the pages. The tally is proved to cover every byte that changes. If that module wrote the same bytes twice and tallied them once, no proof would notice.

## What's only tested
- Which error `new` gives for a bad config, and just where its limit on slots falls.
- That new messages go to a class's fullest pages, so that the others can drain.
- That another project can compare handles and use them as keys, but can't make or alter one (test/importer.sh).
- The wording of refusals and transfers.

Speed and memory are only measured.

The rules are also tested against a plain model (tests/model.tests), which shares no code with the allocator or its claims. It runs shifting traffic on 1 to 12 classes and on pages of up to 4,097 slots, and runs the default settings with up to 87,381 slots on a page.
