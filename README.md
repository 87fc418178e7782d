# slabs
A size-class allocator for byte messages that moves pages to where they're needed. When one class is refusing messages and another has had a page to spare for a while, it moves that page's messages into the donor's other slots and recuts the page. Your handles keep working throughout.

Add it to a Stet project with `stet add PATH/TO/THIS/FOLDER relay/slabs`, and then:

```stet
import relay/slabs { Allocator, Config, SizeClass }

fn main() {
  var memory = Allocator.new(Config {
    page_count: 64,  // Pages are 1 MiB by default.
    classes: [SizeClass { slot_size: 256, guaranteed_pages: 4 }, SizeClass { slot_size: 256 << 10 }],
  })

  handle = memory.put("Bridge is out at mile 12") catch refusal {
    Log.line("not stored: {refusal}")
    return
  }

  // Call this often, such as once each time around your event loop.
  step = memory.step(Clock.monotonic())
  if step.progress is :finished(transfer) { Log.line("{transfer}") }

  if memory.get(handle) is some(bytes) { Console.print(bytes.utf8_lossy()) }
  _ = memory.remove(handle)
}
```

demo/main.stet plays a relay's day, from texts to photos and back. Build it with `stet build demo/main.stet -o tmp/demo`, and run `tmp/demo`.

| Call | What it does |
|-|-|
| `put(bytes)` | Copies a message into the smallest class that it fits. Fails with `:full` or `:too_large`. |
| `get(handle)` | Returns the message without copying it, or none if it was removed. |
| `remove(handle)` | Frees its slot. Returns false if it was already removed. |
| `step(now)` | Does a little maintenance, and reports `:idle`, `:moving(transfer)` or `:finished(transfer)`. |
| `figures(class)` | Returns a class's pages, messages, recent refusals, spare slots and cooling. Classes are numbered from 0 to `class_count() - 1`. |

A `Transfer` has the page, both classes' figures from the moment it was decided, and how much was moved. An allocator has one owner and no locks. Use a handle only with the allocator that it came from.

## When a page moves
Each class starts with its guaranteed pages, and the rest go uncut to whichever class fills up first. After that, pages move one at a time. *Recent* windows are the current one and the `history_windows` before it.
- **A class is starving** while it has fewer free slots than it had refusals in its worst recent window. The largest shortfall is served first.
- **A class can donate** if it has more than its guaranteed pages, isn't cooling, refused nothing recently, and could hold its recent peak plus `headroom_percent` without the page. The one with the most pages to spare goes first.
- **It gives up its emptiest page,** or one that's within a sixteenth of a page of that. Room for that page's messages is set aside at once.

| Setting | Default | Meaning |
|-|-|-|
| `page_size` | 1 MiB | Less than 4 GiB, and at least the largest slot. |
| `window` | 1 s | A window ends at the first step that comes at least this long after it began. |
| `history_windows` | 10 | How many past windows are remembered. |
| `cooling_windows` | 30 | A class that receives a page can't donate for the rest of that window and this many more. |
| `headroom_percent` | 10 | The margin that a donor keeps above its recent peak. |
| `step_bytes` | 16 KiB | The most that one step copies. A larger message is copied over several steps. |
| `step_slots` | 256 | The most slots that one step looks at. |

## Speed and memory
`new` reserves the pages, and 20 to 24 bytes of bookkeeping for each slot that they'd hold if all were cut to the smallest size. The system supplies that memory as it's first touched. No other call's work grows with the number of pages or messages.

bench/main.stet fills 1 GiB with 5.8 million texts, and then shifts 642 pages to photos. On one x86-64 core, a `put` and a `remove` together took 22 ns in the cache, and a `get` or a `remove` at random took about 75 ns. An idle step took 20 ns, and a copying step 11 µs, with 99% under 25 µs.

## What's proved
The ledger is the part that counts each class's pages and messages, and decides on transfers. In its counts:
- No class falls below its guaranteed pages, and no page is lost or counted twice.
- A class's messages always fit on the pages that it keeps, even while one is leaving.
- A transfer's recipient loses no page until its cooling windows have ended, whatever the traffic does.
- When no transfer is under way, one begins exactly if some class is starving and some class can donate. It's between two such classes.
- A message is refused only if its class is full and no uncut page is left.

Also, `put`, `get`, `remove` and `step` never allocate, and no step reports copying more than `step_bytes`.

## What's only tested
- That messages read back unaltered however they move, and that a removed message's handle finds nothing.
- That the real pages and slots match the ledger's counts, and that a step changes no more bytes than it reports.
- The values in a transfer's figures, which class and page are picked, when windows end, and that every transfer finishes.

Most of that is by comparison with a plain model (tests/model.tests) under generated, shifting traffic. Indexes and arithmetic aren't proved safe, but are checked at run time.
