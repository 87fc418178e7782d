# Reviews

## 2027-01-08, at 679f348
One bug that matters, and one in wording. No stored message was lost or altered, and no guarantee or cooling period was broken.

Unless it says otherwise, each case has 64 pages of 4,096 bytes and the default settings. Texts have 64-byte slots and 4 guaranteed pages, and photos (1,000 bytes) have 1,024-byte slots and none. First 4,096 texts are stored and removed, and 100 steps are made, a second apart. To *settle* is to step until a step is idle.

### Bugs
**1. A burst that recurs every few seconds never fits, though most pages stand empty.**
- **Input:** Offer 100 photos, and remove those that were stored. Settle once a second for 10 seconds. Repeat.
- **Right answer:** 100, 96, 92, 84, 68 and 36 are refused, and then none. README.md gives those figures, and says that "the seventh fits" and that the messages "needn't stay until the next step", with no condition on how often bursts come. The ticket on retries (f78ccc9) says that a class that really fills its pages "must go on growing, even if its messages are all removed before each step".
- **What it did:** 36 photos were refused in the seventh burst, and in every one up to the 1,000th. Photos stayed at 16 pages, while texts kept 48 empty ones that they could spare. With bursts 2, 3, 5 and 60 seconds apart, it stuck at 4, 8, 32 and 36 refused. At 1 second, the only gap that's tested, the seventh fits. With a step every millisecond and bursts 10 seconds apart, it stuck at 32.
- This does follow the shortfall formula in that same ticket and in README.md, so the formula and the promise disagree. README.md warns of the effect only for an urgent transfer's donor, but this case has no reservation.

**2. A transfer's line says "1 pages" of its donor.**
- **Input:** One page, and no guarantees. Try a photo, settle, and print the transfer.
- **Right answer:** "1 page with 0 guaranteed", as the line words it for the recipient.
- **What it did:** "1 pages with 0 guaranteed".

### For the owner to decide
Each of these follows a ticket or a stated limit, but could hurt a user.
- **One urgent batch can halve the texts' room for good.** Texts burst to 4,096 every 10 seconds, and are gone by each step. Reserve 240 photos urgently, settle, and use and free every slot. An hour later, 2,048 texts of each burst are still refused, while photos keep 32 empty pages. It looks like bug 1.
- **An urgent reservation can lose every page to a later, ordinary one.** Add a class of 256-byte slots. Reserve 8 photos urgently, then 960 messages of 200 bytes, both for 60 windows, and settle. The ordinary one gets all 60 spare pages, and the urgent one expires with no slot, though nothing is stored.
- **An urgent reservation can expire beside empty memory that's cooling** (the open question in NOTES.md). On a new allocator, store and remove 4,096 texts, and reserve 8 photos urgently. They wait 31 seconds, and with a life of 10 they expire.
- **A number that's out of range panics, where a caller might expect a refusal.** That happens for a batch of 0 photos, which a sender could announce, for a life of `Int.max_value()`, and for a `page_size` or `history_windows` of 0. The panic is on the caller's line. README.md now says so.
- **A waiting reservation shuts its class.** Reserve 240 photos, settle, and reserve 300 texts. An ordinary text is refused, though no text is stored on the 4 guaranteed pages.
- **One retried photo still doubles a full class.** With 120 photos on 30 pages, 1,000 tries of one more draw another 30. Of the next 2,000 texts, 1,744 are refused.
- **Another allocator's handle read and removed an unrelated message,** and its reservation cancelled an unrelated one. Both were each allocator's first.
- **One step that's a day ahead stops the windows.** A reservation with a life of 0 was still open after an hour of steps.
- **Many reservations are slow.** With `max_reservations` and `page_count` to match, opening and using 10,000 of one slot each took 0.2 s, and 100,000 took 24 s.

### What else was tried
None of this found a fault. All but the last line ran from a separate, importing project.
- A new model, written from README.md's rules, over 40,000 random configs of 3,000 calls each. It compared every refusal, figure, reservation and choice of classes, and read every message back at each step of 549,000 transfers, 195,000 of them urgent. It had no pages, 1-byte pages and steps, empty messages, many ties, stale handles and times that go backward.
- Pages of 2^32 - 1 bytes, with a 2 GiB message moved urgently. Lives, cooling and step limits of 2^56, and the earliest and latest times. A new 16 GiB allocator, which touched under 15 MB.
- Keeping what `get` returned across a `remove`, or passing it to `put`. The compiler refuses both.
- README.md's two programs, the urgency tests, `stet prove` and `stet prove deps`.
- The demo, and the benchmark, whose times were within a factor of two of README.md's.

## 2027-01-08, at ba66592
A second look at the same code, where the first didn't go. Its bug 1 is much wider than it says, and there's one new bug. No stored message was lost or altered. Cases start as they do above, unless they say otherwise.

### Bugs
Both follow the shortfall formula, and break a promise that's made beside it.

**1. A burst that comes every second never fits either, if its class already has pages.** Bug 1 above needs no gap between bursts, so a fix has to pass these cases too.
- **Input:** Offer 100 photos, remove those that were stored, and settle a second later. After 100 such rounds, offer 200 in each.
- **Right answer:** Photos double from 25 pages to 50, and the bursts fit again. They fill every page that they have, and the ticket on retries (f78ccc9) says that such a class "must go on growing, even if its messages are all removed before each step".
- **What it did:** No page moved. Each of the next 1,000 bursts had 100 of its 200 photos refused, while texts kept 39 empty pages.
- **README.md's remedy can cause it.** It says that if a burst can't wait, "give its class `guaranteed_pages`". With none, 1,000 bursts of 100, a second apart, lost 476 photos in all. With 13, they lost 48,000, which is 48 of every burst. With 1, 5, 12 and 24, they stuck at 4, 20, 48 and 4 refused. With 25, which holds the whole burst, none was.

**2. Retrying as README.md advises draws twice the pages that are needed, and texts are then refused.**
- **Input:** Offer 120 photos, once each. Settle a second later, and retry a photo only while `figures(1).free_slots` is above 0, so that no retry is refused. Keep what's stored, and repeat until all 120 are. Settle a second later, and offer 2,000 texts.
- **Right answer:** Photos have 30 pages, and all the texts fit on the other 34. README.md says "To draw no more than you need, retry once a window, or as soon as `figures(class).free_slots` is above 0."
- **What it did:** Photos took 60 pages, with 120 free slots, and left texts their guaranteed 4. Of the texts, 1,744 were refused, and no other was stored for 31 seconds. That's the very loss that the ticket on retries was filed about. Retrying each refused photo once a window gave the same, and 100 photos drew 50 pages.
- The advice did hold for a single photo, and came within a page if the caller stopped at its first refusal in each window, though the 120 then took 30 seconds. README.md does warn that a class grows if its peak rises, but offers this advice as the way out.

### For the owner to decide
Each of these is within the stated rules, but could hurt a user.
- **Two batches can each hold what the other needs.** Add a class of 2,048-byte slots. Reserve 160 photos, and then 80 messages of 2,000 bytes, both for 60 windows. Each needs 40 of the 60 spare pages. They stayed at 136 and 52 ready until both expired, urgent or not. A caller that waits for every slot, as README.md's example does, sends neither.
- **Traffic that swings about as fast as cooling does worse than no rebalancing.** Each second, offer 200 photos, settle, and then remove them. Every 30 seconds, switch between that and 3,200 texts. In an hour, 4,802 pages moved, and 69% of photos and 44% of texts were refused. With 32 pages guaranteed to each, 36% of both were. Rebalancing also lost with a switch every 20 seconds, and won at 45 and 60.
- **Ten steps a second can be too few for README.md's batch.** With its example's config, fill the memory with texts, remove every other one, wait 100 windows, and reserve its 100 photos urgently. At a step every 100 ms, the reservation expired with 76 ready. At 10 ms it filled. With 64-byte text slots and only each page's last text left, it expired at 100 ms with 36 ready, after copying 2,880 bytes. README.md says only to step "often".
- **Ordinary reservations can shut out an urgent one.** One urgent photo is `:too_many` after 16 reservations of one text, and `:impossible` after an ordinary one of 240 photos, with nothing stored.
- **A batch that's cancelled at once still costs 31 seconds.** On a new allocator, reserve 240 photos with a life of 0, and cancel. For 31 seconds, 1,744 of every 2,000 texts were refused.
- **Headroom can keep a class from ever having a page.** Offer and remove 3,700 texts every 10 seconds, and a photo every second. All 3,600 photos in an hour were refused, though texts never needed 6 of their pages.
- **Time without steps doesn't count as cooling.** On a new allocator, step, store and remove 4,096 texts, and make no step for 8 hours. Eight urgent photos then waited 30 seconds beside empty memory.

### What else was tried
None of this found a fault. All but the last two lines ran from a separate, importing project.
- Eight tasks sharing one allocator on the real clock, with 2 ms windows. They read back 2 million messages across 8,700 transfers. Another 32,000 transfers under shifting traffic, half of which moved messages, lost none.
- Moving 1-byte messages off the last two pages that 31 bits can number, and 32,768 classes a byte apart. A transfer's line then says "16,381 pages" of its recipient, though its other numbers have no commas.
- Four million handles and reservations as keys, which took 10 times as long as 400,000.
- Leaks. Making and dropping 2,000 allocators, and 100 million stores and removals in one of 16 GiB, each stayed under 15 MB. A `history_windows` or `max_reservations` of 2^56 runs out of memory, as README.md allows.
- Forging a handle through Json, Bytes or a pattern, copying an allocator, editing what `get` returned, and using a private module. The compiler refuses them all.
- The benchmark, beside its builds from before reservations (db0533a) and before urgency (c82ebf8). They were about as fast, on a noisy machine.
- `stet release`, which passes. An importer also builds for JavaScript, WebAssembly and Python, but those builds weren't run.
