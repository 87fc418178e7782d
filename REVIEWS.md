# Reviews

## 2027-01-08, at 679f348
One bug that matters, and one in wording. No stored message was lost or altered, and no guarantee or cooling period was broken.

Unless it says otherwise, each case has 64 pages of 4,096 bytes and the default settings. Texts have 64-byte slots and 4 guaranteed pages, and photos (1,000 bytes) have 1,024-byte slots and none. First 4,096 texts are stored and removed, and 100 steps are made, a second apart. To *settle* is to step until a step is idle.

### Bugs
**1. A burst that recurs every few seconds never fits, though most pages stand empty.**
- **Input:** Offer 100 photos, and remove those that were stored. Settle once a second for 10 seconds. Repeat.
- **Right answer:** 100, 96, 92, 84, 68 and 36 are refused, and then none. README.md gives those figures, and says that "the seventh fits" and that the messages "needn't stay until the next step", with no condition on how often bursts come. The ticket on retries (f78ccc9) says that a class that really fills its pages "must go on growing, even if its messages are all removed before each step".
- **What it did:** 36 photos were refused in the seventh burst, and in every one up to the 1,000th. Photos stayed at 16 pages, while texts kept 48 empty ones that they could spare. With bursts 2, 3, 5 and 60 seconds apart, it stuck at 4, 8, 32 and 36 refused. At 1 second, the only gap that's tested, the seventh fits. With a step every millisecond and bursts 10 seconds apart, it stuck at 32.
- This does follow the shortfall formula in that same ticket and in README.md, so the formula and the promise disagree. README.md warns of the effect only for an urgent transfer's donor, but this case has no reservation.

**2. A transfer's line says "1 pages" of its donor.**
- **Input:** One page, and no guarantees. Try a photo, settle, and print the transfer.
- **Right answer:** "1 page with 0 guaranteed", as the line words it for the recipient.
- **What it did:** "1 pages with 0 guaranteed".

### For the owner to decide
Each of these follows a ticket or a stated limit, but could hurt a user.
- **One urgent batch can halve the texts' room for good.** Texts burst to 4,096 every 10 seconds, and are gone by each step. Reserve 240 photos urgently, settle, and use and free every slot. An hour later, 2,048 texts of each burst are still refused, while photos keep 32 empty pages. It looks like bug 1.
- **An urgent reservation can lose every page to a later, ordinary one.** Add a class of 256-byte slots. Reserve 8 photos urgently, then 960 messages of 200 bytes, both for 60 windows, and settle. The ordinary one gets all 60 spare pages, and the urgent one expires with no slot, though nothing is stored.
- **An urgent reservation can expire beside empty memory that's cooling** (the open question in NOTES.md). On a new allocator, store and remove 4,096 texts, and reserve 8 photos urgently. They wait 31 seconds, and with a life of 10 they expire.
- **A number that's out of range panics, where a caller might expect a refusal.** That happens for a batch of 0 photos, which a sender could announce, for a life of `Int.max_value()`, and for a `page_size` or `history_windows` of 0. The panic is on the caller's line. README.md now says so.
- **A waiting reservation shuts its class.** Reserve 240 photos, settle, and reserve 300 texts. An ordinary text is refused, though no text is stored on the 4 guaranteed pages.
- **One retried photo still doubles a full class.** With 120 photos on 30 pages, 1,000 tries of one more draw another 30. Of the next 2,000 texts, 1,744 are refused.
- **Another allocator's handle read and removed an unrelated message,** and its reservation cancelled an unrelated one. Both were each allocator's first.
- **One step that's a day ahead stops the windows.** A reservation with a life of 0 was still open after an hour of steps.
- **Many reservations are slow.** With `max_reservations` and `page_count` to match, opening and using 10,000 of one slot each took 0.2 s, and 100,000 took 24 s.

### What else was tried
None of this found a fault. All but the last line ran from a separate, importing project.
- A new model, written from README.md's rules, over 40,000 random configs of 3,000 calls each. It compared every refusal, figure, reservation and choice of classes, and read every message back at each step of 549,000 transfers, 195,000 of them urgent. It had no pages, 1-byte pages and steps, empty messages, many ties, stale handles and times that go backward.
- Pages of 2^32 - 1 bytes, with a 2 GiB message moved urgently. Lives, cooling and step limits of 2^56, and the earliest and latest times. A new 16 GiB allocator, which touched under 15 MB.
- Keeping what `get` returned across a `remove`, or passing it to `put`. The compiler refuses both.
- README.md's two programs, the urgency tests, `stet prove` and `stet prove deps`.
- The demo, and the benchmark, whose times were within a factor of two of README.md's.
