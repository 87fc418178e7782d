# Notes

## Open questions about the spec
None.

## Rules that must always hold
1. A message that was accepted reads back byte for byte until I remove it, however often it's moved.
2. Within one allocator, different messages never have equal handles, and a handle never leads to someone else's message.
3. No class ever has fewer pages than I guaranteed it.
4. A class only gives up a page if it has room for everything on it, and new messages can't take that room.
5. A class that just received a page doesn't give one up until its cooling period ends, even for an urgent reservation.
6. A step never copies more than `step_bytes` of my messages. Bookkeeping doesn't count toward that.
7. A starving class gets a page in its turn if another can spare one, and a class that has just refused a message and still has no free slot is starving. No transfer begins to another class while the reservation that's first in line waits. That's the oldest urgent one with a waiting slot, or else the oldest with one. If none waits, classes take their turns by shortfall.
8. Each transfer comes with the true figures that justified it.
9. However often I retry, no transfer begins to a class that already has slots up to its ceiling, not counting ready ones, unless a reservation of its own waits.
10. A backlog draws at most one page more than it needs, if I try each message once a window, counting its first try, or retry only when a slot is free.
11. If a burst keeps coming, and the other classes are idle and can spare the pages, it comes to fit, whatever the gap and however many pages its class began with.
12. A ready slot stays mine until I use it or its reservation ends, and a message that fits it is always stored, whatever else is stored, reserved or moved.
13. No reservation waits while its class has a free slot or a page is uncut.
14. An ended reservation holds no slot, begins no transfer, and is never mistaken for a later one from the same allocator.
15. An urgent transfer begins only while an urgent reservation of its recipient has a waiting slot, and no class can spare a page by the ordinary rules.

## Other rules that a user would notice
- An ordinary message never spills into a larger class, even if its own is full. A message may be empty, and it can't be edited in place.
- `:too_large` counts as a refusal for no class, and nor does a refused reservation.
- A refused `put_reserved` adds nothing to a row of refusals, and a stored one doesn't end it. Nor does a removal, or a new page.
- Whether a reservation is impossible doesn't depend on the messages that are stored, since they may be removed. So one that's accepted may wait for its whole life.
- `max_reservations` may be 0, and then no reservation is accepted.
- A transfer's summary leaves out each ready or waiting count that's 0, even if the class's other count isn't.
- The first step starts the first window, and a reservation made before it belongs to that window. A long gap between steps is one long window, so history, cooling and reservations' lives only advance while steps are being made. A time that's earlier than the last one ends no window.
- Cooling starts when the page arrives, and starts again with each further page. Taking an uncut page starts it too.
- Only an urgent transfer takes a page from a class that needed it lately. Otherwise, if every class is busy, nothing moves, however badly one starves.
- A transfer that has begun always finishes, even if the traffic changes or another reservation becomes first in line. Meanwhile its page counts for neither class. An urgent one is reported as urgent to the end, even if its reservation ends first.
- A tie between donors goes to the class with smaller slots.
- Slots are numbered in 31 bits, so `new` rejects a config whose page count (or 1, if that's 0), times a page's smallest slots rounded up to a power of two, is over 2^31.
- `new` rejects pages that add up to over 2^56 bytes. Short of that, asking for more memory than the system will reserve ends the program, like any other allocation.
