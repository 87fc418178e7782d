# Notes

## Open questions about the spec
None.

## Rules that must always hold
1. A message that was accepted reads back byte for byte until I remove it, however often it's moved.
2. Within one allocator, different messages never have equal handles, and a handle never leads to someone else's message.
3. No class ever has fewer pages than I guaranteed it.
4. A class only gives up a page if it has room for everything on it, and new messages can't take that room.
5. A class that just received a page doesn't give one up until its cooling period ends, even for an urgent reservation.
6. A step never copies more than `step_bytes` of my messages. Bookkeeping doesn't count toward that.
7. A starving class gets a page in its turn if another can spare one, and a class that has just refused a message and still has no free slot is starving. No transfer begins to another class while the reservation that's first in line waits. That's the oldest urgent one with a waiting slot, or else the oldest with one. If none waits, classes take their turns by shortfall.
8. Each transfer comes with the true figures that justified it.
9. However often I retry, no transfer begins to a class that already has slots up to its ceiling, not counting ready ones, unless a reservation of its own waits.
10. A backlog draws at most one page more than it needs, if I try each message once a window, counting its first try, or retry only when a slot is free.
11. If a burst keeps coming, and the other classes are idle and can spare the pages, it comes to fit, whatever the gap and however many pages its class began with.
12. A ready slot stays mine until I use it or its reservation ends, and a message that fits it is always stored, whatever else is stored, reserved or moved.
13. No reservation waits while its class has a free slot or a page is uncut.
14. An ended reservation holds no slot, begins no transfer, and is never mistaken for a later one from the same allocator.
15. An urgent transfer begins only while an urgent reservation of its recipient has a waiting slot, and no class can spare a page by the ordinary rules.

## Other rules that a user would notice
- A message may be empty, and it can't be edited in place.
- `:too_large` counts as a refusal for no class.
- `max_reservations` may be 0, and then no reservation is accepted.
- The ceiling only decides whether a transfer begins, so the last page may take a class past it. It takes no page away, and doesn't limit guaranteed or uncut pages, or those that reservations draw.
- A tie between donors, or between shortfalls, goes to the class with smaller slots.
- A donor gives up its emptiest page, or one that's within a sixteenth of a page of that.
- A transfer's summary leaves out the recipient's demand if it's 0, and each ready or waiting count that's 0. An urgent one ends with "; urgent, donor had N free".
- The first step starts the first window, and a reservation made before it belongs to that window.
- While a transfer is under way, its page counts for neither class. An urgent one is reported as urgent to the end, even if its reservation ends first.
- Slots are numbered in 31 bits, so `new` rejects a config whose page count (or 1, if that's 0), times a page's smallest slots rounded up to a power of two, is over 2^31.
- `new` rejects pages that add up to over 2^56 bytes. Short of that, asking for more memory than the system will reserve ends the program, like any other allocation.
