# Notes

## Open questions about the spec
- **Does a page that was never used count as "received"?** Here it does: a class that takes an uncut page cools just as if the page had come from a donor. This is the stricter reading.
- **How little is "little"?** The caller chooses, with `step_bytes`. The limit holds even for a message that is larger than it, which is copied over several steps.
- **Should `step_bytes` cover bookkeeping too?** It only covers messages. The step that ends a window also shifts every class's history, which is 160 bytes a class by default, but 1.4 MB for a day of 1 s windows. The alternative is a ring that keeps a running maximum, which is more state to prove.
- **What if every class is busy?** Nothing moves. A page is never taken from a class that needed it lately, however badly another one starves.
- **Should a handle from another allocator be detected?** It isn't. Two allocators give out the same handles, so one that's passed to the wrong allocator can read or remove someone else's message. Telling them apart would take an id from the caller or a random one, and a larger handle.

## Rules that must always hold
1. A message that was accepted reads back byte for byte until I remove it, however often it's moved.
2. In the allocator that it came from, a handle never leads to someone else's message.
3. No class ever has fewer pages than I guaranteed it.
4. A class only gives up a page if it has room for everything on it, and new messages can't take that room.
5. A class that just received a page doesn't give one up until its cooling period ends.
6. A maintenance step never copies more of my messages than I allowed.
7. A starving class gets a page if another can spare one, and each transfer comes with the true figures that justified it.
8. However often I retry, no transfer begins to a class that already has slots up to its ceiling: twice its recent peak, or one page's slots if that's more.
9. A class that has just refused a message, and is still full, is starving, and gets a page if another can spare one. Starving classes take their turns by shortfall.
10. Handles of different messages in one allocator are never equal.

## Other rules that a user would notice
- A message never spills into a larger class, even if its own is full. It may be empty, and it can't be edited in place.
- `:too_large` counts as a refusal for no class.
- The first step starts the first window. A long gap between steps is one long window, so history and cooling only advance while steps are being made. A time that's earlier than the last one ends no window.
- Cooling starts when the page arrives, and starts again with each further page.
- A transfer that has begun always finishes, even if the traffic changes. Meanwhile its page counts for neither class.
- Ties between recipients, or between donors, go to the class with smaller slots.
- Slots are numbered in 31 bits, so `new` rejects a config whose page count (or 1, if that's 0), times a page's smallest slots rounded up to a power of two, is over 2^31.
- `new` rejects pages that add up to over 2^56 bytes. Short of that, asking for more memory than the system will reserve ends the program, like any other allocation.
