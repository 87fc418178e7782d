# Notes

## Open questions about the spec
- **Does a page that was never used count as "received"?** Here it does: a class that takes an uncut page cools just as if the page had come from a donor. This is the stricter reading.
- **How little is "little"?** The caller chooses, with `step_bytes`. The limit holds even for a message that is larger than it, which is copied over several steps.
- **What if every class is busy?** Nothing moves. A page is never taken from a class that needed it lately, however badly another one starves.

## Rules that must always hold
1. A message that was accepted reads back byte for byte until I remove it, however often it's moved.
2. A handle never leads to someone else's message.
3. No class ever has fewer pages than I guaranteed it.
4. A class only gives up a page if it has room for everything on it, and new messages can't take that room.
5. A class that just received a page doesn't give one up until its cooling period ends.
6. A maintenance step never copies more than I allowed.
7. A starving class gets a page if another can spare one, and each transfer comes with the true figures that justified it.
