# Notes

## Open questions
None.

## Rules that must always hold
1. A write that overlaps my watch by even one byte is reported exactly once for that watch, also
   after I've gone back to a saved machine.
2. A write to neighboring bytes never stops my program.
3. Each hit tells me the instruction that wrote, and the true old and new values.
4. Where the registers are, and how many writes an instruction makes, never change which writes are
   reported, and never make a run panic.
5. Watching doesn't change what my program computes.
6. Removing a watch ends its hits, and leaves my other watches as they were.
7. The four registers go to the pages that cause the most needless traps. This is approximate, and
   README.md gives the measured limits.

## Other rules
- A write that stores the same value is a hit, whose old and new values are equal.
- A hit's values are the bytes that the write and the watch share, and not the whole watched range.
- A run stops just after the write, and returns all of that write's hits together, in the order that
  their watches were added.
- Two watches on the same bytes are separate, and each gets its own hit. An id is never reused.
- Reads, a debugger's own `poke`, and going to a saved machine are never hits.
- Going to a saved machine leaves the registers where they are, and doesn't restart the round.
- A store that's even partly outside memory faults. It writes nothing, and isn't a hit.
- Only needless traps earn a page registers. Hits don't, since they'd stop the program anyway.
- Each of an instruction's needless writes counts, so a page is judged by its writes per step.
- A needless write across two pages counts against both. It counts against neither if the registers
  can't cover both at once, since it would trap wherever they were.
- Adding or removing a watch only takes a page's registers if it no longer fits beside the other
  pages that had some.
- No page is trapped while there are enough idle registers to cover it.
- A tie in score never moves the registers. But a holder's score fades, so equally busy pages take
  turns with them.
