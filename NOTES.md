# Notes

## Rules that must always hold
1. A write that overlaps my watch by even one byte is reported exactly once for that watch, if it's
   on and has no condition or skips, also after I've gone back to a saved machine.
2. A write to neighboring bytes never stops my program.
3. Each hit tells me the instruction that wrote, and the true old and new values. For a watch of
   at most 8 bytes, it also tells me the true whole value from just before and just after the write.
4. A watch's hits and count are just what I'd get by stopping at every write to it, and applying its
   switch, condition and skips by hand. No other watch's settings change them.
5. Where the registers are, and how many writes an instruction makes, never change which writes are
   reported or counted, and never make a run panic.
6. Watching doesn't change what my program computes, and moving a watch doesn't change its memory.
7. Removing a watch ends its hits, and leaves my other watches as they were.
8. A moved watch keeps its id, its place in the order of hits, its settings and its count.
9. A refusal says why, and changes nothing. A poke that can't be made is refused.
10. The four registers go to the pages that cause the most needless traps. This is approximate, and
    README.md gives the measured limits.
11. Adding, removing, switching or moving a watch only takes a page's registers if the page no longer
    fits beside the others that had some. The one exception is that a page which a moved watch leaves
    altogether comes first, and gets any registers that removing the watch would have given it.

## Other rules
- Two watches on the same bytes are separate, and each gets its own hit.
- A read is never a hit, and is never counted.
- A store that's even partly outside memory faults. It writes nothing, and isn't a hit.
- It doesn't matter whether a watch's comparison already held before the write.
- Going to a saved machine leaves the registers where they are, and doesn't restart the round.
- Each of an instruction's needless writes counts, so a page is judged by its writes per step.
- A needless write across two pages counts against both. It counts against neither if the registers
  can't cover both at once, since it would trap wherever they were.
- No page is trapped while there are enough idle registers to cover it. When a watch is removed or
  switched off, its pages get those from its ends inward.
- A tie in score never moves the registers. But a holder's score fades, so equally busy pages take
  turns with them.
