# Notes

## Open questions
- Should a mistyped read, register or pc be refused too, as a poke is? `target.peek` outside memory
  panics, as does passing `set_register` a register over 15 or `set_pc` a negative number. For now a
  debugger has to check those itself, and README.md says so.

## Rules that must always hold
1. A write that overlaps my watch by even one byte is reported exactly once for that watch, if it's
   on and has no condition or skips, also after I've gone back to a saved machine.
2. A write to neighboring bytes never stops my program.
3. Each hit tells me the instruction that wrote, and the true old and new values. For a watch of
   at most 8 bytes, it also tells me the true whole value from just before and just after the write.
4. Where the registers are, and how many writes an instruction makes, never change which writes are
   reported or counted, and never make a run panic.
5. Watching doesn't change what my program computes.
6. Removing a watch ends its hits, and leaves my other watches as they were.
7. The four registers go to the pages that cause the most needless traps. This is approximate, and
   README.md gives the measured limits.
8. A watch's hits and count are just what I'd get by stopping at every write to it, and applying its
   switch, condition and skips by hand. No other watch's settings change them.
9. A refusal says why, and changes nothing. A poke that can't be made is refused.
10. A moved watch keeps its id, its place in the order of hits, its settings and its count.
11. A move leaves the machine's memory as it was.
12. A move only takes a page's registers if it no longer fits beside the other pages that had some,
    or if removing the watch would have given them to a page that the watch leaves altogether.

## Other rules
- A write that stores the same value counts like any other, unless the watch is for changes only.
- A hit's old and new values are the bytes that the write and the watch share. Its whole value is
  unsigned, even if the watch's comparison is signed.
- Each write is judged on memory as it is then, also partway through an instruction. It doesn't
  matter whether a comparison held before.
- A run stops just after a write that some watch reports, and returns just those hits, in the order
  that their watches were added. Switching a watch off and on doesn't change that order.
- Setting skips replaces those left, and a negative number is refused. Changing the condition leaves
  the count and the skips alone.
- A moved watch has its new bytes and no others, and one that's off stays off. Moving it to the
  bytes that it has does nothing.
- A move is refused if the watch's comparison couldn't be set at the new size, even while it's off.
  Otherwise the comparison goes on at that size, which also decides where a signed value's sign is.
- Two watches on the same bytes are separate, and each gets its own hit. An id is never reused.
- Reads, a debugger's own `poke`, moving a watch and going to a saved machine are never hits, and
  are never counted. They leave every watch's settings, count and skips as they are.
- Going to a saved machine leaves the registers where they are, and doesn't restart the round or
  undo a move.
- A store that's even partly outside memory faults. It writes nothing, and isn't a hit.
- Only needless traps earn a page registers. A write to a watch that's on is never one, even if
  nothing is reported, since it would trap wherever the registers were.
- Traps and registers treat a watch that's off as removed, so a trap on just its bytes is needless.
- Each of an instruction's needless writes counts, so a page is judged by its writes per step.
- A needless write across two pages counts against both. It counts against neither if the registers
  can't cover both at once, since it would trap wherever they were.
- Adding, removing or switching a watch only takes a page's registers if it no longer fits beside
  the other pages that had some.
- The same goes for a move, except that the pages which the watch leaves come first. Each gets any
  registers that removing the watch would give it, unless the new bytes are on it too.
- When a watch is removed or switched off, its pages get the idle registers from its ends inward. So
  a move can tell what removing it would give, without visiting the bytes that it keeps.
- No page is trapped while there are enough idle registers to cover it.
- A page that's still busy after losing its registers keeps them longer the next time, unless it's
  over twice as busy as when it last trapped. That's a new burst, and it starts again with a short
  stay.
- A tie in score never moves the registers. But a holder's score fades, so equally busy pages take
  turns with them.
