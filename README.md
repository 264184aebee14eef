# watchpoints

A Stet package that watches any number of memory ranges on a machine with four watch registers, and
covers the rest with page traps. A write that overlaps a watch is reported once for that watch, with
the instruction, the old value and the new value. Writes to neighboring bytes never stop the
program. A watch can also have a condition, skip some writes, be switched off, or be moved.

## Using it
Add this folder to your project with `stet add DIR debug/watchpoints`, and then:

```stet
import debug/watchpoints { Watcher }
import debug/watchpoints/machine { Machine, Operand }

fn main() {
  machine = Machine.new([
    :set(1, 42),
    :store(Operand { width: :four, base: 0, offset: 96 }, 1),   // This is next to the watch.
    :store(Operand { width: :four, base: 0, offset: 100 }, 1),  // This hits it.
    :halt,
  ], 65_536)

  var watcher = Watcher.new(machine)
  _ = watcher.watch(100, 50)
  loop {
    match watcher.run() {
      :hits(hits) => for hit in hits {
        Console.print("instruction {hit.instruction}: {hit.old_value} -> {hit.new_value}")
      }
      :faulted(fault) => fail fault
      :halted | :out_of_steps => break
    }
  }
}
```

That prints `instruction 2: 0 -> 42`. In demo/, a thousand watches catch a buffer overflow. Build it
with `stet build demo/main.stet -o tmp/demo`, and run `tmp/demo`.

| Call | What it does |
|-|-|
| `Watcher.new(machine)` | Takes over a machine, and clears its watch registers and page traps. A second argument sets how many needless traps make a round (256). |
| `watch(start, size)` | Watches bytes at any alignment, and returns an id. It fails if they're empty or not all in memory. |
| `unwatch(id)` | Ends a watch, and says whether there was one. |
| `move_watch(id, start, size)` | Gives a watch other bytes, and keeps its id, settings and count. See "Following an object" below. |
| `range_of(id)` | Returns a watch's bytes. |
| `set_condition(id, condition)` | Replaces a watch's condition, and leaves its count and skips alone. `Condition {}` clears it. |
| `set_skips(id, skips)` | Has a watch count that many writes without reporting them. This replaces any skips left, and fails if the number is negative. |
| `set_on(id, is_on)` | Switches a watch on or off. One that's off reports and counts nothing, and traps and registers treat it as removed. It keeps its id, its settings and its place in the order of hits. |
| `state_of(id)` | Returns a watch's `range`, `is_on`, `condition`, `skips` left and `count`. |
| `run(max_steps)` | Runs until a watch reports a write, or the program halts, faults or uses up its steps. By default there's no limit. |
| `restore(saved)` | Goes back, or forward, to a saved machine, such as an earlier copy of `target`. The watches, with their bytes, settings and counts, and `stats` stay as they are, and the saved machine's watch registers and page traps don't matter. It fails, and changes nothing, if the memory is of another size. |
| `target` | The machine, which you can read, as with `peek`, `registers` and `pc`, and copy, as in `saved = watcher.target`. |
| `stats` | Counts the traps, the needless traps and the registers' moves. |

A hit's `range` is the bytes that the write and the watch share, and its values are the
little-endian numbers in those bytes. A write of the same value is a hit too. If the watch has at
most 8 bytes, the hit's `whole` has the unsigned number in all of them, before and after the write.

Running `target`, stepping it, setting its traps or assigning to it doesn't compile. To take one
step, call `run(1)`. Between runs, these functions of the module change the package's Machine:

| Call | What it does |
|-|-|
| `watchpoints.poke(edit watcher, start, size, value)` | Stores a value's low bytes. This is never a hit, and isn't counted. It fails with `BadPoke.bad_size` if the size isn't 1 to 8, and otherwise with `outside_memory` if the bytes aren't all in memory. It then writes nothing. |
| `watchpoints.set_register(edit watcher, register, value)` | Sets a general register. |
| `watchpoints.set_pc(edit watcher, pc)` | Sets the address of the next instruction. |

You can pass `poke` whatever your user typed. But `target.peek` panics on bytes outside memory, and a
register has to be 0 to 15 and a pc at least 0, so check those first.

## Stopping only when it matters
A watch counts each write that overlaps it and meets its condition. A counted write uses up a skip
if there's one left, and is otherwise a hit. A new watch is on, with no condition and no skips.

```stet
import debug/watchpoints/condition { Comparison, Condition }

// Stop when a balance changes and is then negative.
is_negative = Comparison { relation: :less, number: :signed(0) }
watcher.set_condition(balance, Condition { changes_only: true, comparison: is_negative })

// Stop at the last write before a crash, by counting the writes and going back.
saved = watcher.target
pointer = watcher.watch(64, 8)
watcher.set_skips(pointer, Int.max_value())
_ = watcher.run()
watcher.restore(saved)
watcher.set_skips(pointer, watcher.state_of(pointer).count - 1)
_ = watcher.run()
```

A condition has either or both of these parts, and a write has to meet all that it has.
- `changes_only`: the write changed at least one of the watch's bytes. This works at any size.
- `comparison`: the whole value after the write is `:equal` to, `:not_equal` to, `:less` than or
  `:greater` than a number. That's `:unsigned(n)`, or `:signed(n)` for two's complement at the
  watch's own size. It's refused if the watch has over 8 bytes, or can't hold the number.

`set_condition`, `set_skips`, `set_on` and `state_of` refuse an unknown or removed id. Each fails
with a `Refusal` that says why, and changes nothing.

## Following an object
When the program reallocates a buffer, move its watch between runs:

```stet
watcher.move_watch(buffer, new_start, new_size) catch e { Console.print("not moved: {e}") }
```

It's still the same watch, with its id, its place in the order of hits, its condition, its count, its
skips left and its switch. It has the new bytes and no others, and those that it leaves cost no more
than if it had been removed. A move is never a hit, isn't counted and copies no memory. Going to a
saved machine doesn't undo it. Moving a watch to the bytes that it has does nothing.

A move that's refused changes nothing, and fails with the first of these that applies:

| Failure | Why |
|-|-|
| `Refusal.no_such_watch` | The id is unknown or removed. |
| `BadRange.empty` or `outside_memory` | `watch` would refuse those bytes too. |
| `Refusal.too_large_to_compare` | The watch has a comparison, and would have over 8 bytes. |
| `Refusal.number_does_not_fit` | The new size can't hold its comparison's number. |

For the last two, change or clear the condition first. A signed comparison goes by the new size.

## The machine
It has up to 4 GiB of memory in pages of 4,096 bytes, and a store writes 1, 2, 4 or 8 bytes at any
alignment. A watch register covers an aligned span of 1, 2, 4 or 8 bytes. machine.stet lists the
instructions. To watch an emulator of your own, implement hardware.stet's `Target`, as
tests/own_target.tests does.

One of its instructions may make any number of writes, each of 1 to 8 bytes, as in
tests/blocks.tests. Trap each separately, and have `step_over` make just the one that trapped. Each
is judged separately. A run stops just after a hit, even partway through the instruction, and the
next goes on from there. `max_steps` counts the emulator's own steps, and its step count must never
go down during a run.

To change your emulator's state between runs, call
`watcher.edit_target_bypassing_watcher(emulator => …)`. **That can go around the watcher.** If the
closure runs or steps the emulator, sets its watch registers or page traps, resizes its memory or
replaces it, hits can be lost without warning. The package's Machine never needs it.

## How it works
- A byte is watched if it's in a watch that's on.
- Each page's watched bytes are split into the fewest spans that cover exactly them. A page either
  has a register for every span, or is trapped. So one with more than four spans is always trapped.
- On a trap, a bitmap says whether the write touches a watched byte. If not, the trap was needless,
  and the program goes on. Otherwise an interval tree finds the watches, and each judges the write.
  If none reports it, the program goes on too, but that trap wasn't needless and earns no registers.
- After each round of needless traps, the registers go to the set of pages that fits and has lately
  caused the most of them per instruction. A page that holds registers can't be seen to go quiet, so
  its score fades, and now and then it's trapped for a round to measure it again. That happens soon
  at first, in case it won with a short burst, and less often each time that it's still busy. If it's
  then over twice as busy as when it last trapped, that's a new burst, and it's soon measured again.

So the choice of pages is approximate. That never affects the hits. These are the needless traps of
5,000 drawn programs of each kind, as a multiple of what the best fixed placement of the registers
gives. They're measurements, and another program could do worse.

| Programs | In total | 99 in 100 are within | The worst drawn |
|-|-:|-:|-:|
| Steady loops | 1.05 | 1.25 | 1.6 |
| Steady loops whose writes may cross pages, and so count against both | 1.04 | 1.25 | 1.5 |
| Fast and slow loops in turn | 0.8 | 1.6 | 2.3 |
| Short runs of stores between long, slow ones | 1.0 | 1.8 | 2.4 |
| Steady loops with up to 32 writes to an instruction | 1.08 | 1.4 | 2.2 |
| Steady loops with up to 2,048 writes to an instruction | 1.1 | 2.4 | 3.6 |

Where a fixed placement would have had none at all, the most seen was 512, which is two rounds.

**The worst that's been seen is 20 times the best,** in a search for bad programs. That one has three
pages, which need 3, 2 and 2 registers. It keeps making 260 quick stores to the first and 256 to the
second, and then 20,000 slow ones to the first and 579 to the third. The search also found 11.5 times
with just two pages, and 8.5 times in loops that never change their pace.

**If a program does badly, another round size may help.** Give it to `Watcher.new`. Each of those
three has a run of stores that lasts just one round, and with rounds of 64 or 1,024 traps, none has
over 2.2 times the best.

**A program that fills a few pages in turn can gain nothing from the registers,** since they reach
each page just as it leaves. With 8 pages that each need one register and get 256 stores in turn,
over 99 in 100 stores trap.

## Speed
These are from bench/, on one core. Each time is for a store and five other emulated instructions,
in 64 MiB of memory.

| The program stores to | No watches | 16,384 watches |
|-|-:|-:|
| 4 pages, which win the registers | 11 ns | 15 ns |
| 256 pages, so nearly every store traps | | 40 ns |
| every page | 45 ns | 130 ns |
| only watched bytes, so every store is a hit | | 250 ns |
| only watched bytes, whose conditions it never meets | | 230 ns |

Adding or removing a small watch takes about 1 µs among 10,000 and 3 µs among a million. Watching
all 4 GiB at once takes under a second. The bitmap takes up to an eighth of the machine's memory.
`restore` visits every page, and takes about 15 ms for 64 MiB, including the copy of the machine.

A move's time goes by the bytes that it gains and loses, however many it keeps. Growing or shrinking
a watch of 64 MiB by a page takes about 4 µs, so following a buffer a page at a time up to that size
takes under 0.1 s in all. A move to other bytes altogether is like removing and adding.

Switching a watch visits all of its bytes, as adding or removing it does. Switching one of 64 MiB off
and on takes about 15 ms.

## What's proved, and what's tested
These rules are proved for the package's Machine, after any series of the calls in the two tables
under "Using it" (proved.stet).

**Hits**
- If a watch is on and has no condition or skips, every write to it is reported, even one that stores
  the same value. None of its bytes changes during a run without a hit.
- Each watch's hits, count and skips left are just what you'd get by stopping at every write to it,
  and applying its own switch, condition and skips by hand (by_hand.stet). Other watches, and where
  the registers are, make no difference.
- Each counted write uses up a skip or is a hit. A run doesn't change a watch that's off.
- A run stops at the first reported write, before the program makes another. It returns one hit for
  each watch that reports that write, oldest watch first. Otherwise it stops only for a halt, a fault
  or the end of its steps.
- Each hit has the instruction, exactly the bytes that the write and the watch share, and their true
  old and new values. If the watch has at most 8 bytes, it has the true whole values too.

**Changing watches**
- `watch`, `move_watch`, `set_condition`, `set_skips` and `set_on` fail just when this page says, and
  then change nothing. So no watch ever has a comparison that its size doesn't allow.
- Those calls and `unwatch` never change another watch, or the program's memory.
- A new watch has the bytes that you gave, and an id that was never used. It's on, with no condition,
  no skips and a count of 0. `unwatch` ends it.
- Changing one setting leaves the watch's other settings and its count alone. Switching a watch to
  the state that it's in does nothing.
- A moved watch has just its new bytes. It keeps its id, its place in the order of hits, its settings
  and its count, and the `stats` don't change. Moving it to its own bytes does nothing, and moving
  one that's off changes no trap or register.

**Changing the machine**
- A new watcher traps nothing, and leaves the program's memory as it was.
- `restore` fails just when the saved memory is of another size, and then changes nothing. Otherwise
  the memory becomes the saved machine's, and the `stats` stay as they were.
- `poke` never panics. It fails just when this page says, with that reason, and then changes nothing.
  Otherwise the bytes that you gave get the value, and no other byte changes.
- Neither `restore` nor `poke` changes any watch.

**Registers and traps**
- Every watched byte is covered by a register or is on a trapped page.
- A page that gets registers isn't trapped. Its spans cover each of its watched bytes once, and no
  other byte. No more than four spans are chosen in all.
- When a needless trap is scored, it counts once against each of its pages that registers could have
  helped. At the end of a round, the registers go to the best-scoring set of pages that fits, among
  those that held registers or had such a trap. The scores follow planner.stet's formula.

Where the proofs stop:
- They show when a call is refused, but except for `poke`, which reason it gives is only tested.
- They don't show that a call ends, or that one other than `poke` never panics. Indexes and sums that
  the compiler can't prove safe are checked at run time. But it is proved that working out a page's
  score never overflows or divides by zero, however many traps come in however few steps.
- For your own Target, they hold only if it sets `is_proved` and proves the claims in hardware.stet.
- They don't hold after `edit_target_bypassing_watcher`.

These are only tested:
- **The machine's instructions, and that watching doesn't change what a program computes.** The tests
  compare every stop with a plain version that has its own interpreter. Its drawn programs load,
  compute addresses, branch, halt and fault, with pokes, restores, moves and changes of settings
  between runs. One script runs 100,000 watches and 2,000,000 stores, while watches come and go.
  Another runs as many watches with settings, and one on all 4 GiB. A third moves as many, ten times
  each, and one to all 4 GiB and back to 8 bytes.
- That a moved watch leaves no register on its old bytes, and that a page which it leaves altogether
  is only trapped if removing it would have left that trapped. Such a page may take the registers of
  the one that the watch moves to.
- **A move's time.** In drawn moves, it works on at most 16 pages for each that it gains or loses,
  and 64 more. A script times a watch that grows to 64 MiB and shrinks back, and one that slides.
- That traps and registers treat a watch that's off as removed, and that a watched write which isn't
  reported is never needless and earns no registers.
- That `restore` brings back the rest of the saved machine, and leaves none of its traps. A script
  checks that going around the watcher doesn't compile.
- **Instructions with several writes.** Drawn sessions with up to 1,000 writes to an instruction, and
  rounds of 1 trap and up, are compared with a plain version, with and without settings and moves.
  They go back to machines that were saved partway through an instruction.
- **That the busiest pages get the best scores,** including that each needless trap is scored and
  when a round ends. On 100 drawn loops, there are at most 25% more needless traps than the best
  fixed placement gives, and 5% in total. On 100 more, where writes may cross pages, it's 50% and
  5%. On 200 programs that alternate fast and slow loops, it's at most three times as many plus two
  rounds, and no more in total. On 100 loops with up to 32 writes to an instruction, it's 50% and
  10%, and on 100 with up to 2,048, it's three times and 15%. On 1,000 programs with short runs of
  stores between long ones, it's three times plus two rounds. A script holds one such program, whose
  quieter page has a fifteenth of the writes, to three times. Those aren't limits for every program.
- That a run takes no more steps than it's given, and none after a hit. That the spans are the fewest
  possible, and that no page is trapped or register set without need. That the tree stays balanced,
  and that the `stats` count correctly.
- That a page keeps its registers when its watches change but still fit. A move only takes them for
  a page that the watch leaves altogether, and that removing it would have given them to.

A project that imports this package proves its internal preconditions again. The first `stet prove`
there takes up to a minute longer for that.
