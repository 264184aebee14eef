// Runs a program whose page 1 has a fifteenth of the writes, in two short runs. It takes over a
// billion steps, which is too many for a test.

import watchpoints/machine { Machine }
import ../tests/support/programs { Phase, phased_program, watching_pages }

fn main() {
  phases = [
    Phase { pages: [0], passes: 5000, pause: 1000 },
    Phase { pages: [1], passes: 300, pause: 1000 },
    Phase { pages: [0], passes: 400, pause: 1 },
    Phase { pages: [1], passes: 300, pause: 1 },
    Phase { pages: [0], passes: 3000, pause: 100 },
  ]
  var watcher = watching_pages(Machine.new(phased_program(phases, 100), 8192), needs: [4, 4])
  if watcher.run() != :halted { panic("the run didn't halt without a hit") }

  // With the registers always on page 0, there would be 60,000.
  Console.print("{watcher.stats.needless_traps} needless traps")
  if watcher.stats.needless_traps > 180_000 { panic("there are too many needless traps") }
}
