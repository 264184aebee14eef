// Checks that a program can't go around the watcher: each of these lines has to be refused, because
// it changes the watcher's target.

import exec
import io

const misuses: List<Text> = ["watcher.target.step_over()", "watcher.target = saved"]

// A program was refused for some other reason.
data Unexpected { why: Text }

// Returns what the compiler says of a program with this line in it, or none if it compiles.
fn refusal(line: Str) -> Text? {
  io.save(
    "tmp/misuse.stet",
    """
      import watchpoints \{ Watcher }
      import watchpoints/machine \{ Machine }

      fn main() \{
        var watcher = Watcher.new(Machine.new([:halt], 8192))
        saved = watcher.target
        {line}
        Console.print("\{watcher.run()} \{saved.pc}")
      }
      """,
  )

  outcome = exec.run("stet check tmp/misuse.stet")
  io.remove("tmp/misuse.stet")
  if outcome.code() == 0 { return none }
  concat([outcome.unchecked_output, outcome.error]).utf8_lossy()
}

fn main() {
  io.make_folders("tmp")
  if refusal("watcher.restore(saved)") is some(why) { fail Unexpected { why } }
  for line in misuses {
    why = refusal(line) else panic("a misuse compiles")
    if not why.contains("readonly") { fail Unexpected { why } }
  }
}
