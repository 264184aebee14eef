// Checks that a program can't go around the watcher: each of these lines has to be refused, because
// it changes the watcher's target.

import exec
import io

const misuses: List<Text> = [
  "watcher.target = saved",
  "watcher.target.step_over()",
  "_ = watcher.target.resume(1)",
  "watcher.target.set_page_trap(0, false)",
  "watcher.target.set_watch_register(0, none)",
  "_ = replace(edit watcher.target, saved)",
  "edit machine = watcher.target; machine.step_over()",
  "watcher = Watcher \{ ..watcher, target: saved }",
]

type Surprise = compiles(Text) | refused_for_another_reason(Text)

// Returns what the compiler says of a program with this line in it, or none if it compiles.
fn refusal(line: Str) -> Text? {
  io.save(
    "tmp/misuse.stet",
    """
      import watchpoints \{ Watcher }
      import watchpoints/machine \{ Machine }

      fn main() \{
        var watcher = Watcher.new(Machine.new([:halt], 8192))
        saved = watcher.target
        {line}
        Console.print("\{watcher.run()} \{saved.pc}")
      }
      """,
  )

  outcome = exec.run("stet check tmp/misuse.stet")
  io.remove("tmp/misuse.stet")
  if outcome.code() == 0 { return none }
  concat([outcome.unchecked_output, outcome.error]).utf8_lossy()
}

fn main() {
  io.make_folders("tmp")
  if refusal("watcher.restore(saved)") is some(why) {
    fail Surprise.refused_for_another_reason(why)
  }

  for line in misuses {
    why = refusal(line) else fail Surprise.compiles(line)
    if not why.contains("private-field") { fail Surprise.refused_for_another_reason(why) }
  }
}
