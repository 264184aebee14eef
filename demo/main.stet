// Finds a buffer overflow. A program has a thousand accounts, each with a 32-byte name and then a
// balance. It keeps rewriting one name, and in the end it goes a byte too far.

import watchpoints { WatchId, Watcher }
import watchpoints/machine { Instruction, Machine, Operand }

const accounts = 1000
const account_size = 1024
const name_size = 32

fn buggy_program() -> List<Instruction> {
  (at, end, letter, pass, passes) = (u8(0), u8(1), u8(2), u8(3), u8(4))
  name = u64(700 * account_size)
  [
    :set(letter, 'x'),
    :set(passes, 10_000),
    :set(end, name + name_size),
    :set(at, name),                                     // Instruction 3 starts a pass.
    :store(Operand { width: :one, base: at }, letter),  // Instruction 4 writes a letter.
    :add_constant(at, at, 1),
    :jump_if_less(4, at, end),
    :add_constant(pass, pass, 1),
    :jump_if_less(3, pass, passes),
    :store(Operand { width: :two, base: end, offset: -1 }, pass),  // This is the bug.
    :halt,
  ]
}

fn main() {
  var watcher = Watcher.new(Machine.new(buggy_program(), accounts * account_size))
  var owners = Map<WatchId, Int>()
  for account in 0..accounts {
    balance = account * account_size + name_size
    watchpoints.poke(edit watcher, balance, 8, 100)
    owners[watcher.watch(balance, 8)] = account
  }

  loop {
    match watcher.run() {
      :hits(hits) => for hit in hits {
        Console.print(
          "Instruction {hit.instruction} wrote to account {owners[hit.watch]}'s balance:"
        )
        Console.print("  bytes {hit.range} went from {hit.old_value} to {hit.new_value}")
      }
      :halted => break
      :faulted(fault) => fail fault
      :out_of_steps => panic("the run has no limit")
    }
  }

  stats = watcher.stats
  Console.print(
    "{watcher.target.step_count()} instructions ran, with {stats.needless_traps} needless traps."
  )
  Console.print("The registers ended on {watcher.target.watch_registers.filter_map(span => span)}.")
}
