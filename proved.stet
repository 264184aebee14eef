// Claims about several calls together, on the package's own machine.

import ./condition { Condition }
import ./hardware { MemorySize }
import ./machine { Instruction, Machine, Register }
import ./watchpoints { WatchId, Watcher }

// All that a debugger can do to a watcher and its machine, short of edit_target_bypassing_watcher.
pub type Action =
  | watch(Int, Int)
  | unwatch(WatchId)
  | move_watch(WatchId, Int, Int)
  | set_on(WatchId, Bool)
  | set_condition(WatchId, Condition)
  | set_skips(WatchId, Int)
  | run(Int)
  | restore(Machine)
  | poke(Int, Int, u64)
  | set_register(Register, u64)
  | set_pc(Size)

// The claims on Watcher.run are about a watcher that's armed. This shows that one always is.
pub fn debug(
  take program: List<Instruction>,
  memory_size: MemorySize,
  round_size: watchpoints.RoundSize,
  actions: [Action],
) -> Watcher<Machine> {
  claim result.is_armed()

  var watcher = Watcher.new(Machine.new(program, memory_size), round_size)
  for action in actions {
    match action {
      :watch(start, size) => _ = watcher.watch(start, size) catch _ { continue }
      :unwatch(id) => watcher.unwatch(id)
      :move_watch(id, start, size) => watcher.move_watch(id, start, size) catch _ { continue }
      :set_on(id, is_on) => watcher.set_on(id, is_on) catch _ { continue }
      :set_condition(id, condition) => watcher.set_condition(id, condition) catch _ { continue }
      :set_skips(id, skips) => watcher.set_skips(id, skips) catch _ { continue }
      :run(max_steps) => _ = watcher.run(max_steps)
      :restore(saved) => watcher.restore(saved) catch _ { continue }
      :poke(start, size, value) => watchpoints.poke(edit watcher, start, size, value) catch _ {
        continue
      }
      :set_register(register, value) => watchpoints.set_register(edit watcher, register, value)
      :set_pc(pc) => watchpoints.set_pc(edit watcher, pc)
    }
  }

  watcher
}
