fn at(offset: i32, width: Width) -> Operand { Operand { width, base: 0, offset } }

test "arithmetic wraps" {
  var machine = Machine.new(
    [
      :set(1, 12),
      :add_constant(2, 0, -2),
      :add(3, 1, 2),
      :multiply(4, 1, 2),
      :bit_and(5, 1, 3),
      :bit_xor(6, 1, 3),
      :shift_right(7, 2, 60),
      :halt,
    ],
    0,
  )

  expect machine.resume(100) == :halted
  expect machine.registers[3..8] == [10, u64.wrap(-24), 8, 6, 15]
  expect machine.steps == 7 and machine.pc == 7
}

test "a store writes just its own bytes, lowest first, and a load reads them back" {
  width = each(Width.all)
  var machine = Machine.new(
    [:set(1, 0x0807_0605_0403_0201), :store(at(3, width), 1), :load(2, at(3, width)), :halt],
    12,
  )

  expect machine.resume(100) == :halted
  expect machine.memory
    == List.filled_by(12, i => if 3 <= i < 3 + width.size { u8(i - 2) } else { 0 })
  expect machine.registers[2] == machine.memory.load_le64(3)
}

test "a loop can be run a few steps at a time" {
  var machine = Machine.new([:set(2, 5), :add_constant(1, 1, 1), :jump_if_less(1, 1, 2), :halt], 0)
  expect machine.resume(4) == :out_of_steps and machine.registers[1] == 2
  expect machine.resume(100) == :halted and machine.registers[1] == 5
  expect machine.resume(100) == :halted and machine.steps == 11
}

test "a store that runs off the end of memory faults and writes nothing" {
  var machine = Machine.new([:set(1, 255), :store(at(5, :four), 1)], 8)
  expect machine.resume(100) == :faulted(:bad_address(5))
  expect machine.memory.all(byte => byte == 0) and machine.pc == 1
}

test "a load from below address 0 faults" {
  var machine = Machine.new([:load(1, at(-1, :eight))], 8)
  expect machine.resume(100) == :faulted(:bad_address(u64.max_value()))
}

test "a jump out of the program faults" {
  var machine = Machine.new([:jump(9)], 0)
  expect machine.resume(100) == :faulted(:no_instruction(9))
}

fn storing_at(address: i32, width: Width) -> Machine {
  Machine.new([:set(1, u64.max_value()), :store(at(address, width), 1), :halt], 3 * 4096)
}

test "a trap comes before the write, and stepping over it completes the write" {
  var machine = storing_at(10, :two)
  range = Range { start: 10, end: 12 }
  machine.set_page_trap(0, true)
  expect machine.resume(100) == :trapped(Write { instruction: 1, range })
  expect machine.resume(100) == :trapped(Write { instruction: 1, range })
  expect machine.peek(range) == 0 and machine.step_count() == 1

  machine.step_over()
  expect machine.peek(range) == 0xffff and machine.step_count() == 2
  expect machine.resume(100) == :halted
}

test "a watch register traps the stores that share a byte with its span" {
  (address, width) = (each(4080..4110), each(Width.all))
  var machine = storing_at(i32(address), width)
  machine.set_watch_register(each(0..4), Range { start: 4096, end: 4100 })
  expect (machine.resume(100) is :trapped(_)) == (address + width.size > 4096 and address < 4100)
}

test "a trapped page traps the stores that reach into it from either side" {
  address = each(4088, 4089, 5000, 8191, 8192)
  var machine = storing_at(i32(address), :eight)
  machine.set_page_trap(1, true)
  expect (machine.resume(100) is :trapped(_)) == (4089 <= address <= 8191)
}

test "clearing one trap on a page leaves the others" {
  var machine = storing_at(0, :one)
  machine.set_page_trap(0, true)
  for index in 0..2 {
    machine.set_watch_register(index, Range { start: 0, end: 1 })
  }

  machine.set_page_trap(0, false)
  machine.set_watch_register(0, Range { start: 4096, end: 4097 })
  expect machine.resume(100) is :trapped(_)
  machine.set_watch_register(1, none)
  expect machine.resume(100) == :halted
}

test "a load never traps" {
  var machine = Machine.new([:load(1, at(0, :eight)), :halt], 8)
  machine.set_page_trap(0, true)
  expect machine.resume(100) == :halted
}
