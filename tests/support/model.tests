// A plain model of the machine and the watcher together, which shares no code with them. It has
// no traps. It takes one step at a time, and checks every byte of each store against every watch.

import watchpoints { Hit, Stop, WatchId, WholeValue }
import watchpoints/condition { Condition }
import watchpoints/hardware { Range }
import watchpoints/machine { Instruction, Operand, Width }

pub data Watch {
  id: WatchId,
  start: Int,
  size: Int,
  is_on: Bool = true,
  condition: Condition = Condition {},
  skips: Int = 0,
  count: Int = 0,
}

pub data Model {
  program: List<Instruction>,
  memory: List<u8>,
  registers: [u64; 16] = [0; 16],
  pc: Size = 0,
  steps: Int = 0,
  watches: List<Watch> = [],
}

pub fn Model.run(edit self, max_steps: Int) -> Stop {
  for _ in 0..max_steps {
    if @step() is some(stop) { return stop }
  }

  :out_of_steps
}

pub fn Model.poke(edit self, addresses: [Int], value: u64) {
  for i, at in addresses { @memory[at] = value.le_bytes()[i] }
}

// Moves the watch at this place in the list, and returns whether that could be done.
pub fn Model.move_watch(edit self, at: Int, start: Int, size: Int) -> Bool {
  if size < 1 or start < 0 or start + size > @memory.size { return false }
  if @watches[at].condition.comparison is some(comparison) {
    if size > 8 { return false }
    values = i128(1 << (4 * size)) * (1 << (4 * size))
    fits = match comparison.number {
      :unsigned(n) => n < values
      :signed(n) => -values / 2 <= n < values / 2
    }

    if not fits { return false }
  }

  @watches[at] = Watch { ..@watches[at], start, size }
  true
}

fn Model.step(edit self) -> Stop? {
  if @pc >= @program.size { return :faulted(:no_instruction(@pc)) }
  before = @registers
  var next: Size = @pc + 1, hits = List<Hit>()
  match @program[@pc] {
    :set(to, value) => @registers[to] = value
    :add(to, a, b) => @registers[to] = before[a] +% before[b]
    :add_constant(to, a, n) => @registers[to] = u64.wrap(i128(before[a]) + n)
    :multiply(to, a, b) => @registers[to] = before[a] *% before[b]
    :bit_and(to, a, b) => @registers[to] = before[a] & before[b]
    :bit_xor(to, a, b) => @registers[to] = before[a] ^ before[b]
    :shift_right(to, a, bits) => @registers[to] = before[a] / (u64(1) << bits)
    :load(to, from) => {
      addresses = @addresses(from) else return :faulted(:bad_address(@first_address(from)))
      @registers[to] = number(addresses.map(at => @memory[at]))
    }
    :store(to, from) => {
      addresses = @addresses(to) else return :faulted(:bad_address(@first_address(to)))
      hits = @store(addresses, before[from])
    }
    :jump(to) => next = to
    :jump_if_less(to, a, b) => if before[a] < before[b] { next = to }
    :halt => return :halted
  }

  (@pc, @steps) = (next, @steps + 1)
  if hits.is_empty() { none } else { :hits(hits) }
}

pub fn Model.store(edit self, addresses: [Int], value: u64) -> List<Hit> {
  before = addresses.map(at => @memory[at])
  wholes_before = @watches.map(watch => @whole_value(watch))
  @poke(addresses, value)

  var hits = List<Hit>()
  for i, watch in copy @watches {
    shared = addresses.filter(at => watch.start <= at < watch.start + watch.size)
    if shared.is_empty() or not watch.is_on { continue }
    has_changed = shared.any(at => @memory[at] != before[at - addresses[0]])
    if watch.condition.changes_only and not has_changed { continue }
    if not @meets_comparison(watch) { continue }
    @watches[i].count += 1
    if watch.skips > 0 {
      @watches[i].skips -= 1
      continue
    }

    hits.push(Hit {
      watch: watch.id,
      instruction: @pc,
      range: Range { start: shared[0], end: shared[0] + shared.size },
      old_value: number(shared.map(at => before[at - addresses[0]])),
      new_value: number(shared.map(at => @memory[at])),
      whole: @whole_value(watch).map(now => WholeValue {
        old_value: wholes_before[i] else panic("a store never changes a watch's size"),
        new_value: now,
      }),
    })
  }

  hits
}

fn Model.meets_comparison(self, watch: Watch) -> Bool {
  comparison = watch.condition.comparison else return true
  difference = match comparison.number {
    :unsigned(n) => @value_of(watch, is_signed: false) - n
    :signed(n) => @value_of(watch, is_signed: true) - n
  }

  match comparison.relation {
    :equal => difference == 0
    :not_equal => difference != 0
    :less => difference < 0
    :greater => difference > 0
  }
}

// Reads a watch of at most 8 bytes.
pub fn Model.value_of(self, watch: Watch, is_signed: Bool) -> i128 {
  bytes = @memory[watch.start..watch.start + watch.size]
  var value: i128 = if is_signed and bytes[bytes.size - 1] >= 128 { -1 } else { 0 }
  for byte in reverse bytes { value = value * 256 + byte }
  value
}

fn Model.whole_value(self, watch: Watch) -> u64? {
  if watch.size > 8 { none } else { number(@memory[watch.start..watch.start + watch.size]) }
}

fn Model.first_address(self, operand: Operand) -> u64 {
  u64.wrap(i128(@registers[operand.base]) + operand.offset)
}

// Returns the address of each of an operand's bytes, or none if any is outside memory.
fn Model.addresses(self, operand: Operand) -> List<Int>? {
  first = @first_address(operand)
  if i128(first) + byte_count(operand.width) > @memory.size { return none }
  List.filled_by(byte_count(operand.width), i => Int(first) + i)
}

table byte_count(width: Width) -> Int {
  :one   => 1
  :two   => 2
  :four  => 4
  :eight => 8
}

fn number(bytes: [u8]) -> u64 {
  var value = u64(0)
  for byte in reverse bytes { value = value * 256 + u64(byte) }
  value
}
