// The processor. It does the same thing every time, except when its driver gives it an input or an
// interrupt. It counts the branches that it takes, but not its instructions.
must only panic explicitly

part proofs/machine

import crc
import fnv
import ./memory { Memory, WordAddress }
import ./program { Address, Code, Device, Instruction }

pub type BranchCount = Int where it >= 0

// The point in a run just before the instruction at `address`, after that many taken branches.
// Addresses only rise until a branch is taken, so no two points in a run have the same Position.
pub data Position { branches: BranchCount, address: Address }

pub fn Position.is_before(self, other: Position) -> Bool {
  claim result == is_later(other, self)

  @branches < other.branches or (@branches == other.branches and @address < other.address)
}

Position is Shown {
  fn text(self) -> Text { "branch {@branches}, address {@address}" }
}

pub table Ending  | description: Str {
  halted          | "halted"
  trapped         | "reached a trap"
  divided_by_zero | "divided by zero"
  outside_memory  | "used an address outside memory"
  outside_program | "ran outside its instructions"
  not_in_handler  | "resumed outside a handler"
}

// Why the machine needs its driver. After `wants_input` or `ended`, the instruction hasn't run.
pub type Exit =
  | wants_input(Device)
  | wrote(u8)
  | unmasked  // An interrupt that has been waiting may now be accepted.
  | ended(Ending)

pub data Checksums { registers: u32, memory: u32, output: u32 }

pub type Registers = [u32; program.register_count]

pub type Machine {
  pub readonly position: Position,
  pub readonly registers: Registers,
  pub readonly memory: Memory,
  pub readonly is_enabled: Bool,
  pub readonly interrupted_at: Address?,  // where to resume, while a handler runs
  output_hash: u32,
  pub readonly printed: ProofOnly<List<u8>>,  // every byte of output so far
}
  // The position never goes back, and stays put only if nothing changes. So it names one state.
  claim every method {
    identical(self, old self) or is_later(@position, old @position)
  }

pub fn Machine.new() -> Machine {
  claim result.printed.is_empty()

  var registers = [u32(0); program.register_count]
  registers[program.stack_register] = memory.word_count
  Machine {
    position: Position { branches: 0, address: 0 },
    registers,
    memory: Memory.new(),
    is_enabled: false,
    interrupted_at: none,
    output_hash: fnv.hash_32([]),
    printed: proof_only([]),
  }
}

// Runs in simulated time, in which each instruction, or each word of a `copy`, uses up one of
// `cycles`. It also stops once `branch_limit` branches have been taken.
pub fn Machine.run_for(edit self, code: Code, edit cycles: Size, branch_limit: Int) -> Exit? {
  claim cycles <= old cycles and identical(self, after_steps(old self, code, old cycles - cycles))
  claim leads_to(old self, self, code) by { steps_lead_on(old self, code, old cycles - cycles) }
  claim @printed == old @printed + bytes_written(result)
  claim if result is some(:wants_input(device)) { @wanted_input(code) == device }
  claim if result is some(:ended(ending)) { ends_with(self, code, ending) }

  // It returns as soon as interrupts become allowed.
  claim if not (old self).accepts_interrupts() {
    every taken in 0..old cycles - cycles {
      not after_steps(old self, code, taken).accepts_interrupts()
    }
  }

  while cycles > 0 and @position.branches < branch_limit {
    cycles -= 1
    if @step(code) is some(exit) { return exit }
  }

  none
}

// Runs until the machine is at `goal` or has gone past it, or its count of branches is above
// `max_branches`.
pub fn Machine.run_until(
  edit self,
  code: Code,
  goal: Position,
  max_branches: BranchCount,
) -> Exit? {
  // If the goal is on the machine's way, it's still on its way to the same state wherever it stops
  // short. So however many calls it takes, it arrives in that state.
  claim if state_at(goal, old self, code) is some(arrived) {
    match result {
      none | some(:wrote(_) | :unmasked) => identical(state_at(goal, self, code), some(arrived))
      some(:wants_input(_) | :ended(_)) => false
    }
  }

  claim @printed == old @printed + bytes_written(result)
  claim if result is some(:wants_input(device)) { @wanted_input(code) == device }
  claim if can_branch(self) { leads_to(old self, self, code) }
  claim if can_branch(self) {
    identical(towards(goal, self, code), towards(goal, old self, code))
      and if result is some(:wants_input(_) | :ended(_)) {
        identical(towards(goal, self, code), self)
      }
  }

  claim if result is some(:ended(ending)) and can_branch(self) { ends_with(self, code, ending) }
  claim match result {
    some(:wrote(_) | :unmasked) =>
      is_later(goal, old @position) and is_later(@position, old @position)
    some(:wants_input(_) | :ended(_)) => is_later(goal, @position)
    none => not is_later(goal, @position) or @position.branches > max_branches
  }

  claim @position.branches <= max(old @position.branches, max_branches + 1)

  end = if goal.branches <= max_branches {
    goal
  } else {
    Position { branches: max_branches + 1, address: 0 }
  }

  while @position.is_before(end) {
    decreases max(distance(@position, goal), 0)

    // The steps so far lead here, and the ones that are left lead to the goal if it's on the way.
    invariant if can_branch(self) { leads_to(old self, self, code) }
    invariant if can_branch(self) {
      identical(towards(goal, self, code), towards(goal, old self, code))
    }

    invariant if state_at(goal, old self, code) is some(arrived) {
      identical(state_at(goal, self, code), some(arrived))
    }

    proof if can_branch(self) { leads_on(old self, self, stepped(self, code), code) }
    if @step(code) is some(exit) { return exit }
  }

  none
}

// Runs one instruction, or one word of a `copy`.
pub inline fn Machine.step(edit self, code: Code) -> Exit? {
  // Either the instruction runs and the position moves on, or nothing changes.
  claim if result is some(:wants_input(_) | :ended(_)) {
    identical(self, old self)
  } else {
    is_later(@position, old @position)
  }

  claim @printed == old @printed + bytes_written(result)
  claim if result is some(:wants_input(device)) { @wanted_input(code) == device }

  if @position.address >= code.size { return :ended(:outside_program) }
  instruction = code[@position.address]
  register = instruction.register
  left = @registers[register]
  right = @registers[instruction.base] +% instruction.constant

  match instruction.op {
    :nop => {}
    :mov => @registers[register] = right
    :add => @registers[register] = left +% right
    :sub => @registers[register] = left -% right
    :mul => @registers[register] = left *% right
    :div => @registers[register] = left.checked_div(right) else return :ended(:divided_by_zero)
    :rem => {
      if right == 0 { return :ended(:divided_by_zero) }
      @registers[register] = left % right
    }
    :bit_and => @registers[register] = left & right
    :bit_or => @registers[register] = left | right
    :bit_xor => @registers[register] = left ^ right
    :shl => @registers[register] = if right < 32 { left <<% right } else { 0 }
    :shr => @registers[register] = if right < 32 { left >> right } else { 0 }
    :load => {
      address = WordAddress.of(right) else return :ended(:outside_memory)
      @registers[register] = @memory.words[address]
    }
    :store => {
      address = WordAddress.of(right) else return :ended(:outside_memory)
      @memory.store(address, left)
    }
    :push => if not push(edit @memory, edit @registers, right) { return :ended(:outside_memory) }
    :pop => {
      value = @stack_top() else return :ended(:outside_memory)
      @registers[program.stack_register] += 1
      @registers[register] = value
    }
    :jump => return @branch(instruction.target)
    :beq => if left == right { return @branch(instruction.target) }
    :bne => if left != right { return @branch(instruction.target) }
    :blt => if left < right { return @branch(instruction.target) }
    :bge => if left >= right { return @branch(instruction.target) }
    :call => {
      if not push(edit @memory, edit @registers, u32(@position.address) + 1) {
        return :ended(:outside_memory)
      }

      return @branch(instruction.target)
    }
    :ret => {
      target = @stack_top() else return :ended(:outside_memory)
      if target >= code.size { return :ended(:outside_program) }
      @registers[program.stack_register] += 1
      return @branch(u16(target))
    }
    :input => return :wants_input(instruction.device)
    :output => {
      byte = u8.wrap(right)
      @output_hash = fnv.hash_32([byte], @output_hash)
      @printed = proof_only(@printed + [byte])
      @position.address += 1
      return :wrote(byte)
    }
    :enable => {
      @is_enabled = true
      @position.address += 1
      return :unmasked
    }
    :disable => @is_enabled = false
    :resume => {
      target = @interrupted_at.take() else return :ended(:not_in_handler)
      _ = @branch(target)
      return :unmasked
    }
    :halt => return :ended(:halted)
    :trap => return :ended(:trapped)
    :copy => return @copy_word(code)
  }

  @position.address += 1
  none
}

// One step of a `copy`.
fn Machine.copy_word(edit self, code: Code) -> Exit? {
  require @position.address < code.size

  instruction = code[@position.address]
  count = @registers[instruction.count]
  if count > 0 {
    to = WordAddress.of(@registers[instruction.to()]) else return :ended(:outside_memory)
    from = WordAddress.of(@registers[instruction.from]) else return :ended(:outside_memory)
    @memory.store(to, @memory.words[from])
    @registers[instruction.to()] = u32(to + 1)
    @registers[instruction.from] = u32(from + 1)
    @registers[instruction.count] = count - 1
  }

  // Branching back gives the next word a Position of its own, where an interrupt can land.
  if count > 1 { return @branch(@position.address) }
  @position.address += 1
  none
}

// Every transfer of control comes through here and is counted, even to and from a handler.
// Otherwise a Position could come twice.
inline fn Machine.branch(edit self, target: Address) -> Exit? {
  branches = @position.branches.checked_add(1) else panic("2^63 branches would take centuries")
  @position = Position { branches, address: target }
  none
}

// Returns false if the stack would leave memory.
inline fn push(edit memory: Memory, edit registers: Registers, value: u32) -> Bool {
  address = WordAddress.of(Int(registers[program.stack_register]) - 1) else return false
  memory.store(address, value)
  registers[program.stack_register] = u32(address)
  true
}

inline fn Machine.stack_top(self) -> u32? {
  @memory.words[try WordAddress.of(@registers[program.stack_register])]
}

// The one word of memory that the next step may change, found without running it.
pub inline fn Machine.word_to_change(self, code: Code) -> WordAddress? {
  claim every address: WordAddress {
    result == address or stepped(self, code).memory.words[address] == @memory.words[address]
  }

  instruction = try code.get(@position.address)
  operand = @registers[instruction.base] +% instruction.constant
  below_stack = @registers[program.stack_register] -% 1
  (to, value) = match instruction.op {
    :store => (operand, @registers[instruction.register])
    :push => (below_stack, operand)
    :call => (below_stack, u32(@position.address) + 1)
    :copy => {
      from = try WordAddress.of(@registers[instruction.from])
      (@registers[instruction.to()], @memory.words[from])
    }
    else => return none
  }

  address = try WordAddress.of(to)
  if @memory.words[address] != value { address } else { none }
}

// The device that the next instruction reads, if it's an `input`.
pub fn Machine.wanted_input(self, code: Code) -> Device? {
  claim (result is not none)
    == (@position.address < code.size and code[@position.address].op == :input)
  claim if result is some(device) { device == code[@position.address].device }

  instruction = try code.get(@position.address)
  if instruction.op == :input { instruction.device } else { none }
}

// Completes the `input` instruction that the machine is waiting at.
pub fn Machine.give_input(edit self, code: Code, value: u32) {
  require @wanted_input(code) is not none
  claim @registers[code[old @position.address].register] == value
  claim is_later(@position, old @position)

  @registers[code[@position.address].register] = value
  @position.address += 1
}

pub fn Machine.accepts_interrupts(self) -> Bool { @is_enabled and @interrupted_at is none }

pub fn Machine.interrupt(edit self, handler: Address) {
  require @accepts_interrupts()
  claim @position.address == handler and @interrupted_at == old @position.address
  claim is_later(@position, old @position)

  @interrupted_at = @position.address
  _ = @branch(handler)
}

pub fn Machine.checksums(self) -> Checksums {
  var bytes = [u8(0); 4 * program.register_count + 4]
  for index, value in @registers { bytes.store_le32(4 * index, value) }

  // The interrupt state counts as one more register.
  resume_state = if @interrupted_at is some(address) { (u32(address) << 2) | 2 } else { 0 }
  bytes.store_le32(4 * program.register_count, resume_state | u32(Int(@is_enabled)))
  Checksums { registers: crc.crc32(0, bytes), memory: @memory.checksum(), output: @output_hash }
}
