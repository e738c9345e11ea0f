// A slow and obvious machine, written from README.md, to compare the real one with. It has the
// instruction counter that the real one lacks, and uses exact arithmetic.
import ./event_log { Event }
import ./machine { Ending, Position }
import ./program { Instruction, Program }

const modulus = 1 << 32

pub data PlainMachine {
  registers: List<Int> = List.filled(15, 0) + [16_384],
  memory: Map<Int, Int> = Map(),
  output: List<u8> = [],
  address: Int = 0,
  branches: Int = 0,
  instructions: Int = 0,
  is_enabled: Bool = false,
  resume_at: Int? = none,
  ending: Ending? = none,
}

// Runs that many instructions, with the log's inputs and interrupts. It panics if the log doesn't
// fit, or if a position comes twice.
pub fn run(program: Program, events: [Event], instructions: Int) -> PlainMachine {
  var plain = PlainMachine {}, seen = Set<(Int, Int)>()
  var influences = Map<Position, Event>()
  for event in events {
    if event.action is :input(_, _) | :interrupt(_) { influences[event.position] = event }
  }

  while plain.instructions < instructions and plain.ending is none {
    if seen.has((plain.branches, plain.address)) { panic("a position came twice") }
    seen.add((plain.branches, plain.address))
    here = Position { branches: plain.branches, address: u16(plain.address) }
    action = influences.swap_remove(here)?.action
    if action is some(:interrupt(line)) {
      if not plain.is_enabled or plain.resume_at is not none { panic("interrupts are masked") }
      plain.resume_at = plain.address
      plain.go_to(program.handlers[Int(line)] else panic("there's no handler"))
      continue
    }

    input: Int? = if action is some(:input(_, value)) { Int(value) } else { none }
    plain.execute(program.code, input) catch ending { plain.ending = ending }
    plain.instructions += 1
  }

  if not influences.is_empty() { panic("the log has events that never came") }
  plain
}

fn PlainMachine.execute(edit self, code: [Instruction], input: Int?) fails Ending {
  instruction = code.get(@address) else fail :outside_program
  left = @registers[instruction.register]
  right = (@registers[instruction.base] + instruction.constant) % modulus
  sp = @registers[15]
  if instruction.op is :div | :rem and right == 0 { fail :divided_by_zero }

  var answer: Int? = none, target: Int? = none
  match instruction.op {
    :nop => {}
    :mov => answer = right
    :add => answer = left + right
    :sub => answer = left - right
    :mul => answer = Int(i128(left) * right % modulus)
    :div => answer = left / right
    :rem => answer = left % right
    :bit_and => answer = left & right
    :bit_or => answer = left | right
    :bit_xor => answer = left ^ right
    :shl => answer = Int(i128(left) * 2.pow(min(right, 32)) % modulus)
    :shr => answer = left / 2.pow(min(right, 32))
    :load => answer = @load(right)
    :store => @store(right, left)
    :push | :call => {
      @store(sp - 1, if instruction.op == :call { @address + 1 } else { right })
      @registers[15] = sp - 1
      if instruction.op == :call { target = instruction.target }
    }
    :pop | :ret => {
      top = @load(sp)
      if instruction.op == :ret and top >= code.size { fail :outside_program }
      @registers[15] = sp + 1
      if instruction.op == :ret { target = top } else { answer = top }
    }
    :jump => target = instruction.target
    :beq => if left == right { target = instruction.target }
    :bne => if left != right { target = instruction.target }
    :blt => if left < right { target = instruction.target }
    :bge => if left >= right { target = instruction.target }
    :input => answer = input else panic("the log lacks an input")
    :output => @output.push(u8(right % 256))
    :enable => @is_enabled = true
    :disable => @is_enabled = false
    :resume => target = @resume_at.take() else fail :not_in_handler
    :halt => fail :halted
    :trap => fail :trapped
    :copy => {
      (to, from, count) = (left, @registers[instruction.from], @registers[instruction.count])
      if count != 0 {
        @store(to, @load(from))
        @registers[instruction.register] = to + 1
        @registers[instruction.from] = from + 1
        @registers[instruction.count] = count - 1
        if count - 1 != 0 { target = @address }
      }
    }
  }

  if answer is some(value) { @registers[instruction.register] = value.floor_mod(modulus) }
  if target is some(address) { @go_to(address) } else { @address += 1 }
}

fn PlainMachine.go_to(edit self, address: Int) {
  @address = address
  @branches += 1
}

fn PlainMachine.load(self, address: Int) -> Int fails Ending {
  if not (0 <= address < 16_384) { fail :outside_memory }
  @memory.get(address) else 0
}

fn PlainMachine.store(edit self, address: Int, value: Int) fails Ending {
  if not (0 <= address < 16_384) { fail :outside_memory }
  @memory[address] = value
}

pub fn PlainMachine.image(self) -> List<u8> {
  var bytes = List.filled(65_536, u8(0))
  for address, value in @memory { bytes.store_le32(4 * address, u32(value)) }
  bytes
}
