// The invented machine's instruction set, and a program that's ready to run.
import crc

// An address counts instructions. The one just past the longest program has to fit as well.
pub const max_instructions = 65_535
pub type Address = u16

pub const register_count = 16
pub type Register = u8 where it < register_count

// The assembler lets nothing write to r0, so a constant operand is just r0 plus that constant.
pub const zero_register: Register = 0
pub const stack_register: Register = 15

// What `input` can read.
pub type Device = sensor | serial | noise

// What can interrupt the program.
pub type Line = timer | serial

// The kinds of operand. An instruction writes its `destination`, and only reads its `source`.
// `to`, `from` and `count` are the registers of a `copy`, which writes all three.
pub type Operand = destination | source | to | from | count | value | memory | device | label

// A new one goes at the end, since the fingerprints in saved logs depend on this order.
pub table Op | operands: List<Operand> {
  nop        | []
  mov        | [:destination, :value]
  add        | [:destination, :value]
  sub        | [:destination, :value]
  mul        | [:destination, :value]
  div        | [:destination, :value]
  rem        | [:destination, :value]
  bit_and    | [:destination, :value]
  bit_or     | [:destination, :value]
  bit_xor    | [:destination, :value]
  shl        | [:destination, :value]
  shr        | [:destination, :value]
  load       | [:destination, :memory]
  store      | [:source, :memory]
  push       | [:value]
  pop        | [:destination]
  jump       | [:label]
  beq        | [:source, :value, :label]
  bne        | [:source, :value, :label]
  blt        | [:source, :value, :label]
  bge        | [:source, :value, :label]
  call       | [:label]
  ret        | []
  input      | [:destination, :device]
  output     | [:value]
  enable     | []
  disable    | []
  resume     | []
  halt       | []
  trap       | []
  copy       | [:to, :from, :count]
}

// A `value` or `memory` operand is the register `base` plus `constant`, so that running an
// instruction never has to ask which form was written. A `copy`'s `from` has its own field, since
// sharing `base` with it slows the other instructions.
pub data Instruction {
  op: Op,
  register: Register = 0,
  base: Register = 0,
  from: Register = 0,
  count: Register = 0,
  device: Device = :sensor,
  constant: u32 = 0,
  target: Address = 0,
}

// A `copy`'s first register. A field of its own would make every Instruction larger.
pub inline fn Instruction.to(self) -> Register { @register }

// The assembler requires this of a `copy`.
pub fn Instruction.has_different_registers(self) -> Bool {
  @to() != @from and @to() != @count and @from != @count
}

pub type Code = List<Instruction> where it.size <= max_instructions

pub data Program {
  code: Code,
  handlers: [Address?; 2] = [none, none],  // by Line
  line_numbers: List<Int> = [],            // by Address, for messages
  names: Map<Text, u32> = Map(),           // the labels and constants, for the debugger
}

pub fn Program.handler(self, line: Line) -> Address? { @handlers[Int(line)] }

// Tells whether a log was recorded with this program. Comments, names and layout don't count.
pub fn Program.fingerprint(self) -> u32 {
  var bytes = List<u8>()
  for handler in @handlers {
    bytes.put_le32(if handler is some(at) { u32(at) + 1 } else { 0 })
  }

  for each in @code {
    bytes.extend([u8(Int(each.op)), each.register, each.base, u8(Int(each.device))])
    bytes.put_le32(each.constant)
    bytes.put_le16(each.target)

    // Other instructions leave these out, so that logs from before `copy` still match.
    if each.op == :copy { bytes.extend([each.from, each.count]) }
  }

  crc.crc32(0, bytes)
}
