import ./helpers { assembled }

const every_form = """
  ; Each form of operand.
  .define total, 0x10
  .on serial, done
  start: mov r1, -1      ; a comment
         add sp, r2
         load r3, [total]
         store r0, [r4 + 2]
         load r3, [r4]

         input r5, noise
         beq r5, ';', done
  done:
         jump start
  copy:  copy r1, sp, r3
  """

test "each form of operand" {
  assembled = assemble(every_form)
  expect assembled.code == [
    Instruction { op: :mov, register: 1, constant: 0xffff_ffff },
    Instruction { op: :add, register: 15, base: 2 },
    Instruction { op: :load, register: 3, constant: 16 },
    Instruction { op: :store, base: 4, constant: 2 },
    Instruction { op: :load, register: 3, base: 4 },
    Instruction { op: :input, register: 5, device: :noise },
    Instruction { op: :beq, register: 5, constant: ';', target: 7 },
    Instruction { op: :jump },
    Instruction { op: :copy, register: 1, from: 15, count: 3 },
  ]
  expect assembled.handler(:timer) is none and assembled.handler(:serial) == 7
  expect assembled.line_numbers == [4, 5, 6, 7, 8, 10, 11, 13, 14]
}

test "a string is one instruction for each byte" {
  code = assemble(`output "é; \"\\\n"`).code
  expect code.all(instruction => instruction.op == :output)
  expect code.map(instruction => u8(instruction.constant)) == "é; \"\\\n".bytes
}

fn mistake_in(source: Str) -> Text {
  _ = assemble(source) catch e { return "{e.line_number}: {e.message}" }
  "none"
}

test mistake_in {
  ""                                  => "none"
  "nop\nleap"                         => "2: there's no instruction 'leap'"
  "nop r1"                            => "1: expected the line to end"
  "mov r0, 1"                         => "1: r0 is always 0, and can't be written"
  "mov r16, 1"                        => "1: expected a register"
  "mov r1 1"                          => "1: expected ','"
  "push 4294967295\npush -2147483648" => "none"
  "push 4294967296"                   => "1: expected a name or a 32-bit number"
  "push -2147483649"                  => "1: expected a name or a 32-bit number"
  "push 'ab'"                         => "1: expected one byte between the quotes"
  "output \"a"                        => "1: expected a closing quote"
  `output "\q"`                       => "1: expected n, a quote or a backslash after the backslash"
  "load r1, [r2"                      => "1: expected ']'"
  "input r1, mouse"                   => "1: expected sensor, serial or noise"
  "nop\njump away"                    => "2: 'away' isn't defined"
  "jump end\nend:"                    => "1: there's no instruction at address 1"
  "a: nop\na: nop"                    => "2: 'a' is already defined"
  "r1: nop"                           => "1: 'r1' can't be a name"
  ".define a, b"                      => "1: expected a number"
  ".org 0"                            => "1: expected .define or .on"
  ".on mouse, 0"                      => "1: expected timer or serial"
  ".on timer, 0\n.on timer, 0"        => "2: timer already has a handler"
  ".define copy, 1\nmov r1, copy"     => "none"
  "copy r1, r2"                       => "1: expected ','"
  "copy r1, r2, 3"                    => "1: expected a register"
  "copy r1, [r2], r3"                 => "1: expected a register"
  "copy r1, r2 + 1, r3"               => "1: expected ','"
  "copy r1, r2, r3, r4"               => "1: expected the line to end"
  "copy r1, r1, r3"                   => "1: expected three different registers"
  "copy r1, r2, r2"                   => "1: expected three different registers"
  "nop\ncopy sp, r2, r15"             => "2: expected three different registers"
}

test "the longest program, and one that's too long" {
  longest = "output \"{"x".repeat(65_535)}\""
  expect assemble(longest).code.size == 65_535
  expect mistake_in("{longest}\nnop") == "2: the machine holds only 65535 instructions"
}

test "damaged text is assembled or refused" (position: u16, byte: u8) {
  var bytes = copy every_form.bytes
  bytes[Int(position) % bytes.size] = byte
  source = bytes.utf8_lossy()
  _ = assemble(source) catch e { expect 1 <= e.line_number <= source.lines().size }
}

test "a fingerprint follows the instructions and handlers, and not the text" {
  original = assemble("a: mov r1, 2\njump a").fingerprint()
  expect assemble("; same\nb:\n  mov r1, 0x2\n  jump b").fingerprint() == original
  for changed in ["mov r1, 3\njump 0", "mov r1, 2\njump 1", ".on timer, 0\nmov r1, 2\njump 0"] {
    expect assemble(changed).fingerprint() != original
  }
}

test "a fingerprint covers every part of an instruction, and where each handler is" {
  sources = [
    "mov r1, 0", "add r1, 0", "mov r2, 0", "mov r1, r2", "mov r1, 0x80000000", "input r1, sensor",
    "input r1, noise", "jump 0", "jump 1", "nop", ".on timer, 0\nnop", ".on timer, 1\nnop",
    ".on serial, 0\nnop", "copy r1, r2, r3", "copy r4, r2, r3", "copy r1, r4, r3",
    "copy r1, r2, r4",
  ]
  fingerprints = sources.map(source => assemble("{source}\nhalt").fingerprint())
  expect Set.of(fingerprints).size == sources.size
}

// Saved logs hold this number. It came from a build that didn't have `copy`.
test "a program without copy keeps its fingerprint" {
  source = """
    nop / mov r1, 2 / add r1, r2 / sub r1, 2 / mul r1, 2 / div r1, 2 / rem r1, 2 / bit_and r1, 2
    bit_or r1, 2 / bit_xor r1, 2 / shl r1, 2 / shr r1, 2 / load r1, [2] / store r1, [2] / push 1
    pop r1 / jump 0 / beq r1, 2, 3 / bne r1, 2, 3 / blt r1, 2, 3 / bge r1, 2, 3 / call 0 / ret
    input r1, noise / output 1 / enable / disable / resume / halt / trap
    """
  expect assembled(source).fingerprint() == 0x1899_70d1
}

// The machine relies on this: a constant operand is r0 plus that constant.
test "r0 can be read, and no instruction can write it" {
  with_a_value =
    "mov add sub mul div rem bit_and bit_or bit_xor shl shr".words().map(op => "{op} r0, 1")
  copies: List<Text> = ["copy r0, r2, r3", "copy r1, r0, r3", "copy r1, r2, r0"]
  for source in with_a_value + copies + ["load r0, [1]", "pop r0", "input r0, noise"] {
    expect mistake_in(source) == "1: r0 is always 0, and can't be written"
  }

  for op in ["beq", "bne", "blt", "bge"] { expect mistake_in("{op} r0, r0, 0") == "none" }
}

test "no program begins as a log does" (rest: Text) {
  expect assemble("IRRL\u{1}{each("", ":", " ")}{rest}") fails Error { line_number: 1, .. }
}
