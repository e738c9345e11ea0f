// Reads the debugger's commands. README.md describes them.
must only panic explicitly

import scan
import ./assembler { Mistake, expected, word_bytes }
import ./machine { Position }
import ./memory { WordAddress }
import ./program { Address, Program, Register }
import ./things { Named, Thing }

pub table Move  | is_forwards: Bool {
  step          | true
  back          | false
  next_stop     | true
  previous_stop | false
}

pub type Command =
  | move(Move, count: Int)
  | goto(Position)
  | print(List<Named>)
  | watch(Named)
  | break_at(Address)
  | clear
  | quit

const token_bytes = ascii_set_where(c => not c.is_space())

pub fn parse(line: Str, program: Program) -> Command fails Mistake {
  var scanner = scan.new(line)
  command: Command = match scanner.eat_word(token_bytes) {
    "step" => :move(:step, read_count(edit scanner))
    "back" => :move(:back, read_count(edit scanner))
    "continue" => :move(:next_stop, read_count(edit scanner))
    "reverse" => :move(:previous_stop, read_count(edit scanner))
    "goto" => :goto(read_goal(edit scanner))
    "print" => :print(read_things(edit scanner, program))
    "watch" => :watch(read_named(edit scanner, program))
    "break" => :break_at(read_break(edit scanner, program))
    "clear" => :clear
    "quit" => :quit
    else => fail Mistake { message: "there's no such command" }
  }

  if scanner.skip_to_token() is not none { fail expected("the line to end") }
  command
}

fn read_count(edit scanner: scan.Scanner) -> Int fails Mistake {
  if scanner.skip_to_token() is none { return 1 }
  if read_number(edit scanner) is some(count) and count >= 1 { return count }
  fail expected("a count of at least 1")
}

fn read_goal(edit scanner: scan.Scanner) -> Position fails Mistake {
  branches = read_number(edit scanner) else fail expected("a branch and an address")
  address = read_number(edit scanner) else fail expected("a branch and an address")
  if Address.of(address) is some(fitting) { return Position { branches, address: fitting } }

  // That's after every moment of this branch.
  Position { branches: branches.checked_add(1) else branches, address: 0 }
}

fn read_break(edit scanner: scan.Scanner, program: Program) -> Address fails Mistake {
  word = scanner.eat_word(token_bytes)
  address: Int? = if parse_number(word) is some(line) {
    program.line_numbers.find(line)
  } else {
    Int(program.names.get(word) else fail expected("a line, or a name that the program defines"))
  }

  if address is some(at) and 0 <= at < program.code.size { return Address(at) }
  fail Mistake { message: "there's no instruction there" }
}

fn read_number(edit scanner: scan.Scanner) -> Int? { parse_number(scanner.eat_word(token_bytes)) }

// No run gets as far as the largest Int, so that stands for any number that's larger.
fn parse_number(digits: Str) -> Int? {
  if digits.is_empty() or not digits.bytes.all(byte => byte.is_digit()) { return none }
  digits.to_int() else Int.max_value()
}

fn read_things(edit scanner: scan.Scanner, program: Program) -> List<Named> fails Mistake {
  var named = List<Named>()
  while scanner.skip_to_token() is not none { named.push(read_named(edit scanner, program)) }
  if named.is_empty() {
    for number in 1..16 {
      named.push(Named { thing: :register(Register(number)), spelling: "r{number}" })
    }
  }

  named
}

fn read_named(edit scanner: scan.Scanner, program: Program) -> Named fails Mistake {
  _ = scanner.skip_to_token()
  start = scanner.offset()
  thing = read_thing(edit scanner, program)
  if scanner.peek_byte() is some(byte) and not byte.is_space() { fail expected("a space") }
  Named { thing, spelling: scanner.text_since(start) }
}

fn read_thing(edit scanner: scan.Scanner, program: Program) -> Thing fails Mistake {
  if assembler.read_register(edit scanner) is some(register) { return :register(register) }
  if scanner.eat_token("[") {
    address = assembler.read_constant(edit scanner, program)
    assembler.read_mark("]", edit scanner)
    return :word(WordAddress.of(address)
      else fail Mistake { message: "word {address} is outside memory" })
  }

  match scanner.eat_word(word_bytes) {
    "output" => :output
    "interrupts" => :interrupts
    else => fail expected("a register, a word in brackets, output or interrupts")
  }
}
