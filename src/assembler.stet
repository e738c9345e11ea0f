// Turns assembly text into a Program. README.md describes the language.
must only panic explicitly

import scan
import ./program { Address, Device, Instruction, Line, Op, Operand, Program, Register }

pub data Error { line_number: Int, message: Text }

// What's wrong with the line that's being read.
pub data Mistake { message: Text }

// A name can be used before it's defined, so names are looked up once every line has been read.
type Term = number(u32) | name(Text)

type Statement {
  instruction: Instruction,
  line_number: Int,
  constant: Term = :number(0),
  target: Term = :number(0),
}

type Statements = List<Statement> where it.size <= program.max_instructions

type Handler { label: Term, line_number: Int }

type Assembler {
  statements: Statements = [],
  names: Map<Text, u32> = Map(),
  handlers: Map<Line, Handler> = Map(),
  line_number: Int = 0,
}

pub const word_bytes = ascii_set_where(c => c is 'a'..='z' | 'A'..='Z' | '0'..='9' | '_')

pub fn assemble(source: Str) -> Program fails Error {
  var assembler = Assembler {}
  for index, line in source.lines() {
    assembler.line_number = index + 1
    assembler.read_line(line) catch mistake {
      fail Error { line_number: index + 1, message: mistake.message }
    }
  }

  assembler.link()
}

fn Assembler.read_line(edit self, line: Str) fails Mistake {
  var scanner = scan.new(line, scan.Comments { line: ";" })
  var word = scanner.eat_word(word_bytes)
  if not word.is_empty() and scanner.eat(":") {
    @define(word, u32(@statements.size))
    word = scanner.eat_word(word_bytes)
  }

  if not word.is_empty() {
    @read_instruction(word, edit scanner)
  } else if scanner.eat_token(".") {
    @read_directive(edit scanner)
  }

  if scanner.skip_to_token() is not none { fail Mistake { message: "expected the line to end" } }
}

fn Assembler.define(edit self, name: Str, value: u32) fails Mistake {
  if not is_name(name) { fail Mistake { message: "'{name}' can't be a name" } }
  if @names.has(name) { fail Mistake { message: "'{name}' is already defined" } }
  @names[name] = value
}

fn Assembler.read_directive(edit self, edit scanner: scan.Scanner) fails Mistake {
  directive = scanner.eat_while(word_bytes)
  name = scanner.eat_word(word_bytes)
  match directive {
    "define" => {
      read_mark(",", edit scanner)
      :number(value) = read_term(edit scanner) else fail expected("a number")
      @define(name, value)
    }
    "on" => {
      line = Line.from_name(name) else fail expected("timer or serial")
      if @handlers.has(line) { fail Mistake { message: "{name} already has a handler" } }
      read_mark(",", edit scanner)
      @handlers[line] = Handler { label: read_term(edit scanner), line_number: @line_number }
    }
    else => fail expected(".define or .on")
  }
}

fn Assembler.read_instruction(edit self, word: Str, edit scanner: scan.Scanner) fails Mistake {
  op = Op.from_name(word) else fail Mistake { message: "there's no instruction '{word}'" }
  var statement = Statement { instruction: Instruction { op }, line_number: @line_number }
  if op == :output and scanner.eat_token("\"") {
    for byte in read_quoted('"', edit scanner) {
      @add(Statement { ..statement, constant: :number(byte) })
    }

    return
  }

  for index, operand in op.operands {
    if index > 0 { read_mark(",", edit scanner) }
    statement.read_operand(operand, edit scanner)
  }

  if op == :copy and not statement.instruction.has_different_registers() {
    fail expected("three different registers")
  }

  @add(statement)
}

fn Assembler.add(edit self, take statement: Statement) fails Mistake {
  if @statements.size >= program.max_instructions {
    fail Mistake { message: "the machine holds only {program.max_instructions} instructions" }
  }

  @statements.push(statement)
}

fn Statement.read_operand(edit self, operand: Operand, edit scanner: scan.Scanner) fails Mistake {
  match operand {
    :destination | :to => @instruction.register = read_writable_register(edit scanner)
    :source => @instruction.register = read_register(edit scanner) else fail expected("a register")
    :from => @instruction.from = read_writable_register(edit scanner)
    :count => @instruction.count = read_writable_register(edit scanner)
    :value => match read_register(edit scanner) {
      some(base) => @instruction.base = base
      none => @constant = read_term(edit scanner)
    }
    :memory => {
      read_mark("[", edit scanner)
      base = read_register(edit scanner)
      @instruction.base = base else program.zero_register
      if base is none or scanner.eat_token("+") { @constant = read_term(edit scanner) }
      read_mark("]", edit scanner)
    }
    :device => {
      name = scanner.eat_word(word_bytes)
      @instruction.device = Device.from_name(name) else fail expected("sensor, serial or noise")
    }
    :label => @target = read_term(edit scanner)
  }
}

fn read_writable_register(edit scanner: scan.Scanner) -> Register fails Mistake {
  register = read_register(edit scanner) else fail expected("a register")
  if register == program.zero_register {
    fail Mistake { message: "r0 is always 0, and can't be written" }
  }

  register
}

// Consumes nothing unless a register comes next.
pub fn read_register(edit scanner: scan.Scanner) -> Register? {
  var ahead = copy scanner
  register = try register_named(ahead.eat_word(word_bytes))
  scanner = ahead
  register
}

fn register_named(word: Str) -> Register? {
  if word == "sp" { return program.stack_register }
  digits = try word.strip_prefix("r")
  Register.of(try digits.parse_digits(10))
}

fn is_name(word: Str) -> Bool {
  not word.is_empty() and not word[0].is_digit() and register_named(word) is none
}

fn read_term(edit scanner: scan.Scanner) -> Term fails Mistake {
  if scanner.eat_token("'") {
    [byte] = read_quoted('\'', edit scanner) else fail expected("one byte between the quotes")
    return :number(byte)
  }

  is_negative = scanner.eat_token("-")
  word = scanner.eat_word(word_bytes)
  if is_name(word) and not is_negative { return :name(word) }

  digits = word.strip_prefix("0x")
  parsed = if digits is some(hex) { hex.parse_digits(16) } else { word.parse_digits(10) }
  limit = if is_negative { 1 << 31 } else { (1 << 32) - 1 }
  if parsed is some(magnitude) and magnitude <= limit {
    return :number(if is_negative { u32(0) -% u32(magnitude) } else { u32(magnitude) })
  }

  fail expected("a name or a 32-bit number")
}

// Reads a number, or one of an assembled program's names.
pub fn read_constant(edit scanner: scan.Scanner, program: Program) -> u32 fails Mistake {
  value_of(read_term(edit scanner), program.names)
}

// Reads the rest of a string or a character, after its opening quote.
fn read_quoted(quote: Char, edit scanner: scan.Scanner) -> List<u8> fails Mistake {
  var text = ""
  loop {
    character = scanner.next() else fail expected("a closing quote")
    if character == quote { return text.into_bytes() }
    text.push_char(if character == '\\' { read_escape(edit scanner) } else { character })
  }
}

fn read_escape(edit scanner: scan.Scanner) -> Char fails Mistake {
  match scanner.next() {
    some('n') => '\n'
    some(character) if character is '\\' | '"' | '\'' => character
    else => fail expected("n, a quote or a backslash after the backslash")
  }
}

pub fn read_mark(mark: Str, edit scanner: scan.Scanner) fails Mistake {
  if not scanner.eat_token(mark) { fail expected("'{mark}'") }
}

pub fn expected(what: Str) -> Mistake { Mistake { message: "expected {what}" } }

fn Assembler.link(self) -> Program fails Error {
  var code = List<Instruction>(), handlers: [Address?; 2] = [none, none]
  for statement in @statements {
    code.push(Instruction {
      ..statement.instruction,
      constant: @value_of(statement.constant, statement.line_number),
      target: @address_of(statement.target, statement.line_number),
    })
  }

  for line, handler in @handlers {
    handlers[Int(line)] = @address_of(handler.label, handler.line_number)
  }

  line_numbers = @statements.map(statement => statement.line_number)
  Program { code, handlers, line_numbers, names: @names }
}

fn Assembler.value_of(self, term: Term, line_number: Int) -> u32 fails Error {
  value_of(term, @names) catch mistake { fail Error { line_number, message: mistake.message } }
}

fn value_of(term: Term, names: Map<Text, u32>) -> u32 fails Mistake {
  match term {
    :number(value) => value
    :name(name) => names.get(name) else fail Mistake { message: "'{name}' isn't defined" }
  }
}

fn Assembler.address_of(self, term: Term, line_number: Int) -> Address fails Error {
  value = @value_of(term, line_number)
  if value >= @statements.size or value > program.max_instructions {
    fail Error { line_number, message: "there's no instruction at address {value}" }
  }

  u16(value)
}
