import ./helpers { assembled }

const source = ".define total, 9 / .define far, 16384 / ; a comment / top: output \"hi\" / spin: / jump spin / end:"

fn parsed(line: Str) -> Text {
  command = parse(line, assembled(source)) catch mistake { return mistake.message }
  :print(named) = command else return "{command}"
  named.map(each => "{each.spelling} is {each.thing}").join(", ")
}

test "counts" {
  expect parse("step", assembled(source)) == :move(:step, 1)
  expect parse("\t step  012 ", assembled(source)) == :move(:step, 12)
  expect parse("step {"9".repeat(30)}", assembled(source)) == :move(:step, Int.max_value())
  for count in ["0", "-1", "+1", "0x1", "1.5", "2x", "total", "é"] {
    expect parsed("step {count}") == "expected a count of at least 1"
  }
}

test parsed {
  "print r0  sp r15"         => "r0 is register(0), sp is register(15), r15 is register(15)"
  "print output interrupts"  => "output is output, interrupts is interrupts"
  "print [total] [ 0x3fff ]" => "[total] is word(9), [ 0x3fff ] is word(16383)"
  "print [' '] [';'] [']']"  => "[' '] is word(32), [';'] is word(59), [']'] is word(93)"
  "print r1 r16"             => "expected a register, a word in brackets, output or interrupts"
  "print total"              => "expected a register, a word in brackets, output or interrupts"
  "print [far]"              => "word 16384 is outside memory"
  "print [-1]"               => "word 4294967295 is outside memory"
  "print [lost]"             => "'lost' isn't defined"
  "print [r2]"               => "expected a name or a 32-bit number"
  "print [1"                 => "expected ']'"
  "print [1][2]"             => "expected a space"
  "print r1, r2"             => "expected a space"
  "goto 1"                   => "expected a branch and an address"
  "goto -1 0"                => "expected a branch and an address"
  "break 4"                  => "break_at(0)"
  "break spin"               => "break_at(2)"
  "break 3"                  => "there's no instruction there"
  "break 5"                  => "there's no instruction there"
  "break 0"                  => "there's no instruction there"
  "break end"                => "there's no instruction there"
  "break total"              => "there's no instruction there"
  "break lost"               => "expected a line, or a name that the program defines"
  "break"                    => "expected a line, or a name that the program defines"
  "watch"                    => "expected a register, a word in brackets, output or interrupts"
  "watch r1 r2"              => "expected the line to end"
  "clear r1"                 => "expected the line to end"
  "step 1 2"                 => "expected the line to end"
  "quit now"                 => "expected the line to end"
  "step2"                    => "there's no such command"
  "Step"                     => "there's no such command"
}

test "goto takes any branch and address" {
  most = Int.max_value()
  huge = "9".repeat(30)
  (operands, branches, address) = each(
    ("5 65535", 5, 65_535),
    ("5 65536", 6, 0),
    ("5 {huge}", 6, 0),
    ("{huge} 1", most, 1),
    ("{huge} {huge}", most, 0),
  )
  expect parse("goto {operands}", assembled(source))
    == :goto(Position { branches, address: u16(address) })
}

test "a damaged command is read or refused" (position: u8, byte: u8) {
  var bytes = copy each("print [' '] [total] r1", "goto 1 2", "break spin", "reverse 10").bytes
  bytes[Int(position) % bytes.size] = byte
  expect not parsed(bytes.utf8_lossy()).is_empty()
}
