// The parts of a moment's state that the debugger can print and watch.
must only panic explicitly

import ./memory { WordAddress }
import ./playhead { Playhead }
import ./program { Register }

pub type Thing = register(Register) | word(WordAddress) | output | interrupts

// A thing, and how the user typed it.
pub data Named { thing: Thing, spelling: Text }

table Interrupts | description: Str {
  masked         | "masked"
  enabled        | "enabled"
  in_handler     | "in a handler"
}

pub inline fn Thing.value(self, moment: Playhead) -> Int {
  match self {
    :register(register) => moment.machine.registers[register]
    :word(address) => moment.machine.memory.words[address]
    :output => moment.output_size
    :interrupts => Int(interrupts_at(moment))
  }
}

pub fn Thing.value_text(self, moment: Playhead) -> Text {
  if self is :interrupts { interrupts_at(moment).description } else { "{@value(moment)}" }
}

fn interrupts_at(moment: Playhead) -> Interrupts {
  if moment.machine.interrupted_at is not none { return :in_handler }
  if moment.machine.is_enabled { :enabled } else { :masked }
}
