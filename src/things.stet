// The parts of a moment's state that the debugger can print and watch.
must only panic explicitly

import ./memory { WordAddress }
import ./playhead { Playhead }
import ./program { Instruction, Register }

pub type Thing = register(Register) | word(WordAddress) | output | interrupts

// A thing, and how the user typed it.
pub data Named { thing: Thing, spelling: Text }

table Interrupts | description: Str {
  masked         | "masked"
  enabled        | "enabled"
  in_handler     | "in a handler"
}

pub inline fn Thing.value(self, moment: Playhead) -> Int {
  match self {
    :register(register) => moment.machine.registers[register]
    :word(address) => moment.machine.memory.words[address]
    :output => moment.output_size
    :interrupts => Int(interrupts_at(moment))
  }
}

pub fn Thing.value_text(self, moment: Playhead) -> Text {
  if self is :interrupts { interrupts_at(moment).description } else { "{@value(moment)}" }
}

// This leaves out `store`, since which word that changes is only known as it runs.
pub fn Thing.may_be_changed_by(self, instruction: Instruction) -> Bool {
  op = instruction.op
  match self {
    :register(register) => {
      (register == instruction.register and op.operands.has(:destination))
        or (register == program.stack_register and op is :push | :pop | :call | :ret)
    }
    :word(_) => op is :push | :call
    :output => op is :output
    :interrupts => op is :enable | :disable | :resume
  }
}

fn interrupts_at(moment: Playhead) -> Interrupts {
  if moment.machine.interrupted_at is not none { return :in_handler }
  if moment.machine.is_enabled { :enabled } else { :masked }
}
