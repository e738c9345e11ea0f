// The parts of a moment's state that the debugger can print and watch.
must only panic explicitly

part proofs/things

import ./machine { Machine, stepped }
import ./memory { WordAddress }
import ./playhead { Playhead }
import ./program { Code, Instruction, Register }

pub type Thing = register(Register) | word(WordAddress) | output | interrupts

// A thing, and how the user typed it.
pub data Named { thing: Thing, spelling: Text }

table Interrupts | description: Str {
  masked         | "masked"
  enabled        | "enabled"
  in_handler     | "in a handler"
}

pub inline fn Thing.value(self, moment: Playhead) -> Int {
  claim result == @value_in(moment.machine)

  match self {
    :register(register) => moment.machine.registers[register]
    :word(address) => moment.machine.memory.words[address]
    :output => moment.output_size
    :interrupts => Int(interrupts_in(moment.machine))
  }
}

pub fn Thing.value_text(self, moment: Playhead) -> Text {
  if self is :interrupts { interrupts_in(moment.machine).description } else { "{@value(moment)}" }
}

// The answer is the same for every word, since which one is changed is only known as it runs.
pub fn Thing.may_be_changed_by(self, instruction: Instruction) -> Bool {
  op = instruction.op
  match self {
    :register(register) => {
      (register == instruction.register and op.operands.has(:destination))
        or (op is :copy and [instruction.to(), instruction.from, instruction.count].has(register))
        or (register == program.stack_register and op is :push | :pop | :call | :ret)
    }
    :word(_) => op is :store | :push | :call | :copy
    :output => op is :output
    :interrupts => op is :enable | :disable | :resume
  }
}

fn interrupts_in(machine: Machine) -> Interrupts {
  if machine.interrupted_at is not none { return :in_handler }
  if machine.is_enabled { :enabled } else { :masked }
}
