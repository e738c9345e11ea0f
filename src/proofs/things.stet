// A thing's value in any machine, and which instructions leave it alone.
part of things

pub spec fn Thing.value_in(self, machine: Machine) -> Int {
  match self {
    :register(register) => machine.registers[register]
    :word(address) => machine.memory.words[address]
    :output => machine.printed.size
    :interrupts => Int(interrupts_in(machine))
  }
}

pub proof fn is_unchanged(thing: Thing, machine: Machine, code: Code) {
  require machine.position.address < code.size
  claim if not thing.may_be_changed_by(code[machine.position.address]) {
    thing.value_in(stepped(machine, code)) == thing.value_in(machine)
  }
}
