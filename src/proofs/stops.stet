// Which moments are stops, for the claims about `continue` and `reverse`.
part of stops

// Whether the moment after that many steps is a stop. The last one isn't counted, as it has no
// step.
pub spec fn Stops.is_stop(self, program: Program, events: [Event], steps: Int) -> Bool {
  moment(program, events, steps) is some(here)
    and moment(program, events, steps + 1) is some(next)
    and @is_stop_between(here.machine, next.machine)
}

pub spec fn Watches.is_watched(self, thing: Thing) -> Bool {
  any watched in @all { watched.thing == thing }
}

pub spec fn Stops.is_stop_between(self, here: Machine, next: Machine) -> Bool {
  @breaks.has(here.position.address) or @is_changed(here, next)
}

pub spec fn Stops.is_changed(self, here: Machine, next: Machine) -> Bool {
  any watched in @watches.all { watched.thing.value_in(here) != watched.thing.value_in(next) }
}

// Whether the watches were set with this code.
pub spec fn Stops.is_for(self, code: Code) -> Bool {
  every watched in @watches.all {
    every address in 0..code.size {
      if watched.thing.may_be_changed_by(code[address]) {
        @suspicions[address] == :suspect
          or (@suspicions[address] == :writer and watched.thing is :word(_))
      }
    }
  }
}

spec fn Lookout.has_noted(self, here: Machine, code: Code) -> Bool {
  @is_break == @stops.breaks.has(here.position.address)
    and @word == @stops.watches.word_at_risk(here, code)
    and if @word is some(word) { @word_value == here.memory.words[word] }
}

pub spec fn Lookout.has_values_of(self, machine: Machine) -> Bool {
  others = @stops.watches.others
  @other_values.size == others.size
    and every index, thing in others { @other_values[index] == thing.value_in(machine) }
}
