// Which moments are stops, for the claims about `continue` and `reverse`.
part of stops

// Whether the moment after that many steps is a stop. The last one isn't counted, as it has no
// step.
pub spec fn Stops.is_stop(self, program: Program, events: [Event], steps: Int) -> Bool {
  moment(program, events, steps) is some(here)
    and moment(program, events, steps + 1) is some(next)
    and @is_stop_between(here.machine, next.machine)
}

pub spec fn Stops.is_watched(self, thing: Thing) -> Bool {
  any watched in @watches { watched.thing == thing }
}

pub spec fn Stops.is_stop_between(self, here: Machine, next: Machine) -> Bool {
  @breaks.has(here.position.address) or @is_changed(here, next)
}

pub spec fn Stops.is_changed(self, here: Machine, next: Machine) -> Bool {
  any watched in @watches { watched.thing.value_in(here) != watched.thing.value_in(next) }
}

// Whether the watches were set with this code.
pub spec fn Stops.is_for(self, code: Code) -> Bool {
  every watched in @watches {
    every address in 0..code.size {
      if watched.thing.may_be_changed_by(code[address]) {
        @suspicions[address] == :suspect
          or (@suspicions[address] == :writer and watched.thing is :word(_))
      }
    }
  }
}
