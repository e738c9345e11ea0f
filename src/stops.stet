// The breaks and watches, which decide where `continue` and `reverse` stop.
must only panic explicitly

import ./event_log { Event }
import ./machine { Machine, stepped }
import ./memory
import ./moments { moment }
import ./program { Address, Code, Program }
import ./things { Named }

pub type Stops {
  pub readonly watches: List<Named> = [],  // in the order watched
  pub readonly breaks: Set<Address> = Set(),

  // These let a search rule out most moments at a cost that doesn't grow with the number of stops.
  suspect_addresses: Box<[Bool; 65_536]> = Box.of([false; 65_536]),
  watched_words: Box<[Bool; memory.word_count]> = Box.of([false; memory.word_count]),
}
  claim every address in @breaks { @suspect_addresses[address] }
  claim every watched in @watches {
    if watched.thing is :word(address) { @watched_words[address] }
  }

pub fn Stops.new() -> Stops {
  claim result.watches.is_empty() and result.breaks.is_empty()

  Stops {}
}

pub fn Stops.with_watch(self, take named: Named, code: Code) -> Stops {
  claim result.breaks == @breaks and if @is_for(code) { result.is_for(code) }
  claim result.watches
    == if @watches.any(watched => watched.thing == named.thing) {
      @watches
    } else {
      @watches + [named]
    }

  var stops = copy self
  if @watches.any(watched => watched.thing == named.thing) { return stops }
  if named.thing is :word(address) { stops.watched_words[address] = true }
  for address, instruction in code {
    if named.thing.may_be_changed_by(instruction) { stops.suspect_addresses[address] = true }
  }

  stops.watches.push(named)
  stops
}

pub fn Stops.with_break(self, address: Address) -> Stops {
  claim result.watches == @watches
  claim every other: Address {
    result.breaks.has(other) == (other == address or @breaks.has(other))
  }

  claim every code: Code {
    if @is_for(code) { result.is_for(code) }
  }

  var stops = copy self
  stops.breaks.add(address)
  stops.suspect_addresses[address] = true
  stops
}

// Whether it's plain, without running it, that the machine's next instruction isn't a stop.
pub inline fn Stops.rules_out(self, machine: Machine, code: Code) -> Bool {
  claim if result and @is_for(code) { not @is_stop_between(machine, stepped(machine, code)) } by {
    prove every watched in @watches {
      watched.thing.value_in(stepped(machine, code)) == watched.thing.value_in(machine)
    } by {
      things.is_unchanged(watched.thing, machine, code)
    }
  }

  address = machine.position.address
  if address >= code.size or @suspect_addresses[address] { return false }
  instruction = code[address]
  if instruction.op != :store { return true }
  word = machine.registers[instruction.base] +% instruction.constant
  word < memory.word_count and not @watched_words[word]
}

// The rest of this file is only for the proofs.

// Whether the moment after that many steps is a stop. The last one isn't counted, as it has no
// step.
pub spec fn Stops.is_stop(self, program: Program, events: [Event], steps: Int) -> Bool {
  moment(program, events, steps) is some(here)
    and moment(program, events, steps + 1) is some(next)
    and @is_stop_between(here.machine, next.machine)
}

pub spec fn Stops.is_stop_between(self, here: Machine, next: Machine) -> Bool {
  @breaks.has(here.position.address) or @is_changed(here, next)
}

pub spec fn Stops.is_changed(self, here: Machine, next: Machine) -> Bool {
  any watched in @watches { watched.thing.value_in(here) != watched.thing.value_in(next) }
}

// Whether the watches were set with this code.
pub spec fn Stops.is_for(self, code: Code) -> Bool {
  every watched in @watches {
    every address in 0..code.size {
      if watched.thing.may_be_changed_by(code[address]) { @suspect_addresses[address] }
    }
  }
}
