// The breaks and watches, which decide where `continue` and `reverse` stop.
must only panic explicitly

import ./machine { Machine }
import ./memory
import ./program { Address, Code }
import ./things { Named }

pub type Stops {
  pub readonly watches: List<Named> = [],  // in the order watched
  pub readonly breaks: Set<Address> = Set(),

  // These let a search rule out most moments at a cost that doesn't grow with the number of stops.
  suspect_addresses: Box<[Bool; 65_536]> = Box.of([false; 65_536]),
  watched_words: Box<[Bool; memory.word_count]> = Box.of([false; memory.word_count]),
}

pub fn Stops.new() -> Stops { Stops {} }

pub fn Stops.with_watch(self, take named: Named, code: Code) -> Stops {
  var stops = copy self
  if @watches.any(watched => watched.thing == named.thing) { return stops }
  if named.thing is :word(address) { stops.watched_words[address] = true }
  for address, instruction in code {
    if named.thing.may_be_changed_by(instruction) { stops.suspect_addresses[address] = true }
  }

  stops.watches.push(named)
  stops
}

pub fn Stops.with_break(self, address: Address) -> Stops {
  var stops = copy self
  stops.breaks.add(address)
  stops.suspect_addresses[address] = true
  stops
}

// Whether it's plain, without running it, that the machine's next instruction isn't a stop.
pub inline fn Stops.rules_out(self, machine: Machine, code: Code) -> Bool {
  address = machine.position.address
  if address >= code.size or @suspect_addresses[address] { return false }
  instruction = code[address]
  if instruction.op != :store { return true }
  word = machine.registers[instruction.base] +% instruction.constant
  word < memory.word_count and not @watched_words[word]
}
