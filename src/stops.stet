// The breaks and watches, which decide where `continue` and `reverse` stop. A moment is a stop if
// it's at a break, or if its step changes a watched thing.
//
// A search asks in two ways. `Stops.rules_out` clears most steps before they run, and a Lookout
// judges each of the rest as it runs. Neither takes longer when more words are watched.
must only panic explicitly

part proofs/stops

import ./event_log { Event }
import ./machine { Machine, stepped }
import ./memory { WordAddress }
import ./playhead { Playhead }
import ./program { Address, Code, Program }
import ./proofs/moments { moment }
import ./things { Named, Thing }

// Whether an instruction may be a stop: never, only if it changes a watched word, or in any case.
type Suspicion = cleared | writer | suspect

pub type Stops {
  pub readonly watches: Watches = Watches {},
  pub readonly breaks: Set<Address> = Set(),
  suspicions: Box<[Suspicion; 65_536]> = Box.of([Suspicion.cleared; 65_536]),  // by Address
}
  claim every address in @breaks { @suspicions[address] == :suspect }

pub fn Stops.new() -> Stops {
  claim result.watches.all.is_empty() and result.breaks.is_empty()

  Stops {}
}

pub fn Stops.add_watch(edit self, take named: Named, code: Code) {
  claim @breaks == old @breaks and if (old self).is_for(code) { @is_for(code) }
  claim @watches.all
    == if (old @watches).is_watched(named.thing) {
      old @watches.all
    } else {
      old @watches.all + [named]
    }

  if @watches.has(named.thing) { return }

  // Every word has the same writers, so they're only looked for once.
  is_another_word = named.thing is :word(_) and @watches.has_any_word()
  if not is_another_word { @suspect_changers(named.thing, code) }
  @watches.add(named)
}

fn Stops.suspect_changers(edit self, thing: Thing, code: Code) {
  for address, instruction in code {
    if thing.may_be_changed_by(instruction) and @suspicions[address] != :suspect {
      @suspicions[address] = if thing is :word(_) { :writer } else { :suspect }
    }
  }
}

pub fn Stops.add_break(edit self, address: Address) {
  claim identical(@watches, old @watches)
  claim every other: Address {
    @breaks.has(other) == (other == address or (old @breaks).has(other))
  }

  claim every code: Code {
    if (old self).is_for(code) { @is_for(code) }
  }

  @breaks.add(address)
  @suspicions[address] = :suspect
}

// Whether it's plain, without running it, that the machine's next step isn't a stop.
pub inline fn Stops.rules_out(self, machine: Machine, code: Code) -> Bool {
  claim if result and @is_for(code) { not @is_stop_between(machine, stepped(machine, code)) } by {
    prove every watched in @watches.all {
      watched.thing.value_in(stepped(machine, code)) == watched.thing.value_in(machine)
    } by {
      things.is_unchanged(watched.thing, machine, code)
    }
  }

  address = machine.position.address
  if address >= code.size { return false }
  suspicion = @suspicions[address]
  suspicion == :cleared or (suspicion == :writer and @watches.word_at_risk(machine, code) is none)
}

// Judges the steps of a search, up to its first stop. Copying the machine before each step would be
// slow, so it notes only what the answer depends on.
pub type Lookout {
  pub readonly stops: read Stops,
  other_values: List<Int>,  // of `Watches.others`, which stay the same until there's a stop
  is_break: Bool = false,
  word: WordAddress? = none,  // the watched word that the step may change
  word_value: u32 = 0,
}

pub inline fn Lookout.new(stops: Stops, start: Playhead) -> Lookout {
  from stops

  claim identical(result.stops, stops) and result.has_values_of(start.machine)

  // With `map` here, the search's inner loop compiles to code that's up to a tenth slower.
  var other_values = List<Int>()
  for thing in stops.watches.others { other_values.push(thing.value(start)) }
  Lookout { stops, other_values }
}

// Call this just before a moment's step.
pub inline fn Lookout.note(edit self, here: Playhead) {
  claim identical(@stops, old @stops) and @other_values == old @other_values
  claim @has_noted(here.machine, here.program.code)

  @is_break = @stops.breaks.has(here.machine.position.address)
  @word = @stops.watches.word_at_risk(here.machine, here.program.code)
  if @word is some(word) { @word_value = here.machine.memory.words[word] }
}

// Whether the moment that was noted is a stop, now that its step has led to `next`.
pub inline fn Lookout.saw_stop(self, noted: ProofOnly<Machine>, next: Playhead) -> Bool {
  proved require @has_values_of(noted) and @has_noted(noted, next.program.code)
  proved require every address: WordAddress {
    noted.word_to_change(next.program.code) == address
      or next.machine.memory.words[address] == noted.memory.words[address]
  }

  claim result == @stops.is_stop_between(noted, next.machine)

  if @is_break { return true }

  // The word may not have changed after all, as when an interrupt lands first.
  if @word is some(word) and next.machine.memory.words[word] != @word_value { return true }
  for index, thing in @stops.watches.others {
    if thing.value(next) != @other_values[index] { return true }
  }

  false
}

// The watched things. There may be thousands of words, but a step changes at most one, so they're
// looked up by address. The others are few enough to go through.
pub type Watches {
  pub readonly all: List<Named> = [],  // in the order watched
  words: Box<[Bool; memory.word_count]> = Box.of([false; memory.word_count]),
  others: List<Thing> = [],
}
  claim every address: WordAddress { @words[address] == @is_watched(:word(address)) }
  claim every thing: Thing {
    @others.has(thing) == (thing is not :word(_) and @is_watched(thing))
  }
  claim if @all.size > @others.size {
    any watched in @all { watched.thing is :word(_) }
  }

fn Watches.has(self, thing: Thing) -> Bool {
  claim result == @is_watched(thing)

  if thing is :word(address) { @words[address] } else { @others.has(thing) }
}

fn Watches.has_any_word(self) -> Bool { @all.size > @others.size }

fn Watches.add(edit self, take named: Named) {
  claim @all == old @all + [named]

  if named.thing is :word(address) { @words[address] = true } else { @others.push(named.thing) }
  @all.push(named)
}

// The word that the machine's next step may change, if it's a watched one.
inline fn Watches.word_at_risk(self, machine: Machine, code: Code) -> WordAddress? {
  claim if result is some(word) { @is_watched(:word(word)) }
  claim if machine.word_to_change(code) is some(word) and @is_watched(:word(word)) {
    result == word
  }

  word = try machine.word_to_change(code)
  if @words[word] { word } else { none }
}
