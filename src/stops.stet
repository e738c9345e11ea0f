// The breaks and watches, which decide where `continue` and `reverse` stop.
must only panic explicitly

part proofs/stops

import ./event_log { Event }
import ./machine { Machine, stepped }
import ./memory { WordAddress }
import ./program { Address, Code, Program }
import ./proofs/moments { moment }
import ./things { Named, Thing }

// Whether an instruction may be a stop: never, only if it changes a watched word, or in any case.
type Suspicion = cleared | writer | suspect

pub type Stops {
  pub readonly watches: List<Named> = [],  // in the order watched
  pub readonly breaks: Set<Address> = Set(),

  // With these, the cost of a search doesn't grow with the number of stops.
  suspicions: Box<[Suspicion; 65_536]> = Box.of([Suspicion.cleared; 65_536]),  // by Address
  is_any_word_watched: Bool = false,
  watched_words: Box<[Bool; memory.word_count]> = Box.of([false; memory.word_count]),
  pub readonly watched_others: List<Thing> = [],  // the few things that aren't words
}
  claim every address in @breaks { @suspicions[address] == :suspect }
  claim if @is_any_word_watched {
    any watched in @watches { watched.thing is :word(_) }
  }
  claim every address: WordAddress { @watched_words[address] == @is_watched(:word(address)) }
  claim every thing: Thing {
    @watched_others.has(thing) == (thing is not :word(_) and @is_watched(thing))
  }

pub fn Stops.new() -> Stops {
  claim result.watches.is_empty() and result.breaks.is_empty()

  Stops {}
}

pub fn Stops.add_watch(edit self, take named: Named, code: Code) {
  claim @breaks == old @breaks and if (old self).is_for(code) { @is_for(code) }
  claim @watches
    == if (old self).is_watched(named.thing) { old @watches } else { old @watches + [named] }

  if named.thing is :word(address) {
    if @watched_words[address] { return }
    if not @is_any_word_watched { @suspect_changers(named.thing, code) }
    @is_any_word_watched = true
    @watched_words[address] = true
  } else {
    if @watched_others.has(named.thing) { return }
    @suspect_changers(named.thing, code)
    @watched_others.push(named.thing)
  }

  @watches.push(named)
}

fn Stops.suspect_changers(edit self, thing: Thing, code: Code) {
  for address, instruction in code {
    if thing.may_be_changed_by(instruction) and @suspicions[address] != :suspect {
      @suspicions[address] = if thing is :word(_) { :writer } else { :suspect }
    }
  }
}

pub fn Stops.add_break(edit self, address: Address) {
  claim @watches == old @watches
  claim every other: Address {
    @breaks.has(other) == (other == address or (old @breaks).has(other))
  }

  claim every code: Code {
    if (old self).is_for(code) { @is_for(code) }
  }

  @breaks.add(address)
  @suspicions[address] = :suspect
}

// Whether it's plain, without running it, that the machine's next instruction isn't a stop.
pub inline fn Stops.rules_out(self, machine: Machine, code: Code) -> Bool {
  claim if result and @is_for(code) { not @is_stop_between(machine, stepped(machine, code)) } by {
    prove every watched in @watches {
      watched.thing.value_in(stepped(machine, code)) == watched.thing.value_in(machine)
    } by {
      things.is_unchanged(watched.thing, machine, code)
    }
  }

  address = machine.position.address
  if address >= code.size { return false }
  suspicion = @suspicions[address]
  suspicion == :cleared or (suspicion == :writer and @word_to_change(machine, code) is none)
}

// The watched word that the machine's next instruction may change.
pub inline fn Stops.word_to_change(self, machine: Machine, code: Code) -> WordAddress? {
  claim if result is some(word) { @is_watched(:word(word)) }
  claim if machine.word_to_change(code) is some(word) and @is_watched(:word(word)) {
    result == word
  }

  word = try machine.word_to_change(code)
  if @watched_words[word] { word } else { none }
}
