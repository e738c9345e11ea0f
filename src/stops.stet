// The breaks and watches, which decide where `continue` and `reverse` stop.
must only panic explicitly

import ./program { Address }
import ./things { Named }

pub type Stops {
  pub readonly watches: List<Named> = [],                 // in the order watched
  breaks: Box<[Bool; 65_536]> = Box.of([false; 65_536]),  // by Address
}

pub fn Stops.new() -> Stops { Stops {} }

pub fn Stops.watch(edit self, take named: Named) {
  if not @watches.any(watched => watched.thing == named.thing) { @watches.push(named) }
}

pub fn Stops.add_break(edit self, address: Address) { @breaks[address] = true }

pub fn Stops.has_break(self, address: Address) -> Bool { @breaks[address] }
