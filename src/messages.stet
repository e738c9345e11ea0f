// Puts endings, events and departures into words.
import ./event_log { Action, Event }
import ./machine { Checksums, Ending, Position }
import ./playhead { End }
import ./program { Program }
import ./replayer { Departure, Reason }

// A position, with its line in the program's source if it has one.
pub fn place(position: Position, program: Program) -> Text {
  number = program.line_numbers.get(position.address) else return "{position}"
  "{position} (line {number})"
}

pub fn ending_at(ending: Ending?, position: Position, program: Program) -> Text {
  "{what_happened(ending)} at {place(position, program)}"
}

fn what_happened(ending: Ending?) -> Text {
  if ending is some(how) { "the program {how.description}" } else { "the program was stopped" }
}

// Says why a replay stopped at `position`, what the log expected, and how far back to look.
pub fn explain(departure: Departure, position: Position, program: Program) -> List<Text> {
  last_match = match departure.last_match {
    some(matched) => "the checksums last matched at {place(matched, program)}"
    none => "there was no earlier checkpoint"
  }

  [
    "replay stopped at {place(position, program)}: {reason_text(departure.reason)}",
    "the log's next event is at {event_text(departure.next_event, program)}",
    last_match,
  ]
}

pub fn end_text(end: End) -> Text {
  match end {
    :finished(ending) => what_happened(ending)
    :departed(reason) => "departs: {reason_text(reason)}"
  }
}

fn reason_text(reason: Reason) -> Text {
  match reason {
    :unlogged_input(device) => "the program asks for {device} input that the log doesn't hold"
    :ended(ending) => "{what_happened(ending)}, which it didn't do here when it was recorded"
    :went_past => "the program branched past the next event without reaching it"
    :no_input => "the program doesn't ask for input here"
    :no_handler => "the program has no handler for the interrupt"
    :masked => "the program has interrupts masked here"
    :state_differs(logged, found) => "the checksums differ for {differing_parts(logged, found)}"
    :kept_running => "the program doesn't end here"
  }
}

fn differing_parts(logged: Checksums, found: Checksums) -> Text {
  var parts = List<Str>()
  if logged.registers != found.registers { parts.push("registers") }
  if logged.memory != found.memory { parts.push("memory") }
  if logged.output != found.output { parts.push("output") }
  parts.join(" and ")
}

pub fn event_text(event: Event, program: Program) -> Text {
  "{place(event.position, program)}: {action_text(event.action)}"
}

pub fn action_text(action: Action) -> Text {
  match action {
    :input(device, value) => "{device} input {value}"
    :interrupt(line) => "{line} interrupt"
    :checkpoint(_) => "checkpoint"
    :finish(ending, _) => what_happened(ending)
  }
}
