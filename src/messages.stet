// Puts endings, events and departures into words.
import ./machine { Ending, Position }
import ./program { Program }

// A position, with its line in the program's source if it has one.
fn place(position: Position, program: Program) -> Text {
  number = program.line_numbers.get(position.address) else return "{position}"
  "{position} (line {number})"
}

pub fn ending_at(ending: Ending?, position: Position, program: Program) -> Text {
  "{what_happened(ending)} at {place(position, program)}"
}

fn what_happened(ending: Ending?) -> Text {
  if ending is some(how) { "the program {how.description}" } else { "the program was stopped" }
}
