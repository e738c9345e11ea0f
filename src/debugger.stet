// Carries out the debugger's commands, and words their answers.
must only panic explicitly

import ./commands { Command, Move }
import ./event_log { Log }
import ./messages
import ./playhead { Playhead }
import ./program { Program }

pub type Debugger { source_lines: List<Str>, here: Playhead }

// `source` is the text that the program was assembled from.
pub fn Debugger.new(program: Program, source: Str, log: Log) -> Debugger {
  Debugger { source_lines: source.lines(), here: Playhead.new(program, log) }
}

// Each answer is whole lines, and is passed on as soon as it's known.
pub fn Debugger.obey<E>(edit self, command: Command, answer: fn(Str) fails E) fails E {
  match command {
    :move(_, count) => for _ in 0..count {
      _ = @here.step()
      view = @view()
      answer(view.text)
      if view.is_last { break }
    }
    :print(named) => {
      answer(named.map(each => "{each.spelling} = {each.thing.value_text(@here)}\n").join(""))
    }
    :quit => {}
  }
}

data View { text: Text, is_last: Bool }

// Describes this moment, by trying its step on a copy.
fn Debugger.view(self) -> View {
  var next = copy @here
  end = next.step()
  what = if end is some(how) { messages.end_text(how) } else { @step_text() }
  text = "{messages.place(@here.machine.position, @here.program)}: {what}\n"
  View { text, is_last: end is not none }
}

fn Debugger.step_text(self) -> Text {
  if @here.interrupt() is some(line) { return messages.action_text(:interrupt(line)) }
  number = @here.program.line_numbers.get(@here.machine.position.address)
    else panic("a step runs an instruction or enters a handler")
  (@source_lines.get(number - 1) else panic("the program came from this source")).trim()
}
