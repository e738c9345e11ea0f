// Carries out the debugger's commands, and words their answers.
must only panic explicitly

import ./commands { Command }
import ./event_log { Log }
import ./messages
import ./playhead { Playhead }
import ./program { Program }
import ./timeline { Timeline }

pub type Debugger { source_lines: List<Str>, timeline: Timeline }

// `source` is the text that the program was assembled from.
pub fn Debugger.new(program: Program, source: Str, log: Log) -> Debugger {
  timeline = Timeline.new(Playhead.new(program, log))
  Debugger { source_lines: source.lines(), timeline }
}

// Each answer is whole lines, and is passed on as soon as it's known.
pub fn Debugger.obey<E>(edit self, command: Command, answer: fn(Str) fails E) fails E {
  match command {
    :move(move, count) => for _ in 0..count {
      match move {
        :step => @timeline.step()
        :back => @timeline.back()
        :next_stop => @timeline.to_next_stop()
        :previous_stop => @timeline.to_previous_stop()
      }

      view = @view()
      answer(view.text)
      is_at_end = if move.is_forwards { view.is_last } else { @timeline.here.steps == 0 }
      if is_at_end { break }
    }
    :goto(goal) => {
      @timeline.go_to(goal)
      answer(@view().text)
    }
    :print(named) => {
      answer(
        named.map(each => "{each.spelling} = {each.thing.value_text(@timeline.here)}\n").join("")
      )
    }
    :watch(named) => @timeline.add_watch(named)
    :break_at(address) => @timeline.add_break(address)
    :clear => @timeline.clear_stops()
    :quit => {}
  }
}

data View { text: Text, is_last: Bool }

// Describes this moment, by trying its step on a copy.
fn Debugger.view(self) -> View {
  here = @timeline.here
  var next = copy here
  end = next.step()
  what = if end is some(how) { messages.end_text(how) } else { @step_text() }
  var text = "{messages.place(here.machine.position, here.program)}: {what}\n"
  for watched in @timeline.stops.watches.all {
    thing = watched.thing
    if thing.value(here) != thing.value(next) {
      text.add("  {watched.spelling}: {thing.value_text(here)} -> {thing.value_text(next)}\n")
    }
  }

  View { text, is_last: end is not none }
}

fn Debugger.step_text(self) -> Text {
  here = @timeline.here
  if here.interrupt() is some(line) { return messages.action_text(:interrupt(line)) }
  number = here.program.line_numbers.get(here.machine.position.address)
    else panic("a step runs an instruction or enters a handler")
  if not (1 <= number <= @source_lines.size) { panic("the program came from this source") }
  @source_lines[number - 1].trim()
}
