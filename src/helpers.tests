import ./assembler
import ./event_log { Event }
import ./machine { Ending, Machine }
import ./program { Program }
import ./recorder { Recorder, Settings }

// Lines are separated by " / ", so that a short program fits on one.
pub fn assembled(source: Str) -> Program {
  assembler.assemble(source.replace(" / ", "\n")) catch e { panic("{e}") }
}

pub data Recording { ending: Ending?, output: List<u8>, machine: Machine, log: List<u8> }

pub const busy = Settings { seed: 1, timer_period: 20, branches_per_checkpoint: 10 }

// Runs for each of the numbers of cycles in turn.
pub fn recorded(program: Program, settings: Settings = busy, slices: [Size] = [1000]) -> Recording {
  var recorder = Recorder.new(program, settings), ending: Ending? = none
  var output = List<u8>(), log = List<u8>()
  for cycles in slices {
    if ending is none { ending = recorder.run(cycles, edit output) }
    log.append(recorder.take_log())
  }

  recorder.finish(ending)
  log.append(recorder.take_log())
  Recording { ending, output, machine: recorder.machine, log }
}

pub fn events_in(log: [u8]) -> List<Event> {
  parsed = event_log.parse(log) catch e { panic("{e}") }
  parsed.events().list()
}
