import random
import ./assembler
import ./event_log { Event }
import ./machine { Ending, Machine }
import ./program { Device, Instruction, Op, Program }
import ./recorder { Recorder, Settings }

// Lines are separated by " / ", so that a short program fits on one.
pub fn as_lines(source: Str) -> Text { source.replace(" / ", "\n") }

pub fn assembled(source: Str) -> Program {
  assembler.assemble(as_lines(source)) catch e { panic("{e}") }
}

pub data Recording { ending: Ending?, output: List<u8>, machine: Machine, log: List<u8> }

pub const busy = Settings { seed: 1, timer_period: 20, branches_per_checkpoint: 10 }

// Runs for each of the numbers of cycles in turn.
pub fn recorded(program: Program, settings: Settings = busy, slices: [Size] = [1000]) -> Recording {
  var recorder = Recorder.new(program, settings), ending: Ending? = none
  var output = List<u8>(), log = List<u8>()
  for cycles in slices {
    if ending is none { ending = recorder.run(cycles, edit output) }
    log.append(recorder.take_log())
  }

  recorder.finish(ending)
  log.append(recorder.take_log())
  Recording { ending, output, machine: recorder.machine, log }
}

pub fn events_in(log: [u8]) -> List<Event> {
  parsed = event_log.parse(log) catch e { panic("{e}") }
  parsed.events().list()
}

// Most instructions can't end the run, so that it lasts long enough to be interrupted often.
pub fn random_instruction(edit rng: random.Rng, size: Int) -> Instruction {
  var op = Op.all[rng.below(Op.all.size)]
  while op is :halt | :trap | :ret | :resume | :disable and rng.chance(0.9) {
    op = Op.all[rng.below(Op.all.size)]
  }

  if op == :copy {
    var registers: List<u8> = [1, 2, 3, 4]
    rng.shuffle(edit registers)
    return Instruction { op, register: registers[0], from: registers[1], count: registers[2] }
  }

  is_constant = rng.chance(if op is :load | :store | :div | :rem { 0.95 } else { 0.4 })
  Instruction {
    op,
    register: u8(rng.between(1, 4)),
    base: if is_constant { 0 } else { u8(rng.between(1, 4)) },
    device: Device.all[rng.below(3)],
    constant: u32(rng.between(if is_constant { 1 } else { 0 }, 33)),
    target: u16(rng.below(size)),
  }
}

// A main loop of 16 random instructions, and two handlers of three.
pub fn random_program(seed: Int) -> Program {
  var rng = random.new(seed)
  var code: List<Instruction> = [
    Instruction { op: :mov, register: 15, constant: 20 + 1000 * u32(rng.below(2)) },
    Instruction { op: :enable },
  ]
  for _ in 0..16 { code.push(random_instruction(edit rng, 19)) }
  code.push(Instruction { op: :jump, target: 1 })
  for _ in 0..2 {
    for _ in 0..3 {
      instruction = random_instruction(edit rng, 1)
      code.push(Instruction { ..instruction, target: u16(code.size + 1) })
    }

    code.push(Instruction { op: :resume })
  }

  Program { code, handlers: [19, 23] }
}

// A log of random firmware, and a program to replay it with. Every other one has been changed.
pub fn random_run(seed: Int, cycles: Size) -> (Program, List<u8>) {
  var program = random_program(seed), rng = random.stream(seed, 1)
  settings = Settings {
    seed,
    timer_period: rng.between(1, 40),
    branches_per_checkpoint: rng.between(1, 60),
  }

  log = recorded(program, settings, [cycles]).log
  if rng.chance(0.5) {
    size = program.code.size
    program.code[rng.below(size)] = random_instruction(edit rng, size)
  }

  (program, log)
}
