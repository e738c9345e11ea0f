// Copies of moments that have been passed. The machine only runs forwards, so going back means
// running on from one of these. Each takes 64 KB, and there's a limit on how many are kept.
must only panic explicitly

import ./memory { WordAddress }
import ./playhead { End, Playhead }

type Count = Int where it >= 2

// Tests use smaller numbers. With these, the snapshots take 72 MB at most.
pub data Limits {
  interval: Count = 1 << 14,  // the steps between recent snapshots, which is a power of two
  recent: Count = 128,
  spread: Count = 1024,
}

pub type Snapshots {
  limits: Limits,
  pub readonly first: Playhead,
  spread: List<Playhead> = [],         // evenly, over all of the run that has been seen
  recent: Map<Int, Playhead> = Map(),  // by slot, so that a short move back is quicker still
}
  claim @first.steps == 0
  claim every kept in @spread { kept.is_same_run(@first) }
  claim every _, kept in @recent { kept.is_same_run(@first) }

pub fn Snapshots.new(take first: Playhead, limits: Limits) -> Snapshots {
  proved require first.steps == 0
  claim result.first.is_same_run(first)

  Snapshots { limits, first }
}

// Takes a step, and keeps a copy of the new moment if one is due.
pub inline fn Snapshots.step(edit self, edit playhead: Playhead) -> End? {
  proved require playhead.is_same_run(@first)
  claim identical(@first, old @first) and playhead.is_same_run(@first)
  claim (result is not none) == (old playhead).is_last()
  claim playhead.steps == old playhead.steps + Int(result is none)
  claim every address: WordAddress {
    (old playhead.machine).word_to_change(playhead.program.code) == address
      or playhead.machine.memory.words[address] == old playhead.machine.memory.words[address]
  }

  if playhead.step() is some(end) { return end }
  if (playhead.steps & (@limits.interval - 1)) == 0 { @keep(copy playhead) }
  none
}

// The last moment before the next copy is due, in steps.
pub fn Snapshots.before_next(self, playhead: Playhead) -> Int {
  playhead.steps | (@limits.interval - 1)
}

fn Snapshots.keep(edit self, take moment: Playhead) {
  proved require moment.is_same_run(@first)
  claim identical(@first, old @first)

  spacing = max(@spread.first()?.steps else 0, @limits.interval)
  if moment.steps - (@spread.last() else @first).steps >= spacing { @spread.push(moment) }

  // Dropping every other one doubles the spacing.
  if @spread.size >= @limits.spread { @spread.retain(kept => kept.steps / spacing % 2 == 0) }

  slot = moment.steps / @limits.interval % @limits.recent
  @recent[slot] = moment
}

// The latest snapshot that's early enough, or else the first moment.
pub fn Snapshots.latest(self, is_early_enough: fn(Playhead) -> Bool) -> read Playhead {
  claim result.is_same_run(@first) and (result.steps == 0 or is_early_enough(result))

  var latest: read Playhead = @spread.last_where(is_early_enough) else @first
  for _, kept in @recent {
    if kept.steps > latest.steps and is_early_enough(kept) { latest = kept }
  }

  latest
}
