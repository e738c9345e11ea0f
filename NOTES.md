# Notes

## Open questions
None.

## Rules that must always hold
1. Replaying with the same program gives me every output byte, the same final memory and the same
   ending.
2. An interrupt is replayed on the same instruction, and on the same pass of a loop. So no moment
   ever comes twice in a run, even inside a `copy`.
3. Replay needs no devices and never makes up an input. If my program asks for one that the log
   doesn't hold, replay stops and tells me why.
4. If my changed program's registers, memory or output differ at a checksum, replay stops there, and
   tells me where they last matched.
5. A damaged log is refused. No log or program crashes the command.
6. Recording never overwrites my program, and never leaves me with half a log.
7. However I reach a moment in `debug`, forwards or backwards, I see exactly the state that `replay`
   has there.
8. `continue` and `reverse` find the same stops, and skip none, however many words I watch.
9. `debug` never gets past the place where `replay` stops.
10. A `copy` that isn't interrupted leaves memory as a loop of `load` and `store` would.
11. An interrupt that's allowed never waits for more than one word of a `copy`.
12. irr never replaces a file of mine that doesn't look like the kind it's saving.
13. However small the log, replay gives each read the value that it had, at its own moment, and no read
    that the recording didn't make.

## Other rules
- The seed isn't in the log. A seed gives the same run whatever `--checksum-every` is, so a failure
  can be recorded again with finer checksums.
- The timer is off by up to a quarter of its period. Serial bytes are lower-case letters and spaces,
  and come at random, about half as often. A byte that isn't read is replaced by the next.
- An interrupt that's raised again while it waits arrives once. The timer goes first if both wait.
  A line with no handler never interrupts.
- An instruction that fails changes nothing, and the run ends at its moment. In a `copy`, that's the
  word that fails, and the earlier ones stay copied.
- Each word of a `copy` but the last counts as a taken branch, back to the same instruction. So each
  word has its own moment, and a checksum can come between two words.
- SIGINT, SIGTERM and SIGHUP finish the log, and then end the command by that signal. The output's
  reader is waited for up to 3 seconds, and then what it hasn't taken is reported as lost. Once the
  log is saved, the messages and `--memory` get 5 seconds. A replay gives back all that was lost.
- If the log can't be saved, the recording stops, names its seed and exits with 2, even after a
  signal.
- If a recording's output can't be written, it stops, saves its log and exits with 2. `replay` and
  `show` stop with 2 too, or quietly with 141 if the output's reader has gone away.
- `--memory` is refused, after the run, if it names the program or the log, whatever their sizes.
- On any output, a replay takes at most twice as long as its recording did there.
- If the reader keeps up, a replay's output reaches a terminal, a pipe or a file within half a second
  of the program's printing it, with or without a newline. A signal that ends the replay loses what's
  still on its way.
- Replay prints output as it goes, so a changed program's may be wrong before a checksum says so.
  After a departure, `--memory` saves the memory as it was where the replay stopped.
- A log is checked whole before anything runs, so no part of a damaged one is replayed.
- Logs aren't translated to a changed program's addresses. An edit that adds or removes an
  instruction moves every later one, and replay reports that as a departure. To patch in place,
  leave a `nop`.
- A masked interrupt is logged at the moment that the machine takes it.
- A difference that's gone by the next checksum isn't reported, so a changed program that stores a
  wrong value and then clears it can replay with exit code 0. `--checksum-every 1` finds more.
- Nothing of a run survives SIGKILL or a power cut, not even its seed.
- Logs from earlier versions still open, and no run's log is larger than theirs was. An earlier version
  refuses a log with a repeat in it, as having "an event that no recording could make".
- A billion instructions of polling `serial` log under 40 MB, and replay in under 60 MB of memory.
- A log has to fit in memory, since it's read whole. With `--checksum-every 1`, examples/sieve.asm
  logs 6 GB in a billion instructions.
- A CR with no LF doesn't end a line of a program, so a comment runs on through it.

### In `debug`
- A count, a line, a branch and an address are decimal digits, of any size. An address needn't be in
  the program, so `goto 5 99999` goes to the first moment of branch 6.
- `break NAME` takes any name that `jump` would, even one from `.define`. A line with only a label
  has no instruction.
- A word's address can't use a register, as `[r2]` does. A command can't have a comment.
- The last moment has no step, so no change is listed there, and no interrupt lands.
- A break on a `copy` stops at each of its words.
- `disable` and `enable` in a handler don't change `interrupts` until it resumes.
- On a billion instructions of the sieve with a few stops set, crossing the run takes at most five
  times as long as `replay`, and a `back` at most a tenth of a second. That limit is for the search,
  and not for answering the stops on the way. However long a run is, memory stays within 100 MB of
  `replay`'s, so in a far longer one a `back` can take longer.
- With any number of words watched, `continue` and `reverse` take at most twice as long as with one,
  whichever instructions write memory. That too leaves out answering the stops.
