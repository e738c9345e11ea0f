# Notes

## Open questions
None.

## Rules that must always hold
1. Replaying with the same program gives me every output byte, the same final memory and the same
   ending, with no devices. However small the log, each read gets the value that it had, at its own
   moment. Replay never makes up an input: if my program asks for one that the log doesn't hold, it
   stops and tells me why.
2. An interrupt is replayed on the same instruction, and on the same pass of a loop. So no moment
   ever comes twice in a run, even inside a `copy`.
3. If my changed program's registers, memory or output give another checksum than the log has, replay
   stops there, and tells me where they last matched. A checksum has only 32 bits, so a difference
   can now and then give the same one, and be missed.
4. A damaged log is refused before any of it is replayed. No log or program crashes the command.
5. irr never overwrites my program, or any file of mine that doesn't look like the kind it's saving.
   It never leaves me with half a log.
6. However I reach a moment in `debug`, forwards or backwards, I see exactly the state that `replay`
   has there. I never get past the place where `replay` stops.
7. `continue` and `reverse` find the same stops, and skip none, however many words I watch.
8. A `copy` that isn't interrupted leaves memory as a loop of `load` and `store` would.
9. An interrupt that's allowed never waits for more than one word of a `copy`.

## Other rules
### The machine
- The timer is off by up to a quarter of its period. Serial bytes are lower-case letters and spaces,
  and come at random, about half as often. A byte that isn't read is replaced by the next.
- An interrupt that's raised again while it waits arrives once. The timer goes first if both wait.
  A line with no handler never interrupts.
- An instruction that fails changes nothing, and the run ends at its moment.
- Each word of a `copy` has its own moment, at the same address. So a checksum can come between two
  words, and a break on a `copy` stops at each of them.
- A CR with no LF doesn't end a line of a program, so a comment runs on through it.

### Recording
- The seed isn't in the log. A seed gives the same run whatever `--checksum-every` is, so a failure
  can be recorded again with finer checksums.
- A masked interrupt is logged at the moment that the machine takes it.
- SIGINT, SIGTERM and SIGHUP finish the log, and then end the command by that signal. The output's
  reader is waited for up to 3 seconds, and then what it hasn't taken is reported as lost. Once the
  log is saved, the messages and `--memory` get 5 seconds. A replay gives back all that was lost.
- Nothing of a run survives a power cut, or another fatal signal such as SIGKILL or SIGQUIT, not even
  its seed. A hidden `.saving~` file is left beside the log's name until that log is next saved.
- If the log can't be saved, the recording stops, names its seed and exits with 2, even after a
  signal.
- If a recording's output can't be written, it stops, saves its log and exits with 2. `replay` and
  `show` stop with 2 too, or quietly with 141 if the output's reader has gone away.

### Replaying
- Replay prints output as it goes, with or without a newline, so a changed program's may be wrong
  before a checksum says so. A signal that ends the replay loses what's still on its way.
- After a departure, `--memory` saves the memory as it was where the replay stopped.
- Logs aren't translated to a changed program's addresses. An edit that adds or removes an
  instruction moves every later one, and replay reports that as a departure. To patch in place,
  leave a `nop`.
- A log has to fit in memory, since it's read whole. With `--checksum-every 1`, examples/sieve.asm
  logs 6 GB in a billion instructions.
- A billion instructions of polling `serial` log under 40 MB, and replay in under 60 MB of memory.
- A version from before waits were shortened refuses a log with such a wait in it, as having "an
  event that no recording could make".

### Debugging
- A count, a line, a branch and an address are decimal digits, of any size. An address needn't be in
  the program, so `goto 5 99999` goes to the first moment of branch 6.
- `break NAME` takes any name that `jump` would, even one from `.define`. A line with only a label
  has no instruction.
- A word's address can't use a register, as `[r2]` does. A command can't have a comment.
- The last moment has no step, so no change is listed there, and no interrupt lands.
- `disable` and `enable` in a handler don't change `interrupts` until it resumes.
- On a billion instructions of the sieve with a few stops set, crossing the run takes at most five
  times as long as `replay`, and a `back` at most a tenth of a second. That limit is for the search,
  and not for answering the stops on the way. However long a run is, memory stays within 100 MB of
  `replay`'s, so in a far longer one a `back` can take longer.
- With any number of words watched, `continue` and `reverse` take at most twice as long as with one,
  whichever instructions write memory. That too leaves out answering the stops.
