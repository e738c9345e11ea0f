# Notes

## Open questions
- **How much may a program change and still be replayed?** SPEC.md identifies a moment by an
  address, so an edit that adds or removes an instruction moves every later one, and replay reports
  that as a departure. Logs aren't translated to the new addresses. To patch in place, leave a `nop`.
- **When does a masked interrupt arrive?** SPEC.md doesn't mention masking. An interrupt is logged at
  the moment that the machine takes it, since the program can't tell how long it waited.
- **Should a difference that's gone by the next checksum be reported?** It isn't, so a changed program
  that stores a wrong value and then clears it can replay with exit code 0. `--checksum-every 1`
  finds more. A checksum of every store would find this, but refuse harmless changes too.
- **Should anything survive SIGKILL or a power cut?** Nothing of that run does, not even its seed.
  The seed could be printed first, or the log kept in pieces that can each be replayed.
- **When should the files be checked?** The log's name is checked before the run, so a program that's
  moved to that name in mid-run is replaced. `--memory` is checked after the run, so a mistake there
  costs a replay. Both could be checked twice.
- **Can a log be larger than memory?** Replay reads it whole, to check it before anything runs. With
  `--checksum-every 1`, examples/sieve.asm logs 6 GB in a billion instructions. Replay could read the
  file twice instead, but then not from a pipe.
- **Does a CR with no LF end a line of a program?** It doesn't, so a comment runs on through it, and
  hides what follows. It could end the line, or be refused.

## Rules that must always hold
1. Replaying with the same program gives me every output byte, the same final memory and the same
   ending.
2. An interrupt is replayed on the same instruction, and on the same pass of a loop. So no moment
   ever comes twice in a run.
3. Replay needs no devices and never makes up an input. If my program asks for one that the log
   doesn't hold, replay stops and tells me why.
4. If my changed program's registers, memory or output differ at a checksum, replay stops there, and
   tells me where they last matched.
5. A damaged log is refused. No log or program crashes the command.
6. Recording never overwrites my program, and never leaves me with half a log.

## Other rules
- The seed isn't in the log. A seed gives the same run whatever `--checksum-every` is, so a failure
  can be recorded again with finer checksums.
- The timer is off by up to a quarter of its period. Serial bytes are lower-case letters and spaces,
  and come at random, about half as often. A byte that isn't read is replaced by the next.
- An interrupt that's raised again while it waits arrives once. The timer goes first if both wait.
  A line with no handler never interrupts.
- An instruction that fails changes nothing, and the run ends at its moment.
- SIGINT, SIGTERM and SIGHUP finish the log, and then end the command by that signal. The output's
  reader is waited for up to 3 seconds, and then what it hasn't taken is reported as lost. Once the
  log is saved, the messages and `--memory` get 5 seconds. A replay gives back all that was lost.
- If the log can't be saved, the recording stops, names its seed and exits with 2, even after a
  signal.
- If a recording's output can't be written, it stops, saves its log and exits with 2. `replay` and
  `show` stop with 2 too, or quietly with 141 if the output's reader has gone away.
- An existing log or memory file is replaced. `--memory` is refused, after the run, if it names the
  program or the log.
- Replay prints output as it goes, so a changed program's may be wrong before a checksum says so.
  After a departure, `--memory` saves the memory as it was where the replay stopped.
- A log is checked whole before anything runs, so no part of a damaged one is replayed.
