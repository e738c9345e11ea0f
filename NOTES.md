# Notes

## Open questions
- **How much may a program change and still be replayed?** SPEC.md identifies a moment by an
  address, so an edit that adds or removes an instruction moves every later one, and replay reports
  that as a departure. Logs aren't translated to the new addresses. To patch in place, leave a `nop`.
- **When does a masked interrupt arrive?** SPEC.md doesn't mention masking. An interrupt is logged at
  the moment that the machine takes it, since the program can't tell how long it waited.

## Rules that must always hold
1. Replaying with the same program gives me every output byte, the same final memory and the same
   ending.
2. An interrupt is replayed on the same instruction, and on the same pass of a loop. So no moment
   ever comes twice in a run.
3. Replay needs no devices and never makes up an input. If my program asks for one that the log
   doesn't hold, replay stops and tells me why.
4. If my changed program's registers, memory or output differ at a checksum, replay stops there, and
   tells me where they last matched.
5. A damaged log is refused. No log or program crashes the command.
6. Recording never overwrites my program, and never leaves me with half a log.
