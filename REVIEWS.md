# Reviews

## 2027-01-07, at 88839b8 (after `copy`)
One bug was found, and it's about speed. No wrong answer, crash or lost log was seen, apart from the
known gaps below.

### Bug: watching a buffer makes a search take minutes, if the program uses `copy` or the stack
To find what overwrites a buffer, a user has to watch each of its words. With this as p.asm:

    again: mov r1, 8000
           mov r2, 0
           mov r3, 4000
           copy r1, r2, r3
           jump again

    irr record p.asm p.log --seed 1 --max-cycles 1000000000
    (seq -f 'watch [%g]' 5000 5255; echo continue) | irr debug p.asm p.log

**The right answer** is the last moment, in seconds. The program never touches those 256 words, so
there's no stop to answer, and the same search takes seconds when a loop does the copying.

**What it did:** it gave that answer after more than five minutes, with no sign of life until then.

| A billion instructions of | Words watched | `continue` |
|-|-|-|
| the program above, which `replay` runs in 7 s | 1 | 24 s |
| the program above | 256 | **319 s** |
| a loop of `push`, `call`, `add`, `ret`, `pop` and `jump` | 256 | **139 s** |
| the same copying, as a loop of `load` and `store` | 256 | 7 s |

The time grows with the number of watches, and `reverse` is as slow (27 s for a tenth of that run).
NOTES.md's time limit is only for the sieve with a few stops, so this doesn't break it. It counts as
minutes of work where seconds would do.

### Known gaps that could hurt a user, for the owner to decide
NOTES.md has each of these as a rule. They were tried, and are as it says.
- **A CR with no LF can hide an instruction.** `output 65 ; c<CR>output 66<LF>halt` prints `A` and
  exits with 0, with no warning.
- **A changed program can replay with exit code 0, even with `--checksum-every 1`.** Record
  `mov r1, 5`, `store r1, [0]`, `store r0, [0]`, `mov r1, 0`, `halt`, and change the 5 to 6. The only
  sign is "the log was recorded with another program".
- **A program that's moved to the log's name in mid-run is lost,** since the log replaces it.
- **SIGKILL loses the run and its seed.** It also leaves a hidden `.LOG.….saving~` file, until that
  log is next saved. After a second of the sieve with `--checksum-every 1`, that was 242 MB.
- **`record` can write a log that's too large to replay,** with no warning. A 578 MB log took as much
  memory to replay. With 400 MB allowed, the command ended with just "stopped: Memory".

### What was tried
- 1,595 random programs, against a separate model of the machine and the debugger. They had 70,000
  interrupts at a `copy`, overlaps, failing words and timer periods down to 1. Output, memory, endings,
  cycle counts and 40 random debugger commands each all agreed. With one instruction changed, `debug`
  ended where `replay` did.
- A `copy` of up to 16,000 words against as many `nop`s, with 300 seeds. Every interrupt landed on
  the same cycle.
- SIGINT, SIGTERM and SIGHUP, once and twice, in 45 recordings that copy. Each replayed exactly.
- A log cut at every length, one joined to itself, and 600 altered ones with a correct CRC.
- The program, the log and `--memory` through links, pipes and devices, and closed standard streams.
- Odd source text and debugger commands, the limits of the options, and a `copy` as instruction 65,535.
- A billion instructions of the sieve in `debug`, for its time and memory, which are within the limits.

## 2027-01-07, at 54773f2 (a second look, at the same code)
One more bug was found, and it's about speed too. No crash was seen, and no wrong answer or lost file
apart from the gaps below. The code hasn't changed, so the bug and the gaps above are still open.

### Bug: a replay on a terminal takes minutes, where its recording took seconds
With this as p.asm, a program that keeps printing, run both commands with their output on a terminal:

    again: output "sample 1234 ok\n"
           jump again

    irr record p.asm p.log --seed 1 --max-cycles 100000000
    irr replay p.asm p.log

**The right answer** is the same 94 MB of output, in about the time that the recording took to print it
on the same terminal. A user gets such a log by letting a program print for some seconds before Ctrl-C.

**What it did:** the replay took over three minutes. The terminal here was a pseudo-terminal that draws
nothing, from `script -qec 'COMMAND' /dev/null > /dev/null`.

| On that terminal | Time |
|-|-|
| `irr record …` | 7 s |
| `irr replay p.asm p.log` | **191 s** |
| `irr replay p.asm p.log \| cat` | 5 s |

With longer lines, 30 MB and another reader, it was 60 s against the recording's 0.9 s. No limit in
NOTES.md is broken. It counts as minutes of work where seconds would do.

### Gaps that could hurt a user, for the owner to decide
- **`record` replaces any other file that's named as the log, even a program.** In a folder with the
  two examples, `irr record *.asm --seed 2` turns sieve.asm into a log, and exits with 0. Swapping the
  arguments loses the program too, if the log is still empty, as it is after `mktemp`:
  `irr record empty.log p.asm` leaves 28 bytes in p.asm. NOTES.md says that an existing log is replaced,
  but neither file was a log.
- **A program that polls a device makes a huge log, with the default options.** A billion instructions
  of `poll: input r1, serial`, `beq r1, 0, poll`, `output r1`, `jump poll` logged 2 GB in 11 s. SPEC.md
  asks for a small file, and a log has to fit in memory. NOTES.md warns only of `--checksum-every 1`.
- **Ctrl-\ (SIGQUIT) and SIGUSR1 lose the run and its seed,** and leave the hidden file. NOTES.md says
  that only of SIGKILL and a power cut.
- **Into a pipe, a replay holds a small output back until it ends.** With `output "booted\n"` and then
  an endless loop, that line came after 6 s. NOTES.md says that replay prints as it goes. Ctrl-C
  doesn't lose it.
- **Different output can pass a checksum,** as README.md allows and rule 4 in NOTES.md doesn't. Record
  `output "declinate"`, `halt`, and replay it with `"macallums"`. It exits with 0, and says only that the
  program is another. That pair was picked to collide, so it's unlikely to come up by chance.

### What was tried
- The build from before `copy` (266d759) against this one. 300 recordings, with various seeds and
  options, had the same output, messages, memory and log bytes. On four programs, `record`, `replay`
  and `debug` each took within 13% of the old time.
- Terminals: large output, a hang-up in mid-run, and Ctrl-S and then Ctrl-C. Also Ctrl-Z's signal,
  `nohup`, and a non-blocking pipe with a late reader.
- Six recordings to one log at once, a limit on file size, the log's folder renamed and its hidden file
  removed in mid-run, and log names that are 255 bytes long, not UTF-8 or a folder.
- `debug` on ten billion instructions of the sieve, on a polling program and with a checksum at every
  branch. Its memory stayed within 80 MB of `replay`'s. Also `back 100000`, and watching all 16,384 words.
- 3,000 copies of logger.asm and 40,000 debugger commands, with odd characters put in at random.
  Nothing crashed, and for the 988 programs that assembled, `debug` ended where `replay` did.
