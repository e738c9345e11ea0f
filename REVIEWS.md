# Reviews

## 2027-01-07, at 88839b8 (after `copy`)
One bug was found, and it's about speed. No wrong answer, crash or lost log was seen, apart from the
known gaps below.

### Bug: watching a buffer makes a search take minutes, if the program uses `copy` or the stack
To find what overwrites a buffer, a user has to watch each of its words. With this as p.asm:

    again: mov r1, 8000
           mov r2, 0
           mov r3, 4000
           copy r1, r2, r3
           jump again

    irr record p.asm p.log --seed 1 --max-cycles 1000000000
    (seq -f 'watch [%g]' 5000 5255; echo continue) | irr debug p.asm p.log

**The right answer** is the last moment, in seconds. The program never touches those 256 words, so
there's no stop to answer, and the same search takes seconds when a loop does the copying.

**What it did:** it gave that answer after more than five minutes, with no sign of life until then.

| A billion instructions of | Words watched | `continue` |
|-|-|-|
| the program above, which `replay` runs in 7 s | 1 | 24 s |
| the program above | 256 | **319 s** |
| a loop of `push`, `call`, `add`, `ret`, `pop` and `jump` | 256 | **139 s** |
| the same copying, as a loop of `load` and `store` | 256 | 7 s |

The time grows with the number of watches, and `reverse` is as slow (27 s for a tenth of that run).
NOTES.md's time limit is only for the sieve with a few stops, so this doesn't break it. It counts as
minutes of work where seconds would do.

### Known gaps that could hurt a user, for the owner to decide
NOTES.md has each of these as a rule. They were tried, and are as it says.
- **A CR with no LF can hide an instruction.** `output 65 ; c<CR>output 66<LF>halt` prints `A` and
  exits with 0, with no warning.
- **A changed program can replay with exit code 0, even with `--checksum-every 1`.** Record
  `mov r1, 5`, `store r1, [0]`, `store r0, [0]`, `mov r1, 0`, `halt`, and change the 5 to 6. The only
  sign is "the log was recorded with another program".
- **A program that's moved to the log's name in mid-run is lost,** since the log replaces it.
- **SIGKILL loses the run and its seed.** It also leaves a hidden `.LOG.….saving~` file, until that
  log is next saved. After a second of the sieve with `--checksum-every 1`, that was 242 MB.
- **`record` can write a log that's too large to replay,** with no warning. A 578 MB log took as much
  memory to replay. With 400 MB allowed, the command ended with just "stopped: Memory".

### What was tried
- 1,595 random programs, against a separate model of the machine and the debugger. They had 70,000
  interrupts at a `copy`, overlaps, failing words and timer periods down to 1. Output, memory, endings,
  cycle counts and 40 random debugger commands each all agreed. With one instruction changed, `debug`
  ended where `replay` did.
- A `copy` of up to 16,000 words against as many `nop`s, with 300 seeds. Every interrupt landed on
  the same cycle.
- SIGINT, SIGTERM and SIGHUP, once and twice, in 45 recordings that copy. Each replayed exactly.
- A log cut at every length, one joined to itself, and 600 altered ones with a correct CRC.
- The program, the log and `--memory` through links, pipes and devices, and closed standard streams.
- Odd source text and debugger commands, the limits of the options, and a `copy` as instruction 65,535.
- A billion instructions of the sieve in `debug`, for its time and memory, which are within the limits.
