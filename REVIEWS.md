# Reviews

## 2027-01-07, at 7d15c53
One bug, of speed. I saw no wrong answer and no panic. Times are for `stet build` on four cores.

### Bug: a survey with a high digit limit takes minutes where seconds would do
- **Input:** `marathon survey 1 1200000 --digits 30000`
- **Right:** the report in about half a minute. The range has 1,393 threads, and README.md says that
  a chase that joins a recent one skips to its end. A shell loop of `start SEED --digits 30000` over
  all 1,393 seeds takes 25 s, and the rest of the range takes under a second.
- **What it did:** it took 260 s. It passed 1,000,000 within 5 s, and then did only about 800 numbers
  a second.

The slowdown comes suddenly. One chase to 20,000 digits takes 11 ms, and one to 15,000 takes 10 ms, but:

| Range | `--digits 15000` | `--digits 20000` | `--digits 30000` |
|-|-|-|-|
| 1 to 1200000 | 9 s | | 260 s |
| 1 to 3000000 | 13 s | 122 s | |
| 1 to 10000000 | 31 s | stopped after 200 s, 38% done | stopped after 280 s, 12% done |

### For the owner to decide
NOTES.md names each of these, so I don't count them as bugs. I saw each, and each could hurt a user.
1. **A save destroys any other file under the checkpoint's name.** During
   `start 196 -d 600000 -c w`, I ran `start 879 -s 10 > w`. The number in w was replaced, with no
   warning. The survey ticket settled this as a rule.
2. **By that rule, an old build destroys a newer survey.** I suspended a build from before `--last` in
   `survey 1 1000 -d 500000 -c w`, and finished `resume w --last 900` with this one. When the old run
   was ended by SIGTERM, it silently put w back from 900 finished numbers to 195.
3. **`--last` is silently undone by a run that's still going.** Just after
   `survey 1 20000000 -c w` began, `resume w --last 1000` printed its report and exited with 0. The
   first run carried on, and w ended as 1 to 20000000. An interrupted `--last 90000000` was lost in the
   same way. README.md says only that `--last` "saves the new range".
4. **`--last` can't go below a finished number** (exit 2), though the ticket says that it may be lower
   and works on finished surveys. This is the open question in NOTES.md.
5. **A `--from` file with a list of numbers is read as one number.** The lines `196` and `879` start a
   chase of 196879. Only the closing sentence shows it.

### What I tried, and found right
- Against Python's decimal arithmetic, on 1 to 7 cores: 600 chases of up to 70,000 digits, each in two
  legs, with long carries, repeating patterns and lengths around 2,048. And 300 surveys, each extended
  in stages, across powers of ten up to 2,048 digits, with limits from 0 up.
- The largest jobs: 196 to a million digits (7 s), 3,000 steps of awkward million-digit numbers (0.12 s
  at most), README.md's extension of 1 to 100000000, and a 105 MB checkpoint with 779,020 threads.
- Checkpoints cut at every length, changed at every byte, doubled or added to. Ones that are reached
  through links, have odd or 255-byte names, or were saved by two older builds.
- Forty rounds of two runs on one checkpoint, ended by SIGKILL and the other signals, and then resumed.
- Ctrl-C, Ctrl-S and a hangup on a terminal. I couldn't make one stall partway through a line, which
  NOTES.md says would hold up the run.
- Piping the program into itself, full or closed outputs, both outputs in one file, and odd options.

I didn't try a power cut, a full disk under a checkpoint, or a processor without AVX-512.
