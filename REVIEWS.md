# Reviews

## 2027-01-07, at 7d15c53
One bug, of speed. I saw no wrong answer and no panic. Times are for `stet build` on four cores.

### Bug: a survey with a high digit limit takes minutes where seconds would do
- **Input:** `marathon survey 1 1200000 --digits 30000`
- **Right:** the report in about half a minute. The range has 1,393 threads, and README.md says that
  a chase that joins a recent one skips to its end. A shell loop of `start SEED --digits 30000` over
  all 1,393 seeds takes 25 s, and the rest of the range takes under a second.
- **What it did:** it took 260 s. It passed 1,000,000 within 5 s, and then did only about 800 numbers
  a second.

The slowdown comes suddenly. One chase to 20,000 digits takes 11 ms, and one to 15,000 takes 10 ms, but:

| Range | `--digits 15000` | `--digits 20000` | `--digits 30000` |
|-|-|-|-|
| 1 to 1200000 | 9 s | | 260 s |
| 1 to 3000000 | 13 s | 122 s | |
| 1 to 10000000 | 31 s | stopped after 200 s, 38% done | stopped after 280 s, 12% done |

### For the owner to decide
NOTES.md names each of these, so I don't count them as bugs. I saw each, and each could hurt a user.
1. **A save destroys any other file under the checkpoint's name.** During
   `start 196 -d 600000 -c w`, I ran `start 879 -s 10 > w`. The number in w was replaced, with no
   warning. The survey ticket settled this as a rule.
2. **By that rule, an old build destroys a newer survey.** I suspended a build from before `--last` in
   `survey 1 1000 -d 500000 -c w`, and finished `resume w --last 900` with this one. When the old run
   was ended by SIGTERM, it silently put w back from 900 finished numbers to 195.
3. **`--last` is silently undone by a run that's still going.** Just after
   `survey 1 20000000 -c w` began, `resume w --last 1000` printed its report and exited with 0. The
   first run carried on, and w ended as 1 to 20000000. An interrupted `--last 90000000` was lost in the
   same way. README.md says only that `--last` "saves the new range".
4. **`--last` can't go below a finished number** (exit 2), though the ticket says that it may be lower
   and works on finished surveys. This is the open question in NOTES.md.
5. **A `--from` file with a list of numbers is read as one number.** The lines `196` and `879` start a
   chase of 196879. Only the closing sentence shows it.

### What I tried, and found right
- Against Python's decimal arithmetic, on 1 to 7 cores: 600 chases of up to 70,000 digits, each in two
  legs, with long carries, repeating patterns and lengths around 2,048. And 300 surveys, each extended
  in stages, across powers of ten up to 2,048 digits, with limits from 0 up.
- The largest jobs: 196 to a million digits (7 s), 3,000 steps of awkward million-digit numbers (0.12 s
  at most), README.md's extension of 1 to 100000000, and a 105 MB checkpoint with 779,020 threads.
- Checkpoints cut at every length, changed at every byte, doubled or added to. Ones that are reached
  through links, have odd or 255-byte names, or were saved by two older builds.
- Forty rounds of two runs on one checkpoint, ended by SIGKILL and the other signals, and then resumed.
- Ctrl-C, Ctrl-S and a hangup on a terminal. I couldn't make one stall partway through a line, which
  NOTES.md says would hold up the run.
- Piping the program into itself, full or closed outputs, both outputs in one file, and odd options.

I didn't try a power cut, a full disk under a checkpoint, or a processor without AVX-512.

## 2027-01-07, at 3240cc3
A second look at the same code, where the review above didn't look. One new bug, a small one. I saw
no wrong answer, no panic and no damaged checkpoint. The slow survey above is still open, and is the
worse of the two: I stopped it after 120 s, at 1,082,337 of its 1,200,000 numbers.

### Bug: on a full disk, a plain `resume` doesn't stop at once
- **Input:** a limit on file sizes stands in for the full disk.

      timeout 2 marathon start 196 -c w    # w has about 230 KB
      (ulimit -f 100; marathon resume w > /dev/null)

- **Right:** an error and exit code 1 before any step. NOTES.md says "A run saves its checkpoint before
  its first step, and stops at once if it can't." With `--digits 1000001` added, it does just that.
- **What it did:** it took all the remaining 1.3 million steps, and only then said `step 2415836 wasn't
  saved` and exited with 1. w was still at step 1,110,016.

A chase and a survey both do the same when `strace -e inject=pwrite64:error=ENOSPC` makes the disk
seem full. Nothing that was already saved is lost, and a longer run warns at each failed save. But
someone who starts it, sees no error and walks away gets none of the new work saved.

### For the owner to decide
NOTES.md names this, so I don't count it as a bug. The five cases above still stand.
- **A survey of numbers with 200 digits or more calls them all candidates,** unless `--digits` is
  given. With N = 10^199, `survey N N` prints `seed N 1` and exits with 0, though `start N` finds a
  palindrome in one step. The closing sentence gives the limit, but not that no step was taken.

### What I tried, and found right
- 1,386 runs of `start`, and of `resume` on a chase and a survey, with strace set to fail a system call
  or kill the run there: writes, syncs, renames, opens, reads and locks. Each checkpoint resumed to the
  right answer, no run falsely exited with 0, and the next run cleared any temporary file.
- A processor with only AVX2, under valgrind: 120 chases of up to 40,000 digits against Python, each
  with one leg there and one with AVX-512.
- Larger jobs: a chase of 100 million digits in one leg and in two, and a survey with 14 million threads
  and a 1.9 GB checkpoint. Its last save took 12 s, and two signals didn't spoil it.
- The speed of surveys with limits up to 8,000, and with numbers of up to 120,001 digits. Runs on a
  busy machine, four runs at once, and `STET_CORES` up to 256.
- During a run: renaming the working folder, removing and remaking the checkpoint's folder, swapping
  the file or its folder for a link, putting a FIFO in its place, and restoring an older copy.
- `nohup`, Ctrl-Z with `bg`, `fg`, `kill` or a hangup, and Ctrl-C in a shell loop or a pipe to `tee`.
  Both outputs on one socket or non-blocking pipe, and a log that's appended to.
- A terminal that nobody reads. I did make it stall partway through a warning. The run went on saving
  and ended at SIGTERM, though NOTES.md says that it would wait.

I didn't try a real power cut, a network file system, a user other than root, or a processor without
AVX2.
