# Notes
A *run* is one `start`, `survey` or `resume`, whether it works on a chase or on a survey.

## Open questions
None.

## Rules that must always hold
1. Every step gives the number that I'd get with pencil and paper, digit for digit, at any length.
2. A chase stops at its first palindrome or at my limit, never sooner and never later.
3. A survey counts each number in its range exactly once, and reports just what chasing each one
   alone would show.
4. A chase ends on the same number and step count, and a survey with the same report, on any count
   of cores and however often I stop and resume it. A survey that I extend, in any number of stages,
   ends as one that had the whole range from the start.
5. My saved progress, of a chase or a survey, isn't lost to a crash, a full disk, a repeated command
   or any run's save. So a `--last` that would leave out finished numbers is a bad command line.
6. A bad command line leaves the checkpoint exactly as it was.
7. A damaged checkpoint is refused, and never chased.
8. A run that has work to do, and can't write its checkpoint when it begins, stops before its first
   step.
9. A hundred thousand digits take seconds. So do a few thousand steps at a million digits, and a
   survey of 1 to 10,000,000.
10. At any limit, a survey takes about as long as chasing each seed once, plus surveying the range
    at the default limit, however many members each thread has. Its memory and checkpoint may grow
    with the threads found, but not with the count of numbers surveyed.

## Other rules
Chases:
- A starting number's leading zeros are dropped.
- A starting number that is already a palindrome doesn't count, in a chase or a survey: 121 gives
  242 after one step, and 9999 can be chased like 196.
- A chase that meets a palindrome and a limit on the same step reports the palindrome.
- A limit that's already met takes no steps, and never winds a chase back. So in a survey, a number
  that's already as long as the limit is a candidate that ends on itself.

Saves:
- A survey's checkpoint has the finished numbers' findings, and the next number's chase as far as it
  has come. One is further on than another if it has finished more numbers, or as many and more
  steps.
- If `--last` is the last finished number, the survey is complete. The next number's saved steps
  stay in the checkpoint, and a later extension goes on from them.
- A `resume` with nothing left to do writes its checkpoint only if that changes it, so it can still
  print its result on a full disk.
- If a save fails after the first step, the run warns and carries on. If the last one fails, it
  still prints its result, and exits with 1. Finding a checkpoint of other work in the file is a
  failure.

Runs that share a checkpoint:
- They take turns to save. A run's first save waits for its turn as long as it takes, and a later
  one fails after five seconds.
- If two are level, the file has the LAST or limits of the later save.
- A first save that just replaces the LAST or limits that the run read gives no warning. It does
  warn if the file keeps them, because another run has since taken it further.

Signals and messages:
- Signals, saves and progress wait for the end of a batch of 256 to 4,096 steps. At a million digits
  that's some tens of milliseconds, and so is a survey's batch of short chases.
- An interrupted run prints no number or report, and ends by the signal that it received. That's so
  even if it reached its end meanwhile, or the last save failed.
- Progress is redrawn in place on a terminal. Elsewhere it's a line every five seconds.
- While nobody reads standard error, the run goes on working and saving, and still ends at a signal.
  That's so even if a terminal stalls partway through a line, whose rest is dropped.
- Progress and warnings that nobody reads are dropped. But the warning about another LAST or other
  limits is tried again at each save, and with the closing messages. Those do wait for a reader, but
  an interrupted run gives them only five seconds.
