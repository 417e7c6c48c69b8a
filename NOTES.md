# Notes

## Open questions
None.

## Rules that must always hold
1. Every step gives the number that I'd get with pencil and paper, digit for digit, at any length.
2. A chase stops at its first palindrome or at my limit, never sooner and never later.
3. A chase that I stop and resume reaches the same number and step count as one that I leave alone.
4. A damaged checkpoint is refused, and never chased.
5. My saved progress isn't lost to a crash, a full disk, a second run or a repeated command.
6. A hundred thousand digits take seconds, and so do a few thousand steps at a million digits.
7. A survey counts each number in its range exactly once, and reports just what chasing each one
   alone would show.
8. A survey's report is the same on any count of cores, however often I stop and resume.
9. No save, of a chase or a survey, loses saved progress of either kind.
10. Surveying 1 to 10,000,000 takes seconds. Memory and checkpoints may grow with the threads found,
    but not with the count of numbers surveyed.
11. A survey that I extend, in any number of stages, ends with the same report as one that had the
    whole range from the start.
12. A bad command line leaves the checkpoint exactly as it was.
13. A deep survey's time grows with its threads, and not with how many members each has. At any
    limit, it's about that of chasing each seed once, plus surveying the range at the default limit.
14. A run that has work to do, and can't write its checkpoint when it begins, stops before its first
    step.
15. `--last` can't leave out numbers that a survey has finished. That's a bad command line.

## Other rules
A *run* is of a chase or of a survey.
- A starting number that is already a palindrome doesn't count, in a chase or a survey: 121 gives 242
  after one step, and 9999 can be chased like 196.
- A chase that meets a palindrome and a limit on the same step reports the palindrome.
- A limit that's already met takes no steps, and never winds a chase back. So in a survey, a number
  that's already as long as the limit is a candidate that ends on itself. `resume --last` can
  take in such numbers even if the limit was the default.
- A starting number's leading zeros are dropped.
- An interrupted run prints no number or report, and ends by the signal that it received. That's so
  even if it reached its end meanwhile, or the last save failed.
- Signals, saves and progress wait for the end of a batch of 256 to 4,096 steps. At a million digits
  that's some tens of milliseconds, and so is a survey's batch of short chases.
- A survey's checkpoint has the finished numbers' findings, and the next number's chase as far as it
  has come. One is further on than another if it has finished more numbers, or as many and more steps.
- If `--last` is the last finished number, the survey is complete. The next number's saved steps stay
  in the checkpoint (rule 9), and a later extension goes on from them.
- A survey looks up to one batch of numbers ahead, and remembers how to tell each thread's members
  early. Neither is saved, so after a resume each thread's next member is chased in full.
- A `resume` with nothing left to do writes its checkpoint only if that changes it, so it can still
  print its result on a full disk.
- If a save fails after the first step, the run warns and carries on. If the last one fails, it still
  prints its result, and exits with 1.
- A save leaves the file alone if another run has taken the same chase or survey further. It fails if
  the file now holds the other kind, a chase from another starting number, or a survey with another
  FIRST or digit limit.
- Runs that share a checkpoint each keep their own LAST, or their own limits for a chase. The file has
  those of the run that's furthest on, or of the later save if they're level.
- A first save that just replaces the LAST or limits that the run read gives no warning. It does warn
  if the file keeps them, because another run has since taken it further.
- A save replaces a file that has stopped being any good checkpoint during the run, so anything else
  that's put under that name is lost.
- A build from before `--last` takes a survey that this one has saved for a damaged checkpoint.
- Two runs take turns to save. A run's first save waits for its turn as long as it takes, and a later
  one fails after five seconds.
- Progress is redrawn in place on a terminal. Elsewhere it's a line every five seconds.
- While nobody reads standard error, the run goes on, and its progress and warnings are dropped. But
  the one about another LAST or other limits is tried again at each save, and with the closing
  messages. Those do wait for a reader, but an interrupted run gives them only five seconds. If a
  terminal stalls partway through a line, the run waits for it.
