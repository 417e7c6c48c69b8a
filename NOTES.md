# Notes

## Open questions
- Does a starting number that is already a palindrome count? SPEC.md doesn't say. Here it doesn't,
  as is usual in the hobby: 121 gives 242 after one step, and 9999 can be chased like 196.
- Should a save replace a file that's no longer a checkpoint? Here it does, to repair damage, so
  anything else that's put under that name during a run is lost. Refusing would leave the run unsaved.

## Rules that must always hold
1. Every step gives the number that I'd get with pencil and paper, digit for digit, at any length.
2. A chase stops at its first palindrome or at my limit, never sooner and never later.
3. A chase that I stop and resume reaches the same number and step count as one that I leave alone.
4. A damaged checkpoint is refused, and never chased.
5. My saved progress isn't lost to a crash, a full disk, a second run or a repeated command.
6. A hundred thousand digits take seconds, and so do a few thousand steps at a million digits.

## Other rules
- A chase that meets a palindrome and a limit on the same step reports the palindrome.
- A limit that's already met takes no steps, and never winds a chase back.
- A starting number's leading zeros are dropped. In a `--from` file, white space is skipped.
- An interrupted run prints no number, and ends by the signal that it received. That's so even if
  the chase reached its end meanwhile, or the last save failed.
- Signals, saves and progress wait for the end of a batch of 256 to 4,096 steps. At a million digits
  that's some tens of milliseconds.
- A run saves its checkpoint before its first step, and stops at once if it can't. If a later save
  fails, it warns and carries on. If the last one fails, it still prints its result, and exits with 1.
- A save leaves the file alone if another run has taken the same chase further, and fails if the file
  now holds a chase from another starting number. A file that's damaged during a run is replaced.
- Two runs take turns to save. A run's first save waits for its turn as long as it takes, and a later
  one fails after five seconds.
- Progress is redrawn in place on a terminal. Elsewhere it's a line every five seconds.
- While nobody reads standard error, the chase goes on, and its progress and warnings are dropped. The
  closing messages do wait for a reader, but an interrupted run gives them only five seconds. If a
  terminal stalls partway through a line, the chase waits for it.
