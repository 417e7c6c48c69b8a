# Notes

## Open questions
- Does a starting number that is already a palindrome count? SPEC.md doesn't say. Here it doesn't,
  as is usual in the hobby: 121 gives 242 after one step, and 9999 can be chased like 196.

## Rules that must always hold
1. Every step gives the number that I'd get with pencil and paper, digit for digit, at any length.
2. A chase stops at its first palindrome or at my limit, never sooner and never later.
3. A chase that I stop and resume reaches the same number and step count as one that I leave alone.
4. A damaged checkpoint is refused, and never chased.
5. My saved progress isn't lost to a crash, a full disk, a second run or a repeated command.
6. A hundred thousand digits take seconds, and so do a few thousand steps at a million digits.
