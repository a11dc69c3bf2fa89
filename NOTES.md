# Notes

## Open questions
None.

## Rules that must always hold
These hold in each of the 24 games. The top is the game's `--top`, and K is its `--lies`.
1. If I lie at most K times, my number is never eliminated.
2. The game always ends within her promise, and if I lied at most K times it names my number.
3. The answers that the sphinx calls false are exactly the ones that were false.
4. The sphinx's ranges say just what I'd find by checking every number against the transcript.
5. Each question splits the survivors' weight as evenly as any question could. The weights count
   the lies and the questions that are left in this game.
6. I can read a question at a glance, and it means what it says. It has at most three ranges, and
   none goes above the top.
7. Nothing that she says is untrue of the game that I chose.
8. One yes after the verdict never costs me my appeal.
9. If I reply y to everything forever, the program still ends.
10. Any count of games that her report writes can be given back to `--games` just as she wrote it.

## Other rules
- `--top` is 10, 100, 1,000, 10,000, 100,000 or 1,000,000, with all of its commas or none. `--lies`
  is 0, 1, 2 or 3. Any other value, even +1 or 010, is a bad command line, and the message names the
  option and what it allows. Both may come before or after `self-play`.
- Two different values of `--top` or of `--lies` are refused, and the same value twice is accepted.
  A repeated `--games`, `--liar` or `--seed` takes its last, and the earlier ones aren't checked.
- Both helps list the values and defaults of `--top` and `--lies`, and neither says that they can be
  repeated.
- Her promise is the fewest questions that any strategy could promise for that top and those lies.
- Numbers start at 1. After a lie too many, she names the one number that fits, and hears an appeal.
- A line of input may be of any length.
- The questions are the same in every game that has the same options and answers. Nothing in them is
  random.
- A range of several numbers that ends at the highest one still standing is asked as "51 or more",
  which includes every number up to the top. A range of one number is just that number, and any
  other has both of its ends.
- In a list of ranges, "or more" is the last line, and the numbers are padded to the widest that's
  shown. The verdict and an appeal quote a question in the form that it was asked in.
- A game ends as soon as one number is left, so it may take fewer questions than she promised.
- A reply that isn't y, yes, n, no, q or quit, in any case, is asked for again and doesn't count.
- The greeting gives the top, the promise and the lies that are allowed.
- The sphinx only accuses the player of a lie mid-game when it's certain, whatever their number is.
  At the last lie that's allowed, she says that they're spent. She never invites a lie when none is
  left.
- She says that the first numbers sink when the count first falls below the top. Her other remarks
  come when it falls from above to or past 100,000, 10,000, 1,000, 100 or 10.
- She makes one remark a turn at most, and an accusation comes first.
- The verdict only says that a lie was kept for the road if one was.
- After the verdict the player may give their real number, and is shown the answers that were false
  of it, and how many she allows. An empty line, a no, a quit or the end of the input ends the
  program instead.
- That number goes from 1 to the top, and may have all of its commas, as in 271,828, or none.
  Otherwise it's asked for again.
- At the first yes after the verdict, the number is asked for again too. A second yes, whatever came
  between, ends the program without a word.
- An appeal judges each answer by the words that were asked, "or more" included, even for a number
  that had already fallen.
- In self-play the liars take turns, and `--games` counts the games of all of them, 6,000 by default.
  The seed is random unless it's given, and is printed so that a run can be repeated.
- `--games` is at least 1, and may have all of its commas or none. A comma anywhere else is a bad
  command line. Without commas it may be written as +7 or 007. `--seed` takes no commas.
- Every liar draws from all of 1 to the top, and lies at most K times. The random one spreads its
  lies over this game's promise, and the decoy poses as 1 when its number is the top.
- Self-play's report says which game was played, unless it's the default.
- The exit code is 0 after a verdict or a q, 1 if the input ends before the verdict or a self-play
  verdict is wrong, and 2 for a bad command line or a failure to read or write.
