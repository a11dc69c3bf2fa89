# Notes

## Rules that must always hold
These hold in each of the 24 games. The top is the game's `--top`, and K is its `--lies`.
1. If I lie at most K times, my number is never eliminated.
2. The game always ends within her promise, and if I lied at most K times it names my number.
3. The answers that the sphinx calls false are exactly the ones that were false.
4. The sphinx's ranges say just what I'd find by checking every number against the transcript.
5. Each question splits the survivors' weight as evenly as any question could. The weights count
   the lies and the questions that are left in this game.
6. I can read a question at a glance, and it means what it says. It has at most three ranges, and
   none goes above the top.
7. Nothing that she says is untrue of the game that I chose.
8. One yes after the verdict never costs me my appeal.
9. If I reply y to everything forever, the program still ends.
10. Any count of games that her report writes can be given back to `--games` just as she wrote it.

## Other rules
- **Options.** They may be repeated. `--top` and `--lies` then need the same value each time, and
  may come before or after `self-play`. `--games`, `--liar` and `--seed` take their last value, and
  the earlier ones aren't checked. `--games` is at least 1. A refusal names the option, and for a
  bad `--top` or `--lies` it lists the values that are allowed.
- **Typed numbers.** A number has all of its commas, as in 271,828, or none. Without commas,
  `--games` and an appeal may have a plus or leading zeros, but `--top` and `--lies` may not.
- **Help.** Both helps list the values and defaults of `--top` and `--lies`, and neither says that
  they can be repeated.
- **The greeting** gives the top, the promise and the lies that are allowed.
- **Questions** are the same in every game that has the same options and answers. A range of one
  number is just that number. In a list of ranges, the numbers are padded to the widest that's shown.
- **A reply** that isn't y, yes, n, no, q or quit, in any case, is asked for again and doesn't count.
- **Remarks.** She makes one a turn at most, and an accusation comes first. She only accuses the
  player of a lie when it's certain, whatever their number is, and at the last lie that's allowed she
  says that they're spent. Her other remarks come when the count first falls below the top, and when
  it falls from above to or past 100,000, 10,000, 1,000, 100 or 10. She never invites a lie when none
  is left.
- **The verdict** only says that a lie was kept for the road if one was.
- **An appeal** takes a number from 1 to the top, and she asks again after a line that she doesn't
  understand. She lists the answers that were false of that number, and says how many she allows.
  She judges each by the words that were asked, "or more" included, even for a number that had
  already fallen. A second yes, whatever came between, ends the program without a word.
- **Self-play.** The liars take turns, and `--games` counts the games of all of them, 6,000 by
  default. The seed is random unless it's given, and is printed so that a run can be repeated. The
  report says which game was played, unless it's the default.
- **Every liar** draws from all of 1 to the top, and lies at most K times. The random one spreads its
  lies over this game's promise, and the decoy poses as 1 when its number is the top.
- **The exit code** is 0 after a verdict or a q, 1 if the input ends before the verdict or a
  self-play verdict is wrong, and 2 for a bad command line or a failure to read or write.
