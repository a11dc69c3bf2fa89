# Notes

## Open questions
- Does "a number up to a million" include 0? Here it doesn't. The sphinx asks for a whole number
  from 1 to 1,000,000.
- The spec doesn't say what happens after a fourth lie. The sphinx can't tell such a game from a
  fair one about another number, so it names that other number.
- Does "memory stays small" cover a huge line of input? Here a line has no limit, so one of 10 MB
  takes about 25 MB, and piped input with no line breaks takes more until it ends. The alternative
  is to ask again after a line of over 4,096 bytes, even one that's a y among spaces.

## Rules that must always hold
1. If I lie at most three times, my number is never eliminated.
2. The game always ends, within 33 questions, and if I lied at most three times it names my number.
3. The answers that the sphinx calls false are exactly the ones that were false.
4. The sphinx's ranges say just what I'd find by checking every number against the transcript.
5. Each question splits the survivors' weight as evenly as any question could.
6. I can read a question at a glance, and it means what it says.

## Other rules
- The questions are the same in every game that has the same answers. Nothing in them is random.
- A game ends as soon as one number is left, so it may take fewer than 33 questions.
- A reply that isn't y, yes, n, no, q or quit, in any case, is asked for again and doesn't count.
- The sphinx only accuses the player of a lie mid-game when it's certain, whatever their number is.
  Once she has said that all three are spent, she doesn't invite another.
- After the verdict the player may give their real number, and is shown the four or more answers
  that were false of it. An empty line, y, n or q ends the program instead.
- That number may have all of its commas, as in 271,828, or none. Otherwise it's asked for again.
- In self-play the liars take turns, and `--games` counts the games of all of them, 6,000 by default.
  The seed is random unless it's given, and is printed so that a run can be repeated.
- The exit code is 0 after a verdict or a q, 1 if the input ends before the verdict or a self-play
  verdict is wrong, and 2 for a bad command line or a failure to read or write.
