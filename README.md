# The Sphinx Allows Three Lies

Think of a number from 1 to 1,000,000. The sphinx finds it in at most 33 yes-or-no questions, even
if you lie three times, and then tells you which answers were false. No strategy could promise fewer.

    stet build -o tmp/sphinx
    tmp/sphinx

Answer `y` or `n`, or `q` to leave. A question has one or two ranges, and rarely three:

    Question 4 (1,000,000 numbers still stand)
    Is your number any of these?
        187,501 to 437,500
        687,501 to 937,500

A range of several numbers leaves out its upper end if no higher number still stands:

    Question 5 (937,500 numbers still stand)
    Is your number any of these?
        250,001 to 593,750
        875,001 or more

"Or more" takes in every number up to the top, even one that she has ruled out. When she quotes a
question later, it has the form that she asked it in.

For a shorter game, choose the top number and the lies. `--top` may have all of its commas or none.

    tmp/sphinx --top 100 --lies 1

These are the 24 games, with the most questions that she promises in each:

| `--top` | `--lies 0` | 1 | 2 | 3 (the default) |
|-|-|-|-|-|
| 10 | 4 | 7 | 10 | 13 |
| 100 | 7 | 11 | 14 | 17 |
| 1,000 | 10 | 14 | 18 | 21 |
| 10,000 | 14 | 18 | 22 | 25 |
| 100,000 | 17 | 22 | 25 | 29 |
| 1,000,000 (the default) | 20 | 25 | 29 | 33 |

To watch her play against simulated liars, at tens of thousands of games a second on four cores:

    tmp/sphinx self-play
    tmp/sphinx self-play --games 100000 --liar cunning --seed 7
    tmp/sphinx self-play --top 1,000 --lies 2

## How it works
| File | What it does |
|-|-|
| src/rules.stet | Lists the games and their promises, and reads `--top` and `--lies` |
| src/candidates.stet | Keeps the surviving numbers as ranges, each with the lies that it would imply |
| src/weights.stet | Decides how many survivors of each kind to ask about, by Berlekamp's weights |
| src/necklace.stet | Decides which ones, so that the question has few ranges |
| src/game.stet | Asks until one number is left |
| src/voice.stet | Has all that the sphinx says |
| src/liar.stet, src/self_play.stet | Simulate players, and check the verdicts |
| src/proofs/ | Has the longer proofs, none of which runs in a game |

## What's proved
These hold in each of the 24 games, whatever you answer. K is the number of lies that it allows.
- A number from 1 to the top that contradicts at most K answers is never eliminated.
- The ranges agree with checking each number against the transcript. They hold just the numbers that
  contradict at most K answers, each of them once and with its exact count. Her count of the
  numbers that still stand is exact too.
- She gets to a verdict within her promise, as soon as one number is left, and writes it out. Only
  a `q`, or the input or the output giving out, can stop her. Nothing that you type can make her
  panic.
- The number that she names is the only one that contradicts at most K answers. So it's yours, if
  you lied at most K times.
- The answers that she calls false are exactly those that are false of that number.
- The transcript has just the questions that she put to you, in order, each with the reply that she
  read after writing it. No yes or no is lost, and nothing else counts as one.
- No question at all could split the survivors' weight more evenly than the one that she asks. Its
  ranges go from low to high, don't overlap, and never go above the top.
- A range is open-ended just when it holds the highest number that still stands and a lower one, and
  it then goes on to the top. Every other range ends at a number that still stands. Opening a range
  doesn't change the true answer for any number that stands. Showing it as "or more" is only tested.
- The exit code is 2 if a read or a write of standard input or output fails, and 1 if the input ends
  before the verdict. Once self-play's report is written, it's 0 if the tally has every game as won,
  and otherwise 1.

Where those proofs stop:
- That her promise is kept and that no split is more even rest on a list of the 1,240 states that a
  game can reach. Each build checks that list and fails if it's wrong, and the check is proved.
- They end at the text. Turning the rules, a question or a verdict into words, and a typed line into
  a yes, a no or a `q`, is only tested.
- They don't cover running out of memory or stack. A line of input may be of any length, and she
  keeps all of it in memory.
- In self-play her side of the game has the same proofs, but the liars and the tally may still panic.
- They rely on the claims of Stet's own libraries.

## What's only tested
- That no question has more than three ranges. This covers every possible game: test/every_game.stet
  tries both answers in each of the three million distinct positions, and it's proved that games at
  the same position go on alike. That no fewer ranges would give the same share is only tested on
  small rows.
- That the search for cuts, which recurses once for each block of survivors, never has more than 21
  blocks. The same walk covers every game.
- That the screen is true. In each game, a simulated player reads it and keeps notes, and checks
  each question's number, the form of its ranges, the count that still stands, each remark, the
  verdict and the appeal against those. Twelve sample games, in src/screens/, are compared word for
  word.
- That no strategy could promise fewer questions. A test searches all of them, for each game.
- Reading `--top` and `--lies` from the command line: that each allowed value is accepted, and that
  any other is refused with its message. It's proved that once the values have been read, a game
  only starts if all of them spell its top and its lies.
- Reading the number in an appeal, commas and all.
- The exit codes after a verdict, a `q` and a bad command line.
- The greeting, the liars' secrets and tactics, and self-play's scoring, report and speed.
