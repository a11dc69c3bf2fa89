# The Sphinx Allows Three Lies

Think of a number from 1 to 1,000,000. The sphinx finds it in at most 33 yes-or-no questions, even
if you lie three times, and then tells you which answers were false. No strategy could promise fewer.

    stet build -o tmp/sphinx
    tmp/sphinx

Answer `y` or `n`, or `q` to leave. A question has one or two ranges, and rarely three:

    Question 4 (1,000,000 numbers still stand)
    Is your number any of these?
        187,501 to 437,500
        687,501 to 937,500

A range of several numbers leaves out its upper end if no higher number still stands:

    Question 5 (937,500 numbers still stand)
    Is your number any of these?
        250,001 to 593,750
        875,001 or more

"Or more" takes in every number up to the top, even one that she has ruled out. When she quotes a
question later, it has the form that she asked it in.

If you think that her verdict is wrong, type your number, and she shows where you slipped. If you
type `y` there, she asks for the number again. A second `y` ends the program, and so does an empty
line, an `n` or a `q`.

For a shorter game, choose the top number and the lies. `--top` may have all of its commas or none.

    tmp/sphinx --top 100 --lies 1

These are the 24 games, with the most questions that she promises in each:

| `--top` | `--lies 0` | 1 | 2 | 3 (the default) |
|-|-|-|-|-|
| 10 | 4 | 7 | 10 | 13 |
| 100 | 7 | 11 | 14 | 17 |
| 1,000 | 10 | 14 | 18 | 21 |
| 10,000 | 14 | 18 | 22 | 25 |
| 100,000 | 17 | 22 | 25 | 29 |
| 1,000,000 (the default) | 20 | 25 | 29 | 33 |

To watch her play against simulated liars, at tens of thousands of games a second on four cores:

    tmp/sphinx self-play
    tmp/sphinx self-play --games 100,000 --liar cunning --seed 7
    tmp/sphinx self-play --top 1,000 --lies 2

`--games` may have all of its commas or none, and `--seed` takes none.

## How it works
| File | What it does |
|-|-|
| src/rules.stet | Lists the games and their promises, and reads `--top` and `--lies` |
| src/candidates.stet | Keeps the surviving numbers as ranges, each with the lies that it would imply |
| src/weights.stet | Decides how many survivors of each kind to ask about, by Berlekamp's weights |
| src/necklace.stet | Decides which ones, so that the question has few ranges |
| src/game.stet | Asks until one number is left |
| src/voice.stet | Has all that the sphinx says |
| src/liar.stet, src/self_play.stet | Simulate players, and check the verdicts |
| src/proofs/ | Has the longer proofs, none of which runs in a game |

## What's proved
These hold in each of the 24 games, whatever you answer. In a game that allows K lies, a number from
1 to the top *stands* while it contradicts at most K of your answers.
- She never rules out a number that stands.
- Her bookkeeping agrees with checking each number against your answers. It has just the numbers
  that stand, each of them once and with its exact count of lies. Her total of them is exact too.
- She gives her verdict as soon as one number is left, and within the questions that she promised.
  Only a `q`, or the input or the output giving out, can stop her. No reply can make her crash.
- The number that she names is the only one that stands. So it's yours, unless you lied too often.
- The answers that her verdict calls false are exactly those that are false of that number.
- She records just the questions that she put to you, in order, each with the reply that you then
  gave. No yes or no is lost, and nothing else counts as one.
- One yes after the verdict never costs you your appeal. Unless reading or writing fails, she listens
  until she has answered a number of yours, or you drop the appeal. Only an empty line, a no, a `q`,
  a second yes or the end of the input drops it, and she then reads no more.
- Any count from 1 up that fits in a signed 64-bit integer is read as itself for `--games`, with all
  of its commas or none. A value with a comma anywhere else is refused.
- No question could split the weight more evenly than the one that she asks. A standing number's
  weight is how many ways its unused lies could fall among the questions that are left.
- A question's ranges go from low to high, don't overlap, and never go above the top.
- A range is open-ended ("or more") just when it holds the highest standing number and a lower one.
  Every other range ends at a number that stands. Leaving the end open doesn't change the true
  answer for any number that stands.
- The exit code is 2 if reading the input or writing the output fails, and 1 if the input ends before
  the verdict. After self-play's report, it's 0 if every game was scored as won, and otherwise 1.

Where those proofs stop:
- It's proved that she keeps her promise, and that no game takes over 33 questions. That each game's
  promise is the figure in the table above is only tested.
- Her promise and her even splits rest on a list of the 1,240 states that a game can reach. Each
  build checks that list and fails if it's wrong, and the check is proved.
- They end at the text. Putting the rules, a question, a verdict or an appeal into words is only
  tested, "or more" included. So is reading a typed line as a yes, a no or a `q`.
- They don't cover running out of memory or stack. A line of input may be of any length, and she
  keeps all of it in memory.
- In self-play her side of the game has the same proofs, but the liars and scoring may still crash.
- They rely on the claims of Stet's own libraries.

## What's only tested
- That no question has more than three ranges. This covers every possible game: test/every_game.stet
  tries both answers in each of the three million distinct positions, and it's proved that games at
  the same position go on alike. That no fewer ranges would give the same share is only tested on
  small rows.
- That the search for cuts, which recurses once for each block of survivors, never has more than 21
  blocks. The same walk covers every game.
- That the screen is true. In each game, a simulated player reads it and keeps notes, and checks
  each question's number, the form of its ranges, the count that still stands, each remark, the
  verdict and the appeal against those. Eighteen sample games, in src/screens/, are compared word
  for word.
- That no strategy could promise fewer questions. A test searches all of them, for each game.
- Reading `--top` and `--lies` from the command line: that each allowed value is accepted, and that
  any other is refused with its message. It's proved that she then plays the game that was read.
- Finding the last `--games` on the command line, and that the report writes its counts in the form
  that `--games` takes.
- That she accepts each value and each repeat that the help offers.
- Reading the number in an appeal, commas and all, and what she says when she asks for it again.
- That the whole program ends, in each game, if you reply `y` to everything.
- The exit codes after a verdict, a `q` and a bad command line.
- The greeting, the liars' secrets and tactics, and self-play's scoring, report and speed.
