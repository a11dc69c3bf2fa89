# The Sphinx Allows Three Lies

Think of a number from 1 to 1,000,000. The sphinx finds it in at most 33 yes-or-no questions, even
if you lie three times, and then tells you which answers were false. No strategy could promise fewer.

    stet build -o tmp/sphinx
    tmp/sphinx

Answer `y` or `n`, or `q` to leave. A question has one or two ranges, and very rarely three:

    Question 4 (1,000,000 numbers still stand)
    Is your number any of these?
        187,501 to 437,500
        687,501 to 937,500

To watch her play against simulated liars, which four cores do at about 75,000 games a second:

    tmp/sphinx self-play
    tmp/sphinx self-play --games 100000 --liar cunning --seed 7

## How it works
| File | What it does |
|-|-|
| src/candidates.stet | Keeps the surviving numbers as ranges, each with the lies that it would imply |
| src/weights.stet | Decides how many survivors of each kind to ask about, by Berlekamp's weights |
| src/necklace.stet | Decides which ones, so that the question has few ranges |
| src/game.stet | Asks until one number is left |
| src/voice.stet | Has all that the sphinx says |
| src/liar.stet, src/self_play.stet | Simulate players, and check the verdicts |

## What's proved
These hold for any record of questions and answers.
- A number that contradicts at most three answers is never eliminated.
- The ranges agree with checking each number against the transcript. They hold just the numbers that
  contradict at most three answers, each of them once and with its exact count.
- When she names a number, it's the only one that contradicts at most three answers. So it's yours,
  if you lied at most three times.
- The answers that she calls false are exactly those that are false of that number.

## What's only tested
- That she always gets to a verdict within 33 questions, that no question has more than three
  ranges, and that none could split the weight more evenly. These tests cover every possible game:
  test/every_game.stet tries both answers in each of the two million distinct positions, and
  src/weights.tests checks that each split is the best.
- That the screen shows the real questions and verdict, and that your replies are recorded as you
  typed them. A simulated player checks those by reading the screen.
- Her remarks, the liars' tactics and the self-play report.
