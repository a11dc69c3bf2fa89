# The Sphinx Allows Three Lies

This is a guessing game for the terminal. Think of a number from 1 to 1,000,000. The sphinx finds it
in at most 33 yes-or-no questions, even if you lie three times, and then tells you which answers were
false.

## Playing
Build the program and run it. Answer each question with `y` or `n`, or type `q` to leave.

    stet build -o tmp/sphinx
    tmp/sphinx

For a shorter game, choose the top number with `--top` and the lies with `--lies`. Here is a whole
game, in which the player thinks of 7 and lies at the second question:

    $ tmp/sphinx --top 10 --lies 1
    The sphinx opens one eye.

    Think of a whole number from 1 to 10, traveler, and keep it to yourself.
    I will ask 7 questions at most. You may lie to me once.
    It will not help you.

    Answer y or n, or q to walk away. A range includes both of its ends.

    Question 1 (10 numbers still stand)
    Is your number 6 or more?
    > y

    Question 2 (10 numbers still stand)
    Is your number 8 or more?
    > y

    Somewhere in the desert, the first numbers sink into the sand.

    Question 3 (5 numbers still stand)
    Is your number 9 or more?
    > n

    Question 4 (5 numbers still stand)
    Is your number from 8 to 9?
    > n

    She smiles. Your one lie is spent, traveler. Only the truth is left to you.

    Question 5 (4 numbers still stand)
    Is your number 8 or more?
    > n

    Question 6 (2 numbers still stand)
    Is your number 7?
    > y

    The sphinx opens her other eye.

    Your number is 7.
    You lied once, and hoped that I would not notice:

      Question 2: is it 8 or more?
      You said yes.

    If you say that I am wrong, tell me your number. If not, press Enter.
    >

That last prompt is your appeal. If you lied too often, she will have named the one number that fits
your answers, and it won't be yours. Type your number, and she shows where you slipped. If you type
`y` there, she asks for the number again. A second `y` ends the program, and so does an empty line,
an `n`, a `q` or the end of the input.

In a longer game, a question often has two ranges, and rarely three:

    Question 5 (937,500 numbers still stand)
    Is your number any of these?
        250,001 to 593,750
        875,001 or more

A range of several numbers leaves out its upper end if no higher number still stands. "Or more"
takes in every number up to the top, even one that she has ruled out. When she quotes a question
later, it has the form that she asked it in.

You can choose any of these 24 games, and `--top` may have all of its commas or none. The table has
the most questions that she promises to ask in each. No strategy could promise fewer.

| `--top` | `--lies 0` | 1 | 2 | 3 (the default) |
|-|-|-|-|-|
| 10 | 4 | 7 | 10 | 13 |
| 100 | 7 | 11 | 14 | 17 |
| 1,000 | 10 | 14 | 18 | 21 |
| 10,000 | 14 | 18 | 22 | 25 |
| 100,000 | 17 | 22 | 25 | 29 |
| 1,000,000 (the default) | 20 | 25 | 29 | 33 |

## Self-play
She can also play against simulated liars, at tens of thousands of games a second on four cores, and
report how she did. `--games` may have all of its commas or none, and `--seed` takes none.

    tmp/sphinx self-play
    tmp/sphinx self-play --games 100,000 --liar cunning --seed 7
    tmp/sphinx self-play --top 1,000 --lies 2

## What's proved
`stet prove` shows that these hold in each of the 24 games, whatever you answer. In a game that
allows K lies, a number from 1 to the top *stands* while it contradicts at most K of your answers.

### The promises in SPEC.md
- She never rules out a number that stands.
- She gives her verdict as soon as one number is left, and within the questions that she promised.
  Only a `q`, or the input or the output giving out, can stop her. No reply can make her crash.
- The number that she names is the only one that stands. So it's yours, unless you lied too often.
- The answers that her verdict calls false are exactly those that are false of that number.
- Her bookkeeping agrees with checking each number against your answers. It has just the numbers
  that stand, each of them once and with its exact count of lies. Her total of them is exact too.
- No question could split the weight more evenly than the one that she asks. A standing number's
  weight is how many ways its unused lies could fall among the questions that are left.

### The form of a question
- A question's ranges go from low to high, don't overlap, and never go above the top.
- A range is open-ended ("or more") just when it holds the highest standing number and a lower one.
  Every other range ends at a number that stands. Leaving the end open doesn't change the true
  answer for any number that stands.

### Your replies and your appeal
- She records just the questions that she put to you, in order, each with the reply that you then
  gave. No yes or no is lost, and nothing else counts as one.
- One yes after the verdict never costs you your appeal. Unless reading or writing fails, she listens
  until she has answered a number of yours, or you drop the appeal. Only an empty line, a no, a `q`,
  a second yes or the end of the input drops it, and she then reads no more.

### The command line and the exit code
- She plays the game that was read from `--top` and `--lies`.
- Any count from 1 up that fits in a signed 64-bit integer is read as itself for `--games`, with all
  of its commas or none. A value with a comma anywhere else is refused.
- The exit code is 2 if reading the input or writing the output fails, and 1 if the input ends before
  the verdict. After self-play's report, it's 0 if every game was scored as won, and otherwise 1.

### Where the proofs stop
- It's proved that she keeps her promise, and that no game takes over 33 questions. That each game's
  promise is the figure in the table above is only tested.
- Her promise and her even splits rest on a list of the 1,240 states that a game can reach. Each
  build checks that list and fails if it's wrong, and the check is proved.
- The proofs end at the text. Putting the rules, a question, a verdict or an appeal into words is
  only tested, "or more" included. So is reading a typed line as a yes, a no or a `q`.
- They don't cover running out of memory or stack. A line of input may be of any length, and she
  keeps all of it in memory.
- In self-play her side of the game has the same proofs, but the liars and scoring may still crash.
- They rely on the claims of Stet's own libraries.

## What's only tested
`stet test --scripts` checks these, but nothing proves them.

### Her strategy
- No strategy could promise fewer questions. A test searches all of them, for each game.
- No question has more than three ranges. This covers every possible game: test/every_game.stet
  tries both answers in each of the three million distinct positions, and it's proved that games at
  the same position go on alike. That no fewer ranges would give the same share is only tested on
  small rows.
- The search for cuts, which recurses once for each block of survivors, never has more than 21
  blocks. The same walk covers every game.

### What she says
- The screen is true. In each game, a simulated player reads it and keeps notes, and checks each
  question's number, the form of its ranges, the count that still stands, each remark, the verdict
  and the appeal against those. The sample games in src/screens/ are compared word for word,
  greeting and all.
- She reads the number in an appeal, with its commas or without, and asks again for a bad one.
- The whole program ends, in each game, if you reply `y` to everything.

### The command line and self-play
- She accepts each allowed value of `--top` and `--lies`, and refuses any other with its message.
- She accepts each value and each repeat that the help offers.
- She takes the last `--games`, and her report writes its counts in the form that `--games` takes.
- The exit code is 0 after a verdict or a `q`, and 2 for a bad command line.
- The liars draw their secrets and follow their tactics as they should, and self-play scores and
  reports thousands of games in seconds.

## How it works
A number that stands is a *survivor*, and its *kind* is how many of your answers it contradicts.

| File | What it does |
|-|-|
| src/main.stet | Starts what the command line asked for, and chooses the exit code |
| src/command_line.stet | Reads the options, and words the help and the refusals |
| src/numerals.stet | Reads a typed number, with all of its commas or none |
| src/rules.stet | Lists the games and their promises |
| src/conversation.stet | Plays with a person, from the greeting to the appeal |
| src/voice.stet | Has all that the sphinx says to a player, and the replies that she understands |
| src/game.stet | Asks until one number is left, and gives the verdict |
| src/question.stet | Defines a range, and a question as a list of them |
| src/transcript.stet | Defines an answer, and finds those that are false of a number |
| src/candidates.stet | Keeps the survivors as ranges, each of one kind |
| src/question_builder.stet | Builds the next question from the survivors, using the next two files |
| src/weights.stet | Decides how many survivors of each kind to ask about, by Berlekamp's weights |
| src/necklace.stet | Decides which ones, so that the question has few ranges |
| src/liar.stet, src/self_play.stet | Simulate players, and check the verdicts |
| src/proofs/ | Has the longer proofs, none of which runs in a game |

Each file's tests are beside it, in a .tests file. src/player.tests has the simulated player who
reads the screen, and src/appeal.tests and src/sample_games.tests run the whole program. The scripts
in test/ try the built program, and walk through every possible game.
