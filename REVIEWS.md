# Reviews

## 2027-01-06, at 1d2cf27
No bug found.

### What I tried
All of it was on the built program.
- 24,560 games by a player of my own, which reads only the screen and counts the lies for every
  number. It played 500 of each of the 24 games: lies first, last and at random, a lie too many,
  random replies, and secrets at the ends and the middle. It also gave every string of replies in
  the seven games of 13 questions or fewer. The counts, ranges, "or more", padding, accusations,
  verdicts, quoted questions and appeals were all right, and she always kept her promise.
- The ticket's six cases, the six changed ones, and the two older ones that still apply. All match.
- Replies with capitals, tabs, CR LF, a NUL or bad UTF-8, and empty ones. Appeals with a sign, leading
  zeros, a misplaced comma, 23 digits, 0, and one more than the top.
- 25 odd command lines, with repeats, missing values, and options on both sides of `self-play`.
- Closed input and output, input that doesn't block, and the program piped into itself. At a
  terminal: Ctrl-C, Ctrl-D, stopping and resuming, and 70 seconds without a reply.
- Self-play: 30,000 of each game, and a million of the default, which took 29 s. She won them all.
  A seed gave the same report on one core as on four.

### For the owner to decide
README.md or NOTES.md names each of these, so none is a bug.
- **A `y` after the verdict loses the appeal.** With `--top 10 --lies 0`, reply `n`, `y`, `y`. She says
  "If you say that I am wrong, tell me your number." A player who replies `y`, meaning that she's
  wrong, is back at the shell without a word, and has to play again to appeal. Should she ask once
  more?
- **The open question in NOTES.md is as described.** In that same game, an appeal for 9 lists
  questions 1 and 3, and not the yes to "4 or more". That's true to the words that she asked, so I'd
  keep it, though the ticket says that all else on the screen stays the same.
- **A line of input has no limit.** One of 1 MB took 0.6 s, one of 20 MB took 12 s, and one of 500 MB
  took over five minutes. Each was read correctly. Nobody types those, but a large file with no
  line ends, piped in by mistake, would look like a hang.

## 2027-01-06, second review, at b42bb37
No bug found.

### What I tried
I looked where the first review didn't, using the built program.
- The ticket's "must hold", against a build of 45ff048, from before "or more". In 7,200 games of
  random replies, 300 of each of the 24, only the wording of the ranges differed. Self-play's results
  were the same for three seeds in each game. 100,000 games took 2.6 to 2.8 s on both builds.
- Every string of replies in the 14 games of 18 questions or fewer: 492,716 plays, each checked
  against my own count of every number's lies. The counts, "or more", verdicts and quoted questions
  were right, and each remark came just when NOTES.md says. In 247 small positions that had several
  ranges, brute force found no way to ask about the same share in fewer.
- Self-play's figures. For each liar in those 14 games, I worked out the exact mean lies, mean
  questions and longest game. Reports of 600,000 games had the same longest games, and means within
  0.01.
- That no strategy could promise fewer. Counting the strings of answers settles 22 of the games, and
  a search of my own settles the other two, which have a top of 10 and two or three lies.
- Self-play's edges: fewer games than liars, 12 million games, the largest seed and one past it, and
  repeating a run from its printed seed. Memory stayed within 14 MB for 500,000 games.
- Two games that read in turn from one file, and from one pipe. Neither took the other's replies.
  Also a byte-order mark, a last line with no end, an empty environment, and appeals such as `0x9`
  and `1e1`. At a terminal: a whole game pasted at once, a backspace, and hanging up mid-game.

### For the owner to decide
Neither is a bug, and each ends in a clear refusal. The first review's three points still stand.
- **`--help` says that `--top` and `--lies` "can be repeated".** That's so only with the same value:
  `--top 10 --top 100` is refused, as the ticket wants. Should the help say so?
- **`self-play --games 1,000` is refused,** with "--games has to be an integer". Yet `--top 1,000` is
  accepted, and the report writes its count of games with commas. Should `--games` take them too?
