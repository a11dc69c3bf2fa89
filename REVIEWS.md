# Reviews

## 2027-01-06, at 1d2cf27
No bug found.

### What I tried
All of it was on the built program.
- 24,560 games by a player of my own, which reads only the screen and counts the lies for every
  number. It played 500 of each of the 24 games: lies first, last and at random, a lie too many,
  random replies, and secrets at the ends and the middle. It also gave every string of replies in
  the seven games of 13 questions or fewer. The counts, ranges, "or more", padding, accusations,
  verdicts, quoted questions and appeals were all right, and she always kept her promise.
- The ticket's six cases, the six changed ones, and the two older ones that still apply. All match.
- Replies with capitals, tabs, CR LF, a NUL or bad UTF-8, and empty ones. Appeals with a sign, leading
  zeros, a misplaced comma, 23 digits, 0, and one more than the top.
- 25 odd command lines, with repeats, missing values, and options on both sides of `self-play`.
- Closed input and output, input that doesn't block, and the program piped into itself. At a
  terminal: Ctrl-C, Ctrl-D, stopping and resuming, and 70 seconds without a reply.
- Self-play: 30,000 of each game, and a million of the default, which took 29 s. She won them all.
  A seed gave the same report on one core as on four.

### For the owner to decide
README.md or NOTES.md names each of these, so none is a bug.
- **A `y` after the verdict loses the appeal.** With `--top 10 --lies 0`, reply `n`, `y`, `y`. She says
  "If you say that I am wrong, tell me your number." A player who replies `y`, meaning that she's
  wrong, is back at the shell without a word, and has to play again to appeal. Should she ask once
  more?
- **The open question in NOTES.md is as described.** In that same game, an appeal for 9 lists
  questions 1 and 3, and not the yes to "4 or more". That's true to the words that she asked, so I'd
  keep it, though the ticket says that all else on the screen stays the same.
- **A line of input has no limit.** One of 1 MB took 0.6 s, one of 20 MB took 12 s, and one of 500 MB
  took over five minutes. Each was read correctly. Nobody types those, but a large file with no
  line ends, piped in by mistake, would look like a hang.
