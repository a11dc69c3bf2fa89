# Notes

## Open questions
- Does "a number up to a million" include 0? Here it doesn't. The sphinx asks for a whole number
  from 1 to 1,000,000.
- The spec doesn't say what happens after a fourth lie. The sphinx can't tell such a game from a
  fair one about another number, so it names that other number.

## Rules that must always hold
1. If I lie at most three times, my number is never eliminated.
2. The game always ends, within 33 questions, and if I lied at most three times it names my number.
3. The answers that the sphinx calls false are exactly the ones that were false.
4. The sphinx's ranges say just what I'd find by checking every number against the transcript.
5. Each question splits the survivors' weight as evenly as any question could.
6. I can read a question at a glance, and it means what it says.
