// Tries both answers to every question, and so covers all the ways that each of the 24 games can
// go.
//
// There are billions of games, but the sphinx's choices depend only on the turn and on the order of
// the survivors' kinds, which are how many answers each contradicts. Games that agree on those go
// on alike, so one of them stands for the rest. That's proved in src/proofs/positions.stet, and
// `game.play` is proved to ask what this walk does.
//
// The limits of three ranges and 21 blocks rest on this walk. Its other checks back up the proofs.
import /src/candidates { Candidates, Run }
import /src/necklace
import /src/question { Question }
import /src/question_builder
import /src/rules { all_rules }
import /src/transcript { Answer }
import /src/weights { Census }

type Walk { seen: Set<List<u32>> = Set(), questions_by_ranges: [Int; 4] = [0; 4] }

fn Walk.visit(edit self, candidates: Candidates) {
  if candidates.sole_survivor() is not none { return }
  if candidates.runs.is_empty() { panic("no number is left") }
  asked = candidates.transcript.size
  rules = candidates.rules
  if asked >= rules.promise() { panic("{asked} questions weren't enough") }

  blocks = question_builder.blocks_of(candidates.runs)
  var position = blocks.map(block => u32(4 * block.size + block.contradictions))
  position.push(u32(asked))
  if not @seen.add(position) { return }

  // The search for cuts recurses once for each block, so this bounds its stack.
  if blocks.size > 21 { panic("a position has {blocks.size} blocks") }

  question = question_builder.next_question(candidates)
  if not (1 <= question.ranges.size <= 3) { panic("a question has {question.ranges.size} ranges") }
  @questions_by_ranges[question.ranges.size] += 1

  share =
    weights.even_share(necklace.census_of(blocks), rules.promise() - asked, rules.lies_allowed)
  if not divide(candidates.runs, question).has(share) { panic("a question misses the even share") }

  for is_yes in [true, false] {
    var next = copy candidates
    next.record(Answer { question, is_yes })
    @visit(next)
  }
}

// Counts the survivors that are inside the question, and those that are outside it.
fn divide(runs: [Run], question: Question) -> [Census; 2] {
  var inside = [0; 4], outside = [0; 4]
  for run in runs {
    overlap = question.ranges.sum(range => {
      max(min(range.last, run.range.last) - max(range.first, run.range.first) + 1, 0)
    })

    inside[run.contradictions] += overlap
    outside[run.contradictions] += run.range.size() - overlap
  }

  [inside, outside]
}

fn main() {
  for rules in all_rules {
    var walk = Walk {}
    walk.visit(Candidates.new(rules))
    Console.print(
      "{rules}: {walk.seen.size} positions, with 1, 2 and 3 ranges: {walk.questions_by_ranges[1..]}"
    )
  }
}
