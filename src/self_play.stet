// Plays many games against simulated liars, on all cores, and checks every verdict.
import parallel
import random
import ./game { Verdict }
import ./liar { Liar, Tactic }
import ./rules { Rules }

// The games are dealt into this many batches, so memory doesn't grow with their number.
const batch_count = 64

pub data Tally {
  games: Int = 0,
  won: Int = 0,  // The verdict had the liar's number, and exactly its lies.
  lies_told: Int = 0,
  questions: Int = 0,
  longest_game: Int = 0,
}

fn Tally.add(edit self, other: Tally) {
  @games += other.games
  @won += other.won
  @lies_told += other.lies_told
  @questions += other.questions
  @longest_game = max(@longest_game, other.longest_game)
}

fn score(verdict: Verdict, liar: Liar) -> Tally {
  Tally {
    games: 1,
    won: Int(verdict.number == liar.secret and verdict.lie_positions == liar.lie_positions),
    lies_told: liar.lie_positions.size,
    questions: verdict.transcript.size,
    longest_game: verdict.transcript.size,
  }
}

// Each game has its own random numbers, so the results don't depend on which core plays it.
fn draw_liar(rules: Rules, tactic: Tactic, seed: u64, game_index: Int) -> Liar {
  var rng = random.stream(seed, game_index)
  secret = rng.between(1, rules.top)
  Liar.new(rules, tactic, secret, rng)
}

fn play_one(rules: Rules, tactic: Tactic, seed: u64, game_index: Int) -> Tally {
  claim terminates

  var liar = draw_liar(rules, tactic, seed, game_index)
  verdict = game.play(rules, (question, candidates) => liar.answer(question, candidates.runs))
  score(verdict, liar)
}

pub data Outcome { tactic: Tactic, tally: Tally }

// The tactics take turns until there have been that many games in all.
pub fn run(rules: Rules, tactics: [Tactic], games: Int, seed: u64) -> List<Outcome> {
  require tactics.size > 0

  batches = parallel.map(List.filled_by(batch_count, batch => batch), batch => {
    var tallies = List.filled(tactics.size, Tally {})
    for index in batch..games by batch_count {
      turn = index % tactics.size
      tallies[turn].add(play_one(rules, tactics[turn], seed, index))
    }

    tallies
  })

  List.filled_by(tactics.size, turn => {
    var tally = Tally {}
    for tallies in batches { tally.add(tallies[turn]) }
    Outcome { tactic: tactics[turn], tally }
  })
}

pub fn total(outcomes: [Outcome]) -> Tally {
  var tally = Tally {}
  for outcome in outcomes { tally.add(outcome.tally) }
  tally
}

pub fn report(rules: Rules, outcomes: [Outcome]) -> Text {
  var text = heading(rules) + row("liar", "habit", ["games", "won", "lies", "questions", "most"])
  for outcome in outcomes {
    tally = outcome.tally
    if tally.games == 0 { continue }
    mean = F64(tally.questions) / F64(tally.games)
    text.add(row(outcome.tactic.name, outcome.tactic.habit, [
      tally.games.with_commas(),
      tally.won.with_commas(),
      (F64(tally.lies_told) / F64(tally.games)).to_fixed(2),
      mean.to_fixed(2),
      "{tally.longest_game}",
    ]))
  }

  sum = total(outcomes)
  "{text}\nThe sphinx named the number and every lie in {sum.won.with_commas()} of "
    + "{sum.games.with_noun("game", "games")}.\n"
}

// The default game goes without saying.
fn heading(rules: Rules) -> Text {
  if rules == Rules {} { return "" }
  "The game: a number from 1 to {rules.top.with_commas()}, "
    + "with {rules.lies_allowed.with_noun("lie", "lies")} allowed.\n\n"
}

fn row(name: Str, habit: Str, figures: [Text; 5]) -> Text {
  widths = [9, 9, 5, 10, 5]
  var line = name.pad_end(9) + habit.pad_end(25)
  for column, figure in figures { line.add(" {figure.pad_start(widths[column])}") }
  line + "\n"
}
