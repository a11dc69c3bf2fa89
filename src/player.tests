// A player for the tests, who knows only what's on the screen. They keep their own notes, and check
// what the sphinx says against those, so nothing here may call the code that plays her side.
import server/scenarios { HostProcess, becomes_true, start_command }
import ./rules { Rules }

// The player takes "or more" at its word, as a range that ends here, far above any top.
const no_end = 1_000_000_000

// Reads the numbers on a line as a person would, as a range. Returns none if there aren't any.
fn read_range(line: Str) -> (Int, Int)? {
  ends = line.replace(",", "").replace("?", "").words().filter_map(word => word.to_int())
  (try ends.first(), if line.contains(" or more") { no_end } else { try ends.last() })
}

fn last_question(screen: Str) -> List<(Int, Int)> {
  question = screen.split_text("Is your number").last() else panic("no question")
  question.lines().filter_map(line => read_range(line))
}

fn is_among(ranges: [(Int, Int)], number: Int) -> Bool {
  ranges.any(((first, last)) => first <= number <= last)
}

// A question as the player read it, and what they typed.
pub data Note { ranges: List<(Int, Int)>, said_yes: Bool }

// One number stands for all of those between the same two edges.
fn edges_of(rules: Rules, notes: [Note]) -> List<Int> {
  var edges: List<Int> = [1, rules.top + 1]
  for note in notes {
    for (first, last) in note.ranges { edges.extend([first, last + 1]) }
  }

  edges.filter(edge => edge <= rules.top + 1).sorted()
}

// Item i counts the numbers that contradict i notes.
fn count_survivors(rules: Rules, notes: [Note]) -> [Int; 4] {
  edges = edges_of(rules, notes)
  var counts = [0; 4]
  for at in 1..edges.size {
    lies = count_false(notes, edges[at - 1])
    if lies <= rules.lies_allowed { counts[lies] += edges[at] - edges[at - 1] }
  }

  counts
}

fn highest_standing(rules: Rules, notes: [Note]) -> Int {
  edges_of(rules, notes)
      .map(edge => edge - 1)
      .last_where(number => count_false(notes, number) <= rules.lies_allowed)
    else panic("no number stands")
}

pub fn count_false(notes: [Note], number: Int) -> Int {
  notes.count(note => is_among(note.ranges, number) != note.said_yes)
}

// The nth of these says that the player has told at least n lies.
table accusations(allowed: Int) -> List<Text> {
  0    => []
  1    => ["Your one lie is spent"]
  2    => ["You have lied to me", "Two lies are spent"]
  else => ["You have lied to me", "That is two lies", "Three lies are spent"]
}

// Words from the remark that's due when an answer takes the counts from `before` to `now`.
fn due_remark(rules: Rules, before: [Int; 4], now: [Int; 4]) -> Text? {
  certain = now.find_where(count => count > 0) else panic("no number stands")
  if before[..certain].sum() > 0 { return accusations(rules.lies_allowed)[certain - 1] }

  if now.sum() <= 10 < before.sum() {
    return if certain < rules.lies_allowed { "If you have a lie left" } else { none }
  }

  if now.sum() <= 100 < before.sum() { return "So few." }
  if now.sum() <= 1000 < before.sum() { return "The wind is dropping." }
  if now.sum() <= 10_000 < before.sum() { return "A man from Thebes" }
  if now.sum() <= 100_000 < before.sum() { return "Nine in ten are dust." }
  if now.sum() < before.sum() == rules.top { "the first numbers sink" } else { none }
}

// What she said between the last reply and the next question.
fn last_remark(screen: Str) -> Text {
  screen.split_text("> ").last()?.cut_text("Question ").0.trim() else ""
}

// Says what she should list as false of a number, going by the player's own notes.
pub fn false_notes(notes: [Note], number: Int) -> Text {
  var text = ""
  for at, note in notes {
    if is_among(note.ranges, number) == note.said_yes { continue }
    ranges = note.ranges.map(((first, last)) => {
      if first == last { return first.with_commas() }
      if last == no_end { return "{first.with_commas()} or more" }
      "from {first.with_commas()} to {last.with_commas()}"
    })

    text.add("\n  Question {at + 1}: is it {ranges.join(", or ")}?\n")
    text.add(if note.said_yes { "  You said yes.\n" } else { "  You said no.\n" })
  }

  text
}

// `told` has the numbers of the questions that were answered falsely.
pub data Played { told: List<Int>, notes: List<Note> }

// Plays until the verdict, and checks each heading, question and remark on the way.
pub fn play_to_verdict(
  sphinx: HostProcess,
  secret: Int,
  lie_at: [Int],
  rules: Rules = Rules {},
) -> Played {
  var told = List<Int>(), notes = List<Note>()
  for turn in 1..=rules.promise() + 1 {
    expect becomes_true(1s, () => {
      sphinx.stdout().count("> ") == turn or sphinx.stdout().contains("Your number is")
    })

    screen = sphinx.stdout()
    counts = count_survivors(rules, notes)
    standing = counts.sum()
    expect screen.contains("Your number is") == (standing == 1)
    if standing == 1 { return Played { told, notes } }

    expect screen.lines().last_where(line => line.starts_with("Question "))
      == "Question {turn} ({standing.with_commas()} numbers still stand)"

    // She accuses the player once of each lie that no number could explain away, and never wrongly.
    for at, accusation in accusations(rules.lies_allowed) {
      expect screen.count(accusation) == Int(counts[..at + 1].sum() == 0)
      if screen.contains(accusation) { expect told.size > at }
    }

    if turn > 1 {
      remark = last_remark(screen.trim_suffix("> "))
      match due_remark(rules, count_survivors(rules, notes[..turn - 2]), counts) {
        some(words) => expect remark.contains(words) and remark.lines().size == 1
        none => expect remark == ""
      }
    }

    if lie_at.has(turn) { told.push(turn) }
    ranges = last_question(screen)
    expect 1 <= ranges.size <= 3

    // No number that's shown is above the highest that stands, and that one is only shown alone.
    ceiling = highest_standing(rules, notes)
    for at, (first, last) in ranges {
      if last == no_end {
        expect 1 <= first < ceiling and at == ranges.size - 1
      } else {
        expect 1 <= first <= last < ceiling or first == last == ceiling
      }
    }

    said_yes = is_among(ranges, secret) != lie_at.has(turn)
    notes.push(Note { ranges, said_yes })
    sphinx.type_text(if said_yes { "y\n" } else { "n\n" })
  }

  panic("the game didn't end")
}

pub fn called_false(screen: Str) -> List<Int> {
  screen.lines().filter_map(line => (try line.strip_prefix("  Question ")).cut(':').0.to_int())
}

pub fn start_game(rules: Rules) -> HostProcess {
  start_command("--top {rules.top} --lies {rules.lies_allowed}")
}
