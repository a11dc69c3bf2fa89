// These tests run the real main, and know only what it prints.
import server/scenarios { HostProcess, becomes_true, run_command, start_command }
import ./question { Number }
import ./rules { all_rules }
import ./voice

fn with_tool(scene: fn()) { scenarios.run(main, autostart: false, scene) }

// The player takes "or more" at its word, as a range that ends here, far above any top.
const no_end = 1_000_000_000

// Reads the numbers on a line as a person would, as a range. Returns none if there aren't any.
fn read_range(line: Str) -> (Int, Int)? {
  ends = line.replace(",", "").replace("?", "").words().filter_map(word => word.to_int())
  (try ends.first(), if line.contains(" or more") { no_end } else { try ends.last() })
}

fn last_question(screen: Str) -> List<(Int, Int)> {
  question = screen.split_text("Is your number").last() else panic("no question")
  question.lines().filter_map(line => read_range(line))
}

fn is_among(ranges: [(Int, Int)], number: Int) -> Bool {
  ranges.any(((first, last)) => first <= number <= last)
}

// A question as the player read it, and what they typed.
data Note { ranges: List<(Int, Int)>, said_yes: Bool }

// One number stands for all of those between the same two edges.
fn edges_of(rules: Rules, notes: [Note]) -> List<Int> {
  var edges: List<Int> = [1, rules.top + 1]
  for note in notes {
    for (first, last) in note.ranges { edges.extend([first, last + 1]) }
  }

  edges.filter(edge => edge <= rules.top + 1).sorted()
}

// Item i counts the numbers that contradict i notes.
fn count_survivors(rules: Rules, notes: [Note]) -> [Int; 4] {
  edges = edges_of(rules, notes)
  var counts = [0; 4]
  for at in 1..edges.size {
    lies = count_false(notes, edges[at - 1])
    if lies <= rules.lies { counts[lies] += edges[at] - edges[at - 1] }
  }

  counts
}

fn highest_standing(rules: Rules, notes: [Note]) -> Int {
  edges_of(rules, notes)
      .map(edge => edge - 1)
      .last_where(number => count_false(notes, number) <= rules.lies)
    else panic("no number stands")
}

fn count_false(notes: [Note], number: Int) -> Int {
  notes.count(note => is_among(note.ranges, number) != note.said_yes)
}

// The nth of these says that the player has told at least n lies.
table accusations(allowed: Int) -> List<Text> {
  0    => []
  1    => ["Your one lie is spent"]
  2    => ["You have lied to me", "Two lies are spent"]
  else => ["You have lied to me", "That is two lies", "Three lies are spent"]
}

// Words from the remark that's due when an answer takes the counts from `before` to `now`.
fn due_remark(rules: Rules, before: [Int; 4], now: [Int; 4]) -> Text? {
  certain = now.find_where(count => count > 0) else panic("no number stands")
  if before[..certain].sum() > 0 { return accusations(rules.lies)[certain - 1] }

  if now.sum() <= 10 < before.sum() {
    return if certain < rules.lies { "If you have a lie left" } else { none }
  }

  if now.sum() <= 100 < before.sum() { return "So few." }
  if now.sum() <= 1000 < before.sum() { return "The wind is dropping." }
  if now.sum() <= 10_000 < before.sum() { return "A man from Thebes" }
  if now.sum() <= 100_000 < before.sum() { return "Nine in ten are dust." }
  if now.sum() < before.sum() == rules.top { "the first numbers sink" } else { none }
}

// What she said between the last reply and the next question.
fn last_remark(screen: Str) -> Text {
  screen.split_text("> ").last()?.cut_text("Question ").0.trim() else ""
}

// Says what she should list as false of a number, going by the player's own notes.
fn false_notes(notes: [Note], number: Int) -> Text {
  var text = ""
  for at, note in notes {
    if is_among(note.ranges, number) == note.said_yes { continue }
    ranges = note.ranges.map(((first, last)) => {
      if first == last { return first.with_commas() }
      if last == no_end { return "{first.with_commas()} or more" }
      "from {first.with_commas()} to {last.with_commas()}"
    })

    text.add("\n  Question {at + 1}: is it {ranges.join(", or ")}?\n")
    text.add(if note.said_yes { "  You said yes.\n" } else { "  You said no.\n" })
  }

  text
}

// `told` has the numbers of the questions that were answered falsely.
data Played { told: List<Int>, notes: List<Note> }

// Plays until the verdict, and checks each heading, question and remark on the way.
fn play_to_verdict(
  sphinx: HostProcess,
  secret: Int,
  lie_at: [Int],
  rules: Rules = Rules {},
) -> Played {
  var told = List<Int>(), notes = List<Note>()
  for turn in 1..=rules.promise() + 1 {
    expect becomes_true(1s, () => {
      sphinx.stdout().count("> ") == turn or sphinx.stdout().contains("Your number is")
    })

    screen = sphinx.stdout()
    counts = count_survivors(rules, notes)
    standing = counts.sum()
    expect screen.contains("Your number is") == (standing == 1)
    if standing == 1 { return Played { told, notes } }

    expect screen.lines().last_where(line => line.starts_with("Question "))
      == "Question {turn} ({standing.with_commas()} numbers still stand)"

    // She accuses the player once of each lie that no number could explain away, and never wrongly.
    for at, accusation in accusations(rules.lies) {
      expect screen.count(accusation) == Int(counts[..at + 1].sum() == 0)
      if screen.contains(accusation) { expect told.size > at }
    }

    if turn > 1 {
      remark = last_remark(screen.trim_suffix("> "))
      match due_remark(rules, count_survivors(rules, notes[..turn - 2]), counts) {
        some(words) => expect remark.contains(words) and remark.lines().size == 1
        none => expect remark == ""
      }
    }

    if lie_at.has(turn) { told.push(turn) }
    ranges = last_question(screen)
    expect 1 <= ranges.size <= 3

    // No number that's shown is above the highest that stands, and that one is only shown alone.
    ceiling = highest_standing(rules, notes)
    for at, (first, last) in ranges {
      if last == no_end {
        expect 1 <= first < ceiling and at == ranges.size - 1
      } else {
        expect 1 <= first <= last < ceiling or first == last == ceiling
      }
    }

    said_yes = is_among(ranges, secret) != lie_at.has(turn)
    notes.push(Note { ranges, said_yes })
    sphinx.type_text(if said_yes { "y\n" } else { "n\n" })
  }

  panic("the game didn't end")
}

fn called_false(screen: Str) -> List<Int> {
  screen.lines().filter_map(line => (try line.strip_prefix("  Question ")).cut(':').0.to_int())
}

type Turn = Int where 1 <= it <= 33
type LyingTurns = List<Turn> where it.size <= 3

test "a player who reads the screen is told their number and their lies" (
  secret: Number,
  lie_at: LyingTurns,
) with scenarios {
  with_tool(() => {
    sphinx = start_command("")
    Played { told, notes } = play_to_verdict(sphinx, secret, lie_at.map(turn => Int(turn)))
    sphinx.type_text("\n")
    expect sphinx.wait_for_exit(1s) == 0
    expect sphinx.stdout().contains("Your number is {secret.with_commas()}.\n")
    expect called_false(sphinx.stdout()) == told
    expect sphinx.stdout().contains(
      ["You never lied", "You lied once", "You lied twice", "You lied three times"][told.size]
    )
    expect sphinx.stdout().ends_with("{false_notes(notes, secret)}{voice.invite_appeal}> ")
  })
}

fn start_game(rules: Rules) -> HostProcess {
  start_command("--top {rules.top} --lies {rules.lies}")
}

test "in each game, a player is told their number and their lies, and nothing untrue" (
  drawn: Number,
  lie_at: [Turn; 3],
) with scenarios {
  set_time_limit(120s)
  with_tool(() => {
    for rules in all_rules {
      sphinx = start_game(rules)
      secret = (drawn - 1) % rules.top + 1
      turns = lie_at[..rules.lies].map(turn => (turn - 1) % rules.promise() + 1)
      Played { told, notes } = play_to_verdict(sphinx, secret, turns, rules)
      screen = sphinx.stdout()
      expect screen.contains("Your number is {secret.with_commas()}.\n")
      expect called_false(screen) == told
      expect screen.contains("kept one lie for the road") == (told.size == 2 and rules.lies == 3)
      expect screen.ends_with("{false_notes(notes, secret)}{voice.invite_appeal}> ")

      // An appeal above the top is asked for again, and any other number takes too many lies.
      claimed = secret % rules.top + 1
      sphinx.type_text("{rules.top + 1}\n{claimed}\n")
      expect sphinx.wait_for_exit(1s) == 0
      lies = count_false(notes, claimed)
      times: Text = if lies == 1 { "once" } else { "{lies} times" }
      allowed = ["none", "one", "two", "three"][rules.lies]
      expect lies > rules.lies
      expect sphinx.stdout()
        == screen
          + "Give me a whole number from 1 to {rules.top.with_commas()}, or press Enter.\n> "
          + "\nThen you lied {times}, and the sphinx allows {allowed}:\n"
          + "{false_notes(notes, claimed)}\nShe eats you.\n"
    }
  })
}

test "a player who lied four times is shown all four" with scenarios {
  with_tool(() => {
    sphinx = start_command("")
    Played { told, notes } = play_to_verdict(sphinx, 271_828, [1, 9, 10, 20])
    expect not sphinx.stdout().contains("Your number is 271,828.")

    sphinx.type_text("0\n271,828\n")
    expect sphinx.wait_for_exit(1s) == 0
    (_, some(appeal)) =
      sphinx.stdout().cut_text(voice.not_a_number(1_000_000)) else panic("0 was accepted")
    expect appeal.contains("Then you lied 4 times") and called_false(appeal) == told
    expect appeal.ends_with("three:\n{false_notes(notes, 271_828)}\nShe eats you.\n")
  })
}

test "a question with three ranges is shown whole, and listed whole if the answer was false"
    with scenarios {
  with_tool(() => {
    sphinx = start_command("")
    secret = 337_955
    Played { told, notes } = play_to_verdict(sphinx, secret, [21, 27, 30])
    expect told.any(turn => notes[turn - 1].ranges.size == 3)
    expect sphinx.stdout().contains("Your number is {secret.with_commas()}.\n")
    expect sphinx.stdout().ends_with("{false_notes(notes, secret)}{voice.invite_appeal}> ")
  })
}

test "she doesn't invite a fourth lie after saying that three are spent" with scenarios {
  with_tool(() => {
    sphinx = start_command("")
    _ = play_to_verdict(sphinx, 1000, [1, 2, 3])
    (_, some(later)) =
      sphinx.stdout().cut_text("Three lies are spent") else panic("no third accusation")
    expect not later.contains("If you have a lie left")
  })
}

test "an appeal for any other number is shown all that was false of it" (
  secret: Number,
  claimed: Number,
) with scenarios {
  if claimed == secret { return }
  with_tool(() => {
    sphinx = start_command("")
    notes = play_to_verdict(sphinx, secret, []).notes
    sphinx.type_text("{claimed}\n")
    expect sphinx.wait_for_exit(1s) == 0
    lies = count_false(notes, claimed)
    expect lies > 3
      and sphinx.stdout().ends_with(
        "> \nThen you lied {lies} times, and the sphinx allows three:\n{false_notes(notes, claimed)}\nShe eats you.\n"
      )
  })
}

// Only 1 to 5 stand at the second question, but 9 is "4 or more" all the same.
test "an appeal judges \"or more\" by its words, even for a number that had fallen" with scenarios {
  with_tool(() => {
    first_lie = "\n  Question 1: is it 6 or more?\n  You said no.\n"
    second_lie = "\n  Question 2: is it 4 or more?\n  You said no.\n"
    (typed, expected) = each(
      ("n\ny\nn\n9\n", "once, and the sphinx allows none:\n{first_lie}"),
      ("n\nn\nn\nn\n9\n", "2 times, and the sphinx allows none:\n{first_lie}{second_lie}"),
    )

    screen = run_command("--top 10 --lies 0", input: typed).stdout
    expect screen.contains("(5 numbers still stand)\nIs your number 4 or more?\n")
    expect screen.ends_with("Then you lied {expected}\nShe eats you.\n")
  })
}

test "an appeal with a digit missing after its comma is asked for again" with scenarios {
  with_tool(() => {
    sphinx = start_command("")
    told = play_to_verdict(sphinx, 271_828, [1, 9, 10, 20]).told
    sphinx.type_text("271,82\n271,828\n")
    expect sphinx.wait_for_exit(1s) == 0
    (_, some(appeal)) = sphinx.stdout().cut_text(voice.invite_appeal) else panic("no appeal")
    expect called_false(appeal) == told
  })
}

test "she gives the rules before the first question" with scenarios {
  with_tool(() => {
    (rules, _) = run_command("", input: "q\n").stdout.cut_text("Question 1 ")
    expect rules.contains(
      each(
        "from 1 to 1,000,000,",
        "33 questions at most",
        "lie to me three times",
        "includes both of its ends",
      )
    )
  })
}

test "an appeal may be dropped, or may agree with the verdict" with scenarios {
  with_tool(() => {
    honest_about_1 = "n\n".repeat(28)
    dropped = run_command("", input: honest_about_1 + each("", "\n1\n", "q\n1\n", "n\n1\n"))
    expect dropped.exit_code == 0 and dropped.stdout.ends_with("{voice.invite_appeal}> ")
    agreed = run_command("", input: honest_about_1 + each("1\n", "y\n1\n"))
    expect agreed.stdout.ends_with("That is what I said.\n")
  })
}

test "an appeal asks again once for each line that isn't a number" with scenarios {
  with_tool(() => {
    muddled = each(1, 2)
    played = run_command("", input: "n\n".repeat(28) + "none\n".repeat(muddled) + "1\n")
    again = "Give me a whole number from 1 to 1,000,000, or press Enter.\n> ".repeat(muddled)
    expect played.exit_code == 0
    expect played.stdout.ends_with("{voice.invite_appeal}> {again}\nThat is what I said.\n")
  })
}

// What a player might type after she has named 1, in a game whose top is 10.
type AppealLine = yes | muddled | drops | agrees

const appeal_lines: List<(Text, AppealLine)> = [
  ("y", :yes),
  ("Y", :yes),
  ("yes", :yes),
  (" YeS ", :yes),
  ("wrong", :muddled),
  ("y y", :muddled),
  ("11", :muddled),
  ("", :drops),
  ("No", :drops),
  ("q", :drops),
  ("1", :agrees),
]

// All that she should write after the appeal's first prompt.
fn appeal_screen(lines: [AppealLine]) -> Text {
  again = "Give me a whole number from 1 to 10, or press Enter.\n> "
  for at, line in lines {
    if line is :agrees { return "{again.repeat(at)}\nThat is what I said.\n" }
    if line is :drops or (line is :yes and lines[..at].has(:yes)) { return again.repeat(at) }
  }

  again.repeat(lines.size)
}

type AppealPick = Int where 0 <= it < appeal_lines.size

test "after the verdict, she asks again until she has a number or the appeal is dropped" (
  picks: List<AppealPick>,
) with scenarios {
  with_tool(() => {
    typed = picks.map(pick => "{appeal_lines[pick].0}\n").join("")
    played = run_command("--top 10 --lies 0", input: "n\n".repeat(4) + typed)
    (_, some(appeal)) = played.stdout.cut_text("{voice.invite_appeal}> ") else panic("no appeal")
    expect appeal == appeal_screen(picks.map(pick => appeal_lines[pick].1))
    expect played.exit_code == 0 and played.stderr == ""
  })
}

// The input stays open, so it isn't its end that stops her.
test "in each game, a player who only says yes is asked again once, and then it ends"
    with scenarios {
  with_tool(() => {
    rules = each(all_rules)
    sphinx = start_game(rules)
    sphinx.type_text("y\n".repeat(100))
    expect sphinx.wait_for_exit(1s) == 0
    again = "Give me a whole number from 1 to {rules.top.with_commas()}, or press Enter.\n> "
    expect sphinx.stdout().ends_with("{voice.invite_appeal}> {again}")
  })
}

test "a reply that isn't understood doesn't count as an answer" with scenarios {
  with_tool(() => {
    plain = run_command("", input: "y\n".repeat(33))
    asked = plain.stdout.count("Is your number")
    muddled = run_command("", input: "maybe\n\ny\n".repeat(asked) + "y\n".repeat(33 - asked))
    expect plain.exit_code == 0 and muddled.exit_code == 0
    expect muddled.stdout.replace("> {voice.not_understood}", "") == plain.stdout
  })
}

test "the ways that a game can stop early" with scenarios {
  with_tool(() => {
    quit = run_command("", input: "y\nq\n")
    expect quit.exit_code == 0 and quit.stdout.ends_with(voice.farewell)

    ended = run_command("", input: "y\n")
    expect ended.exit_code == 1 and ended.stderr == "sphinx: the input ended before the game did\n"
    expect not ended.stdout.contains("Your number is")

    expect run_command("--riddle").exit_code == 2
  })
}

test "the exit code is 2 if the screen goes away, at any point in a game" with scenarios {
  with_tool(() => {
    (typed_before, typed_after) = each(
      ("", "n\n"),
      ("", "maybe\n"),
      ("n\n", "q\n"),
      ("n\n".repeat(27), "n\n"),
      ("n\n".repeat(28), "2\n"),
    )

    sphinx = start_command("")
    sphinx.type_text(typed_before)
    expect becomes_true(1s, () => sphinx.stdout().count("> ") == typed_before.count("\n") + 1)
    sphinx.close_output()
    sphinx.type_text(typed_after)
    expect sphinx.wait_for_exit(1s) == 2
    expect sphinx.stderr() == "sphinx: \"standard output\": it's closed\n"
  })
}

test "self-play takes a count, a liar and a seed" with scenarios {
  with_tool(() => {
    played = run_command("self-play --games 20 --liar cunning --seed 5")
    expect played.exit_code == 0
    expect played.stdout.starts_with(
      self_play.report(Rules {}, self_play.run(Rules {}, [:cunning], 20, 5))
    )
    expect played.stdout.ends_with("with --seed 5.\n")

    expect run_command("self-play --games 1").stdout.contains("in 1 of 1 game.")
    expect run_command("self-play --games 0").exit_code == 2
    expect run_command("self-play --liar nobody").exit_code == 2
  })
}

test "a count of games may have all of its commas" with scenarios {
  with_tool(() => {
    (typed, games) = each(("1,000", 1000), ("12,345", 12_345))
    played = run_command("self-play --top 10 --lies 0 --games {typed} --seed 1")
    rules = Rules { top: 10, lies: 0 }
    expect played.stderr == "" and played.exit_code == 0
    expect played.stdout.starts_with(
      self_play.report(rules, self_play.run(rules, Tactic.all, games, 1))
    )
  })
}

test "a count of games with no comma may have a plus or leading zeros" with scenarios {
  with_tool(() => {
    typed = each("+7", "007")
    expect run_command("self-play --games {typed}").stdout.contains("in 7 of 7 games.")
  })
}

test "a bad count of games is refused, and so is a seed with commas" with scenarios {
  with_tool(() => {
    (option, message) = each(
      ("--games 0", "--games must be at least 1"),
      ("--games -1", "--games must be at least 1"),
      ("--games 1e3", "--games has to be an integer"),
      ("--games=", "--games has to be an integer"),
      ("--games 9223372036854775808", "--games is out of range"),
      ("--seed 1,000", "--seed has to be an integer"),
    )

    refused = run_command("self-play {option}")
    expect refused.exit_code == 2 and refused.stdout == ""
    expect refused.stderr == "sphinx: {message} (see --help)\n"
  })
}

test "a count of games with a comma out of place is refused" with scenarios {
  with_tool(() => {
    typed = each("1,00", "1000,000", ",100", "100,", "0,100", "01,000", "+1,000", "1,,000", ",")
    refused = run_command("self-play --games {typed}")
    expect refused.exit_code == 2 and refused.stdout == ""
    expect refused.stderr == "sphinx: --games has to be an integer (see --help)\n"
  })
}

test "self-play takes the last of a repeated count, liar or seed" with scenarios {
  with_tool(() => {
    first = each("3", "1,000", "1,00", "none")
    played = run_command(
      "self-play --games {first} --liar eager --seed 4 --games 20 --liar cunning --seed 5"
    )
    expect played.exit_code == 0
    expect played.stdout.starts_with(
      self_play.report(Rules {}, self_play.run(Rules {}, [:cunning], 20, 5))
    )
    expect played.stdout.ends_with("with --seed 5.\n")
  })
}

test "self-play draws a new seed each time, and sets every liar to play" with scenarios {
  with_tool(() => {
    first = run_command("self-play --games 6").stdout
    second = run_command("self-play --games 6").stdout
    expect first.cut_text("--seed ").1 != second.cut_text("--seed ").1
    seed = first.cut_text("--seed ").1?.trim_suffix(".\n").to_u64() else panic("no seed")
    expect first.starts_with(
      self_play.report(Rules {}, self_play.run(Rules {}, Tactic.all, 6, seed))
    )
  })
}

test "self-play takes the top and the lies, before its name or after it" with scenarios {
  with_tool(() => {
    command = each(
      "self-play --top 1,000 --lies 1",
      "--top 1000 --lies 1 self-play",
      "--lies=1 self-play --top=1000",
    )

    played = run_command("{command} --games 20 --seed 5")
    rules = Rules { top: 1000, lies: 1 }
    expect played.exit_code == 0
    expect played.stdout.starts_with(
      self_play.report(rules, self_play.run(rules, Tactic.all, 20, 5))
    )
  })
}

test "a bad top or number of lies is refused before a game starts" with scenarios {
  with_tool(() => {
    bad_top = "--top has to be 10, 100, 1,000, 10,000, 100,000 or 1,000,000"
    bad_lies = "--lies has to be 0, 1, 2 or 3"
    (command, message) = each(
      ("--top 500", bad_top),
      ("--top -x", bad_top),
      ("--top 500 self-play --top 100", bad_top),
      ("--lies -1", bad_lies),
      ("self-play --top 100 --lies 4", bad_lies),
      ("--top 10 self-play --top 100", "--top was given two different values"),
      ("self-play --top 10 --top 100", "--top was given two different values"),
      ("--lies 1 --lies 2", "--lies was given two different values"),
    )

    refused = run_command(command)
    expect refused.exit_code == 2 and refused.stdout == ""
    expect refused.stderr == "sphinx: {message} (see --help)\n"
  })
}

test "the help gives the values and defaults of the top and the lies, and no more" with scenarios {
  with_tool(() => {
    help = run_command(each("--help", "-h", "help", "self-play --help", "help self-play"))
    (option, about) = each(
      ("--top N", "the highest number: 10, 100, 1,000, 10,000, 100,000 or 1,000,000 (the default)"),
      ("--lies K", "how many lies are allowed: 0, 1, 2 or 3 (the default)"),
    )

    expect help.exit_code == 0
    expect help.stdout.cut_text(option).1?.cut('\n').0.trim() == about
  })
}

// The numbers and the choices that a line of the help names.
fn offered_values(line: Str) -> List<Text> {
  (about, choices) = line.cut_text("one of")
  words = about.words().filter(word => word.bytes.any(byte => byte.is_digit()))
    + (choices else "").words().list()
  words.map(word => "{word.trim_chars(ascii_set("(),"))}")
}

test "she accepts each value and each repeat that the help offers" with scenarios {
  with_tool(() => {
    command = each("", "self-play --games 1")
    help = run_command("{command} --help").stdout
    lines = help.lines().filter(line => line.starts_with("  --"))
    expect not lines.is_empty()
    for line in lines {
      (option, _) = line.trim().cut(' ')
      var offers = offered_values(line).map(value => "{option} {value}")
      expect offers.is_empty() == (option == "--seed")
      if line.contains("repeated") { offers.push(offers.join(" ")) }
      for offer in offers {
        played = run_command("{command} {offer}", input: "q\n")
        expect played.stderr == "" and played.exit_code == 0
      }
    }
  })
}

const screens = embed "screens/"

// Each space in `typed` ends a line, so one at the end leaves an empty line for the appeal.
test "the owner's sample games, word for word" with scenarios {
  with_tool(() => {
    (command, typed, file) = each(
      ("--top 100 --lies 1", "n y y n n y y n n y ", "top_100_lies_1.txt"),
      ("--lies 0 --top 10", "y y n 11 7", "top_10_lies_0.txt"),
      ("--top 100 --lies 2", "n y y y y n n y y n y n n y 101 64", "top_100_lies_2.txt"),
      ("--top 10 --lies 1", "y y n n n n 4", "top_10_lies_1.txt"),
      ("--top 1,000", "n n n n n n n n y n n y y n n y n n y y ", "top_1000_lies_3.txt"),
      ("--lies 0", "n n n n n n n n n n n n n n n n n n n n ", "top_1000000_lies_0.txt"),
      ("--top 100 --lies 2", "y y n n y n n n n n n n y ", "or_more_top_100_lies_2.txt"),
      ("", "n y n y q", "or_more_quit.txt"),
      ("--top 1,000 --lies 0", "y y y y y y y y y ", "or_more_top_1000_lies_0.txt"),
      ("--top 10 --lies 2", "y y n n n n y y 10", "or_more_top_10_lies_2.txt"),
      ("--top 100 --lies 1", "y y n n n n n n n n n 12", "or_more_top_100_lies_1.txt"),
      (
        "",
        "y y y y y n n n n y y y n n n y y n n n y n y y n y y y y y y y ",
        "or_more_default.txt",
      ),
      ("--top 10 --lies 0", "n y y y 9", "yes_top_10_lies_0.txt"),
      (
        "",
        "n n y y y n n n n y y y n y n y y n n n n y n y y y y y y n n n n YES 271,828",
        "yes_default.txt",
      ),
      ("--top 100 --lies 1", "n y y y y n y y y n wrong 101 y 66", "yes_after_other_lines.txt"),
      ("--top 10 --lies 0", "y y y y y y y y y", "yes_to_everything.txt"),
      ("--top 10 --lies 1", "y y n n n y yes 11 Y 3", "yes_twice.txt"),
      ("--top 100 --lies 0", "n y y n y n n y n 3", "yes_then_no.txt"),
    )

    (_, screen) = screens.first_where(((name, _)) => name == file) else panic("no such screen")
    played = run_command(command, input: typed.replace(" ", "\n") + "\n")
    expect played.exit_code == 0 and played.stdout == screen.utf8_lossy()
  })
}
