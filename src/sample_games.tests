// The owner's sample games, compared word for word with the screens in screens/.
import server/scenarios { run_command }
import ./main { with_tool }

const screens = embed "screens/"

fn screen(name: Str) -> Text {
  (_, bytes) = screens.first_where(((file, _)) => file == name) else panic("no such screen")
  bytes.utf8_lossy()
}

// Types each letter of `answers` on a line of its own, and then each line of `then`.
fn check_game(name: Str, options: Str, answers: Str, then: [Text]) {
  lines = answers.char_list().map(letter => "{letter}\n") + then.map(line => "{line}\n")
  with_tool(() => {
    played = run_command(options, input: lines.join(""))
    expect played.exit_code == 0 and played.stdout == screen(name)
  })
}

test "a player who only says no is thinking of 1" with scenarios {
  check_game("honest_about_1.txt", "--lies 0", "nnnnnnnnnnnnnnnnnnnn", then: [""])
}

test "a player who only says yes is thinking of the top" with scenarios {
  check_game("honest_about_the_top.txt", "--top 1,000 --lies 0", "yyyyyyyyy", then: [""])
}

test "she catches the one lie that she allows" with scenarios {
  check_game("one_lie_caught.txt", "--top 100 --lies 1", "nyynnyynny", then: [""])
}

test "she catches two lies, and quotes \"or more\" as she asked it" with scenarios {
  check_game("two_lies_caught.txt", "--top 100 --lies 2", "yynnynnnnnnny", then: [""])
}

test "she catches three lies about the top" with scenarios {
  check_game("three_lies_about_the_top.txt", "--top 1,000", "nnnnnnnnynnyynnynnyy", then: [""])
}

test "she catches three lies in the default game" with scenarios {
  check_game("three_lies_in_the_default_game.txt", "", "yyyyynnnnyyynnnyynnnynyynyyyyyyy", then: [
    "",
  ])
}

test "the verdict quotes a question that has three ranges" with scenarios {
  check_game("three_ranges_quoted.txt", "", "nynnnnynyyynnnyyyynnyynnynyynnyy", then: [])
}

test "the player walks away at the fifth question" with scenarios {
  check_game("walks_away.txt", "", "nyny", then: ["q"])
}

test "a reply may have capitals and spaces, and any other is asked for again" with scenarios {
  check_game("untidy_replies.txt", "--top 1000 --top 1,000 --lies=1", "", then: [
    "Yes\r", "maybe", "", " N ", "QUIT",
  ])
}

test "a last line with no end is an answer, and then the input has ended" with scenarios {
  with_tool(() => {
    played = run_command("--top 10 --lies 0", input: "n\ny")
    expect played.exit_code == 1 and played.stderr.contains("ended")
    expect played.stdout == screen("input_ends_early.txt")
  })
}

test "an appeal gives the number that she named" with scenarios {
  check_game("appeal_agrees.txt", "--top 10 --lies 2", "yynnnnyy", then: ["10"])
}

test "an appeal is above the top, and then agrees with her" with scenarios {
  check_game("appeal_too_high_then_agrees.txt", "--top 100 --lies 2", "nyyyynnyynynny", then: [
    "101", "64",
  ])
}

test "an appeal is above the top, and then takes a lie too many" with scenarios {
  check_game("appeal_too_high_then_fails.txt", "--lies 0 --top 10", "yyn", then: ["11", "7"])
}

test "an appeal fails on two open ranges" with scenarios {
  check_game("appeal_quotes_open_ranges.txt", "--top 10 --lies 1", "yynnnn", then: ["4"])
}

test "an appeal fails on an open range and a closed one" with scenarios {
  check_game("appeal_quotes_a_closed_range.txt", "--top 100 --lies 1", "yynnnnnnnnn", then: ["12"])
}

test "an appeal may have a plus, but not a minus or a comma out of place" with scenarios {
  check_game("appeal_with_a_plus.txt", "--top 10 --lies 0", "nyn", then: [
    "8,", "0,008", "-8", "+8",
  ])
}

test "an appeal may have leading zeros" with scenarios {
  check_game("appeal_with_leading_zeros.txt", "--top 10,000", "nynynnynnnyyynnynynyyny", then: [
    "001066",
  ])
}

test "a yes after the verdict doesn't lose the appeal" with scenarios {
  check_game("appeal_after_a_yes.txt", "--top 10 --lies 0", "nyy", then: ["y", "9"])
}

test "a player who lied four times says YES, and then appeals" with scenarios {
  check_game("appeal_shows_a_fourth_lie.txt", "", "nnyyynnnnyyynynyynnnnynyyyyyynnnn", then: [
    "YES", "271,828",
  ])
}

test "a first yes doesn't lose the appeal after other lines either" with scenarios {
  check_game("appeal_after_muddle_and_a_yes.txt", "--top 100 --lies 1", "nyyyynyyyn", then: [
    "wrong", "101", "y", "66",
  ])
}

test "a no after a yes drops the appeal" with scenarios {
  check_game("appeal_dropped_by_a_no.txt", "--top 100 --lies 0", "nyynynn", then: ["y", "n", "3"])
}

test "a second yes drops the appeal, whatever came between" with scenarios {
  check_game("appeal_dropped_by_a_second_yes.txt", "--top 10 --lies 1", "yynnny", then: [
    "yes", "11", "Y", "3",
  ])
}

test "the program ends for a player who says yes to everything" with scenarios {
  check_game("ends_despite_endless_yeses.txt", "--top 10 --lies 0", "yyy", then: [
    "y", "y", "y", "y", "y", "y",
  ])
}
