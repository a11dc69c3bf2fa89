// The owner's sample games, compared word for word with the screens in screens/.
import server/scenarios { run_command }
import ./main { with_tool }

const screens = embed "screens/"

// Each space in `typed` ends a line, so one at the end leaves an empty line for the appeal.
test "the owner's sample games, word for word" with scenarios {
  with_tool(() => {
    (command, typed, file) = each(
      ("--top 100 --lies 1", "n y y n n y y n n y ", "top_100_lies_1.txt"),
      ("--lies 0 --top 10", "y y n 11 7", "top_10_lies_0.txt"),
      ("--top 100 --lies 2", "n y y y y n n y y n y n n y 101 64", "top_100_lies_2.txt"),
      ("--top 10 --lies 1", "y y n n n n 4", "top_10_lies_1.txt"),
      ("--top 1,000", "n n n n n n n n y n n y y n n y n n y y ", "top_1000_lies_3.txt"),
      ("--lies 0", "n n n n n n n n n n n n n n n n n n n n ", "top_1000000_lies_0.txt"),
      ("--top 100 --lies 2", "y y n n y n n n n n n n y ", "or_more_top_100_lies_2.txt"),
      ("", "n y n y q", "or_more_quit.txt"),
      ("--top 1,000 --lies 0", "y y y y y y y y y ", "or_more_top_1000_lies_0.txt"),
      ("--top 10 --lies 2", "y y n n n n y y 10", "or_more_top_10_lies_2.txt"),
      ("--top 100 --lies 1", "y y n n n n n n n n n 12", "or_more_top_100_lies_1.txt"),
      (
        "",
        "y y y y y n n n n y y y n n n y y n n n y n y y n y y y y y y y ",
        "or_more_default.txt",
      ),
      ("--top 10 --lies 0", "n y y y 9", "yes_top_10_lies_0.txt"),
      (
        "",
        "n n y y y n n n n y y y n y n y y n n n n y n y y y y y y n n n n YES 271,828",
        "yes_default.txt",
      ),
      ("--top 100 --lies 1", "n y y y y n y y y n wrong 101 y 66", "yes_after_other_lines.txt"),
      ("--top 10 --lies 0", "y y y y y y y y y", "yes_to_everything.txt"),
      ("--top 10 --lies 1", "y y n n n y yes 11 Y 3", "yes_twice.txt"),
      ("--top 100 --lies 0", "n y y n y n n y n 3", "yes_then_no.txt"),
    )

    (_, screen) = screens.first_where(((name, _)) => name == file) else panic("no such screen")
    played = run_command(command, input: typed.replace(" ", "\n") + "\n")
    expect played.exit_code == 0 and played.stdout == screen.utf8_lossy()
  })
}
