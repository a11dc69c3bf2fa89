// How the program ends.
import server/scenarios { becomes_true, run_command, start_command }
import ./voice

// Inside the scene, a test can run the real main, and knows only what it prints.
pub fn with_tool(scene: fn()) { scenarios.run(main, autostart: false, scene) }

test "the ways that a game can stop early" with scenarios {
  with_tool(() => {
    quit = run_command("", input: "y\nq\n")
    expect quit.exit_code == 0 and quit.stdout.ends_with(voice.farewell)

    ended = run_command("", input: "y\n")
    expect ended.exit_code == 1 and ended.stderr == "sphinx: the input ended before the game did\n"
    expect not ended.stdout.contains("Your number is")

    expect run_command("--riddle").exit_code == 2
  })
}

test "the exit code is 2 if the screen goes away, at any point in a game" with scenarios {
  with_tool(() => {
    (typed_before, typed_after) = each(
      ("", "n\n"),
      ("", "maybe\n"),
      ("n\n", "q\n"),
      ("n\n".repeat(27), "n\n"),
      ("n\n".repeat(28), "2\n"),
    )

    sphinx = start_command("")
    sphinx.type_text(typed_before)
    expect becomes_true(1s, () => sphinx.stdout().count("> ") == typed_before.count("\n") + 1)
    sphinx.close_output()
    sphinx.type_text(typed_after)
    expect sphinx.wait_for_exit(1s) == 2
    expect sphinx.stderr() == "sphinx: \"standard output\": it's closed\n"
  })
}
