// These tests run the real main on a simulated machine.
import server/scenarios { becomes_true, run_command, start_command }

fn with_game(scene: fn()) { scenarios.run(main, autostart: false, scene) }

test "piped lines are printed as speech, and the end of input turns back" with scenarios {
  with_game(() => {
    run = run_command("", input: "Give me some slack\r\n")
    expect run.exit_code == 0 and run.stderr == ""
    expect run.stdout.contains("  You:  Give me some slack\n  Ines: Paying out.")
    expect run.stdout.ends_with("next year.\n")
  })
}

test "at a terminal, the prompt shows the allowance, and each line is answered" with scenarios {
  with_game(() => {
    game = start_command("", has_terminal: true)
    expect becomes_true(1s, () => game.terminal_output().ends_with("You [14]: "))
    game.type_text("Give me some slack\n")
    expect becomes_true(1s, () => game.terminal_output().contains("Ines: Paying out."))
    expect not game.terminal_output().contains("You:")
    game.close_input()
    expect game.wait_for_exit(1s) == 0
  })
}

test "at a terminal, the prompt asks for a number while she waits for one" with scenarios {
  with_game(() => {
    game = start_command("", has_terminal: true)
    game.type_text("Give me some slack\n")
    expect becomes_true(1s, () => game.terminal_output().ends_with("Do [1-6]: "))
    game.type_text("2\n")
    expect becomes_true(1s, () => game.terminal_output().ends_with("You [14]: "))
    game.close_input()
    expect game.wait_for_exit(1s) == 0
  })
}

test "it takes no arguments" with scenarios {
  with_game(() => {
    expect run_command("--help").stdout.contains("usage")
    expect run_command("summit").exit_code == 2
  })
}
