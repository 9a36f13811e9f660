// The options and the terminal. These tests run the real main on a simulated machine, and so do
// those in scenarios/, which has a file for each subject.
import server/scenarios { read_file, run_command }
import ./scenarios/machine { first_file, launch, press, quit, saved_game, screen_text }

pub fn on_machine(scene: fn()) { scenarios.run(main, autostart: false, scene) }

test "q quits and puts the terminal back, and nothing is saved before a spring is chosen"
    with scenarios {
  on_machine(() => {
    process = launch("Which spring")
    quit(process)
    expect not screen_text(process).contains("Limestone") and read_file(first_file) is none
  })
}

test "Ctrl-C isn't a success, but the game is saved" with scenarios {
  on_machine(() => {
    process = launch("Which spring")
    process.type_text("a\r\x03")
    expect process.wait_for_exit(1s) == 130 and saved_game().spring == :west
  })
}

test "after SIGTERM the terminal is put back, and the race carries on where it was" with scenarios {
  on_machine(() => {
    process = launch("Which spring")
    press(process, "\r\rd", "This crack is 3 wide")
    press(process, "  ", "This crack is 5 wide")
    process.signal(:term)
    expect process.wait_for_exit(1s) == 143 and not screen_text(process).contains("Limestone")
    quit(launch("Acid ●●●····  This crack is 5 wide"))
  })
}

test "it says so if there's no terminal" with scenarios {
  on_machine(() => {
    ended = run_command("")
    expect ended.exit_code == 1 and ended.stderr.contains("can't use the terminal")
  })
}

test "it carries on with the highest hill in the folder" with scenarios {
  on_machine(() => {
    for hill in [10, 9] {
      process = launch("Hill {hill}", arguments: "--hill {hill} --folder mine")
      press(process, "\r", "You carry")
      quit(process)
    }

    quit(launch("Hill 10", arguments: "--folder mine"))
    expect run_command("--hill 0").exit_code == 2
  })
}
