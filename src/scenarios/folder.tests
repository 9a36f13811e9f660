// The folder of saves: who can use it, and what happens if it's a link, or is moved or deleted.
import file_details
import io
import json
import server/scenarios { read_file, run_command, write_file }
import ../game { Game }
import ../main { on_machine }
import ./fixtures { old_after_round_1 }
import ./machine { expect_failed_exit, first_file, launch, press, quit, remove_folder, saved_game }

test "two games can't share a folder" with scenarios {
  on_machine(() => {
    first = launch("Which spring")
    second = run_command("")
    expect second.exit_code == 1 and second.stderr.contains("another game")
    quit(first)
  })
}

test "the folder can be a link" with scenarios {
  on_machine(() => {
    write_file("mine/hill-1.json", old_after_round_1)
    scenarios.main_host().run_function(() => file_details.make_symlink("mine", "caves"))
    process = launch("Round 2 of")
    process.type_text("\t")
    quit(process)
    saved = read_file("mine/hill-1.json") else panic("it has gone")
    expect json.decode_saved<Game>(saved).plan == :water
  })
}

test "a save can't be a link" with scenarios {
  on_machine(() => {
    write_file("mine/hill-1.json", old_after_round_1)
    scenarios.main_host().run_function(() => {
      io.make_folders("caves")
      file_details.make_symlink("../mine/hill-1.json", first_file)
    })

    ended = run_command("")
    expect ended.exit_code == 1 and ended.stderr.contains("symbolic link")
  })
}

test "a game whose folder was moved doesn't save into the one that took its place" with scenarios {
  on_machine(() => {
    first = launch("Which spring")
    press(first, "a\r", "You carry")
    scenarios.main_host().run_function(() => io.rename("caves", "old"))
    second = launch("Which spring")
    press(second, "d\r", "You carry")
    quit(second)
    quit(first)
    expect saved_game().spring == :east
    quit(launch("[Alder Well]", arguments: "--folder old"))
  })
}

test "a folder that's deleted can't be saved to, even if a copy takes its place" with scenarios {
  on_machine(() => {
    process = launch("Round 2 of", save: old_after_round_1)
    remove_folder()
    write_file(first_file, old_after_round_1)
    process.type_text("\tq")
    expect_failed_exit(process)
    expect read_file(first_file) == old_after_round_1
  })
}
