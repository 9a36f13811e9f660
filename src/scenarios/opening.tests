// Which game a hill opens at, which saves it refuses, and that old ones still open (rule 8).
import json
import server/scenarios { read_file, run_command, start_command, write_file }
import ../bots
import ../game { Game }
import ../main { on_machine }
import ./fixtures { old_after_round_1, old_finished, old_mid_race }
import ./machine { first_file, first_picture, launch, quit, second_file }

test "a file that's only named like a hill's game isn't carried on with" with scenarios {
  on_machine(() => {
    write_file("caves/hill-007.json", json.encode(Game(1, :west)))
    quit(launch("Hill 1 ", save: json.encode(Game(1, :west))))
  })
}

test "a hill opens at its latest game, which gets a picture of its own" with scenarios {
  on_machine(() => {
    write_file(second_file, json.encode(bots.about_to_end(:middle, :idle)))
    quit(launch("The rains have ended", save: old_finished, picture: "my cave"))
    saved = read_file("caves/hill-1-game-2.txt") else panic("there's no picture")
    expect saved.starts_with("Hill 1. The rains have ended")
    expect read_file(first_file) == old_finished and read_file(first_picture) == "my cave"
  })
}

test "games that were saved before there were plans still open" with scenarios {
  (file, shown) = each(
    (old_after_round_1, "38% · 26 to dig"),
    (old_mid_race, "Acid ●●●●"),
    (old_finished, "Mill Rising runs."),
  )
  on_machine(() => quit(launch(shown, save: file)))
}

test "a damaged game is refused, and left as it is" with scenarios {
  (good, bad) = each(
    (`"width":2`, `"width":0`),
    (`"from":0`, `"from":1`),
    (`"hill":1`, `"hill":2`),
    (`"acid":0`, `"acid":99`),
    (`"crack":`, `"crack":9`),
    ("]", ""),
  )
  damaged = json.encode(bots.about_to_win()).replace(good, bad)
  on_machine(() => {
    write_file(first_file, damaged)
    ended = run_command("")
    expect ended.exit_code == 1 and ended.stderr.contains("hill-1.json is damaged")
    expect read_file(first_file) == damaged
  })
}

test "a later game that's damaged, or only a picture, is refused" with scenarios {
  (name, complaint) = each(
    ("hill-1-game-2.json", "hill-1-game-2.json is damaged"),
    ("hill-1-game-2.txt", "hill-1-game-2.txt has no finished game"),
  )
  on_machine(() => {
    write_file(first_file, old_finished)
    write_file("caves/{name}", "my cave")
    ended = run_command("")
    expect ended.exit_code == 1 and ended.stderr.contains(complaint)
    expect read_file("caves/{name}") == "my cave"
  })
}

test "an earlier save that's put back can't be played over its hill's final cave" with scenarios {
  on_machine(() => {
    write_file(first_picture, "my cave")
    write_file(first_file, json.encode(bots.about_to_win()))
    process = start_command("", has_terminal: true)
    scenarios.wait(1s)
    expect read_file(first_picture) == "my cave"
    expect process.exit_code() == 1
  })
}
