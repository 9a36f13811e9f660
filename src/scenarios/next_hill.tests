// Moving on to the next hill with n.
import json
import server/scenarios { read_file, remove_file, run_command, write_file }
import ../bots
import ../main { on_machine }
import ./fixtures { old_finished, old_picture }
import ./machine {
  first_file, first_picture, launch, press, quit, screen_text, shows_all, wait_for,
}

test "moving on to the next hill overwrites neither game" with scenarios {
  finished = json.encode(bots.played_out(1, :middle, :quick))
  on_machine(() => {
    process = launch("Mill Rising runs!", save: finished)
    press(process, "\r asdn", "Hill 2")
    press(process, "d\r", "You carry")
    quit(process)

    again = launch("Mill Rising runs!", arguments: "--hill 1")
    press(again, "n", "[Fern Keld]")
    quit(again)
    expect read_file(first_file) == finished
  })
}

test "moving on to a hill that was started again opens its new game" with scenarios {
  on_machine(() => {
    write_file("caves/hill-2.json", json.encode(bots.played_out(2, :middle, :quick)))
    process = launch("Hill 2", save: old_finished)
    process.type_text("rya\r")
    quit(process)
    first = launch("Hill 1", arguments: "--hill 1")
    press(first, "n", "Hill 2 · Round 1 of")
    expect shows_all(first, ["[Alder Well]", "You carry"])
  })
}

test "n does nothing under the help, but moves on while the window is too small" with scenarios {
  on_machine(() => {
    process = launch("Your cave is saved", save: old_finished, picture: old_picture)
    result = screen_text(process)
    process.type_text("pn")
    scenarios.wait(1s)
    expect screen_text(process).contains("Paused")
    process.type_text("\r")
    scenarios.wait(1s)
    expect screen_text(process) == result
    process.resize(70, 20)
    wait_for(process, "waiting for a window")
    process.type_text("n")
    scenarios.wait(1s)
    process.resize(80, 24)
    wait_for(process, "Which spring")
    expect screen_text(process).contains("Hill 2")
    expect read_file(first_file) == old_finished
    expect read_file(first_picture) == old_picture
  })
}

test "a picture whose game was deleted isn't overwritten by a new game" with scenarios {
  on_machine(() => {
    write_file("caves/hill-2.txt", "my cave")
    ended = run_command("--hill 2")
    expect ended.exit_code == 1 and ended.stderr.contains("hill-2.txt")

    process = launch("Mill Rising runs!", save: json.encode(bots.about_to_win()))
    press(process, "n", "Can't move on")
    quit(process)
    expect read_file("caves/hill-2.txt") == "my cave" and read_file("caves/hill-2.json") is none
  })
}

test "\"Can't move on\" hides nothing, and goes five seconds after the last n" with scenarios {
  (presses, meanwhile) = (each(1, 2), each("", "r"))
  on_machine(() => {
    write_file("caves/hill-2.json", "\{")
    process = launch("Your cave is saved", save: old_finished, arguments: "--hill 1")
    for _ in 0..presses {
      process.type_text("n")
      scenarios.wait(4s)
      expect shows_all(process, ["Can't move on: hill-2.json is damaged", "Mill Rising runs."])
      expect shows_all(process, ["n next hill", "r restart", "q quit"])
    }

    process.type_text(meanwhile)
    scenarios.wait(900ms)
    expect screen_text(process).contains("Can't move on")
    scenarios.wait(200ms)
    expect not screen_text(process).contains("Can't move on")
    remove_file("caves/hill-2.json")
    press(process, if meanwhile == "r" { "nn" } else { "n" }, "Which spring")
    expect screen_text(process).contains("Hill 2")
  })
}
