// What the keys do and what the screen says, where that takes the whole program to show.
import json
import server/scenarios { set_disk_fault }
import ../bots
import ../main { on_machine }
import ../samples { first_round_keys, restart_question, round_2_gauges }
import ./fixtures { old_after_round_1, old_finished, old_mid_race, old_picture }
import ./machine {
  launch, play_first_round, play_round, press, quit, saved_game, screen_text, shows_all,
  status_line, wait_for,
}

test "capital letters do nothing, even at the question" with scenarios {
  on_machine(() => {
    process = launch("Your cave is saved", save: old_finished, picture: old_picture)
    result = screen_text(process)
    for key in ["N", "R", "P", "Q"] {
      process.type_text(key)
      scenarios.wait(1s)
      expect screen_text(process) == result and process.exit_code() is none
    }

    press(process, "r", restart_question)
    asking = screen_text(process)
    process.type_text("Y")
    scenarios.wait(1s)
    expect screen_text(process) == asking
  })
}

test "at a sinkhole with no route, the prompt says that no turn reaches the spring" with scenarios {
  on_machine(() => {
    process = launch("Which spring")
    press(process, "a\rdddd\r", "At the sinkhole.")
    expect status_line(process)
      == "Acid ●●●●●·· At the sinkhole. Choose a turn! None reaches your spring."
  })
}

test "Space stops at a crack that's 9 wide, and says to save the acid" with scenarios {
  on_machine(() => {
    process = launch("Round 2 of", save: old_after_round_1)
    press(process, "\r\x1b[C      ", "This crack is 9 wide.")
    expect status_line(process) == "Acid ●······ This crack is 9 wide."
    press(process, " ", "wide open")
    expect status_line(process)
      == "Acid ●······ This crack is 9 wide. This passage is wide open. Save your acid."
  })
}

test "while a rival is still falling, the player is told where they came out" with scenarios {
  on_machine(() => {
    process = launch("Which spring")
    press(process, "\r\r", "At the sinkhole.")
    for key in first_round_keys.chars {
      wait_for(process, "Choose a turn!", limit: 3s)
      process.type_text("{key}")
      scenarios.wait(500ms)
    }

    wait_for(process, "Out at")
    expect status_line(process) == "Acid ●●●●●·· Out at Mill Rising."
  })
}

test "the plan is kept on quitting, and the next hill starts on the cave plan" with scenarios {
  on_machine(() => {
    process = launch("Cave plan", save: old_mid_race)
    press(process, "\t", "Water plan")
    quit(process)
    quit(launch("Water plan"))

    var ending = bots.about_to_win()
    ending.switch_plan()
    press(launch("Your cave is saved", save: json.encode(ending)), "n\r", "Cave plan")
  })
}

test "what the round did, and the plan, are still there on reopening" with scenarios {
  on_machine(() => {
    process = launch("Which spring")
    press(process, "\r", "You carry")
    play_first_round(process)
    press(process, "\t", "Water plan")
    quit(process)
    screen = screen_text(launch("Water plan"))
    for gauge in round_2_gauges { expect screen.contains(gauge) }
  })
}

test "a game from before there were plans shows no changes until its next round ends"
    with scenarios {
  file = each(old_after_round_1, old_mid_race)
  on_machine(() => {
    process = launch("Cave plan", save: file)
    expect not screen_text(process).contains("% (")
    play_round(process, 2)
    expect screen_text(process).count("% (") == 3
  })
}

test "\"Not saved\" hides nothing, and stays until a save works" with scenarios {
  on_machine(() => {
    set_disk_fault(:full)
    process = launch("Round 2 of", save: old_after_round_1)
    keys = Text(screen_text(process).lines()[23])
    play_round(process, 2)
    scenarios.wait(10s)
    expect shows_all(process, [
      "Not saved: \"caves/hill-1.json\": the disk is full",
      "You carry",
      keys,
    ])
    expect shows_all(process, ["Alder Well", "[Mill Rising]", "Fern Keld"])
    expect screen_text(process).count("to dig") >= 3
    set_disk_fault(:ok)
    scenarios.wait(1s)
    expect saved_game().rounds_played == 2 and not screen_text(process).contains("Not saved")
  })
}
