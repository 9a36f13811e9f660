// Starting a hill again with r and y (rules 13 to 15), and what becomes of the old game.
import json
import server/scenarios { becomes_true, read_file, remove_file, set_disk_fault, write_file }
import ../bots { Bot }
import ../game { Game }
import ../lattice { Spring }
import ../main { on_machine }
import ../readers { forecasts }
import ../samples { fresh_gauges, restart_question, round_2_gauges }
import ./fixtures { after_round_1, old_after_round_1, old_finished, old_picture }
import ./machine {
  first_file, first_picture, is_picture_of, launch, play_first_round, press, quit, saved_game,
  screen_text, second_file, shows_all, wait_for,
}

test "the question says what will become of the old game" with scenarios {
  on_machine(() => {
    finished = launch("Your cave is saved", save: old_finished, picture: old_picture)
    press(finished, "r", "Your finished cave will be kept.")
    quit(finished)
    remove_file(first_picture)
    press(launch("Round 2 of", save: old_after_round_1), "r", "The new game will replace this one.")
  })
}

test "saying no changes neither the screen nor the save, and doesn't move on to the next hill"
    with scenarios {
  (file, no) = (each(old_after_round_1, old_finished), each("n", "\x1b"))
  on_machine(() => {
    process = launch("Hill 1", save: file)
    scenarios.wait(1s)
    (before, saved) = (screen_text(process), read_file(first_file))
    press(process, "r", restart_question)
    process.type_text("\r\t\x1b[Cp")
    scenarios.wait(1s)
    expect screen_text(process).contains(restart_question)
    for key in [no, "y"] {
      process.type_text(key)
      scenarios.wait(1s)
      expect screen_text(process) == before
    }

    quit(process)
    expect read_file(first_file) == saved and read_file(second_file) is none
  })
}

test "the question waits while the window is too small" with scenarios {
  on_machine(() => {
    process = launch("Your cave is saved", save: old_finished)
    press(process, "r", restart_question)
    process.resize(60, 10)
    wait_for(process, "waiting for a window")
    process.type_text(each("y", "n"))
    scenarios.wait(1s)
    process.resize(80, 24)
    wait_for(process, restart_question)
    press(process, "n", "Mill Rising runs.")
  })
}

test "r and y leave a race alone, paused or not" with scenarios {
  on_machine(() => {
    process = launch("Round 2 of", save: after_round_1)
    press(process, "\rd ry", "Acid ●●●●·")
    scenarios.wait(400ms)
    expect not screen_text(process).contains(restart_question)
    press(process, "pry", "Paused")
    press(process, "p", "Acid ●●●●·")
    quit(process)
    expect saved_game().rounds_played == 1 and saved_game().race?.player().acid == 4
  })
}

test "a hill that's started again is fresh, and its first round goes as it did before"
    with scenarios {
  on_machine(() => {
    process = launch("Round 2 of", save: after_round_1)
    expect shows_all(process, round_2_gauges)
    press(process, "\try", "Which spring")
    expect shows_all(process, ["[Mill Rising]", "Round 1 of 16"])
      and shows_all(process, fresh_gauges)
    press(process, "\r", "You carry 5 acid")
    expect shows_all(process, ["Cave plan"]) and shows_all(process, fresh_gauges)
    expect forecasts(screen_text(process)) == "52% 50% 55% 53% 58%"
    play_first_round(process)
    expect shows_all(process, round_2_gauges)
    scenarios.wait(900ms)
    process.signal(:kill)
    expect shows_all(launch("Round 2 of"), round_2_gauges)
  })
}

test "a hill can be started again for another spring, where the next choice then starts"
    with scenarios {
  on_machine(() => {
    process = launch("Round 2 of", save: after_round_1)
    process.type_text("ry\x1b[D\r")
    quit(process)
    again = launch("You carry 5 acid")
    expect shows_all(again, ["[Alder Well]", "Round 1 of"])
    expect forecasts(screen_text(again)) == "33% 33% 30% 32% ×"
    press(again, "ry", "Which spring")
    expect shows_all(again, ["[Alder Well]"])
  })
}

test "starting one hill again leaves another's race as it was" with scenarios {
  var racing = Game(2, :east)
  racing.start_round(3)
  on_machine(() => {
    write_file("caves/hill-2.json", json.encode(racing))
    process = launch("Round 2 of", save: after_round_1, arguments: "--hill 1")
    process.type_text("ry\r")
    quit(process)
    expect read_file("caves/hill-2.json") == json.encode(racing)
    carried_on = launch("Hill 2")
    expect shows_all(carried_on, ["Acid ●●●●●"])
    quit(carried_on)
    expect shows_all(launch("Hill 1 · Round 1 of", arguments: "--hill 1"), [
      "[Mill Rising]", "You carry",
    ])
  })
}

test "quitting before a spring is chosen leaves the hill as it was, plan and all" with scenarios {
  (tab, plan) = each(("", "Cave plan"), ("\t", "Water plan"))
  keys = each("r", "ry", "rya")
  on_machine(() => {
    process = launch("Round 2 of", save: after_round_1)
    process.type_text(tab + keys)
    quit(process)
    again = launch("Round 2 of")
    expect shows_all(again, round_2_gauges) and shows_all(again, [plan, "[Mill Rising]"])
  })
}

test "quitting before a spring is chosen keeps an old game that was never saved, or is finished"
    with scenarios {
  on_machine(() => {
    process = launch("Which spring")
    process.type_text("a\rryd")
    quit(process)
    quit(launch("[Alder Well]"))

    finished = launch("Mill Rising runs.", save: old_finished)
    press(finished, "ry", "Which spring")
    scenarios.wait(1s)
    quit(finished)
    quit(launch("Mill Rising runs."))
  })
}

test "a second after its spring is chosen, the new game survives a power cut" with scenarios {
  file = each(old_after_round_1, old_finished)
  on_machine(() => {
    process = launch("Hill 1", save: file)
    process.type_text("rydd\r")
    scenarios.wait(1s)
    scenarios.power_loss()
    expect shows_all(launch("You carry 5 acid"), ["[Fern Keld]", "Round 1 of"])
  })
}

test "on a full disk an unfinished game is started again, and the hill's game is saved later"
    with scenarios {
  (keys, shown) = each(
    ("a", ["Round 2 of", "Water plan", "[Mill Rising]"]),
    ("a\r", ["Round 1 of", "Cave plan", "[Alder Well]"]),
    ("a\rryd", ["Round 1 of", "Cave plan", "[Alder Well]"]),
  )
  is_quitting = each(false, true)
  on_machine(() => {
    process = launch("Round 2 of", save: after_round_1)
    set_disk_fault(:full)
    press(process, "\try", "Which spring")
    press(process, keys, "Not saved")
    scenarios.wait(1s)
    set_disk_fault(:ok)
    if is_quitting {
      quit(process)
    } else {
      expect becomes_true(1s, () => not screen_text(process).contains("Not saved"))
      process.signal(:kill)
    }

    expect shows_all(launch("You carry"), shown)
  })
}

test "after a win, a loss or a draw, the new game is the hill's, and the old cave is kept"
    with scenarios {
  (spring, bot) = each((Spring.middle, Bot.quick), (:west, :idle), (:middle, :idle))
  ending = bots.about_to_end(spring, bot)
  on_machine(() => {
    set_disk_fault(:full)
    process = launch("Not saved", save: json.encode(ending))

    // These keys come before the cave would have been saved.
    set_disk_fault(:ok)
    press(process, "ry\r", "You carry 5 acid")
    quit(process)
    expect shows_all(launch("Round 1 of"), ["[{spring.title}]", "You carry 5 acid"])
    expect saved_game().outcome() is not none
    saved = read_file(first_picture) else panic("there's no picture")
    expect is_picture_of(saved, saved_game().rock())
  })
}

test "a hill can be started again and again, and every final cave is kept" with scenarios {
  endings = [bots.about_to_win(), bots.about_to_end(:west, :idle), bots.about_to_win()]
  on_machine(() => {
    var kept = Map<Text, Text>()
    for at, stem in ["hill-1", "hill-1-game-2", "hill-1-game-3"] {
      // This skips to the end of the game that the last visit began.
      expect (read_file("caves/{stem}.json") is none) == (at == 0)
      write_file("caves/{stem}.json", json.encode(endings[at]))
      process = launch("Your cave is saved")
      for name in ["{stem}.json", "{stem}.txt"] {
        kept[name] = read_file("caves/{name}") else panic("it's saved")
      }

      process.type_text("ry\rryd\r")
      quit(process)
    }

    for name, contents in kept { expect read_file("caves/{name}") == contents }
    expect shows_all(launch("You carry"), ["[Fern Keld]", "Round 1 of"])
  })
}

test "a finished game isn't started again until its cave is saved, and then only on a new yes"
    with scenarios {
  on_machine(() => {
    set_disk_fault(:full)
    process = launch("Not saved", save: json.encode(bots.about_to_win()))
    process.type_text("ry")
    scenarios.wait(1s)
    expect shows_all(process, ["Mill Rising runs!", "Not saved"])
    set_disk_fault(:ok)
    wait_for(process, "Your cave is saved")
    press(process, "ry", "Which spring")
    expect saved_game().outcome() == :won and read_file(first_picture) is not none
  })
}

test "a failing disk and a power cut while starting again lose no final cave" with scenarios {
  syncs = each(0..9)
  ending = bots.about_to_win()
  var won = copy ending
  won.tick()
  on_machine(() => {
    set_disk_fault(:full)
    process = launch("Not saved", save: json.encode(ending))
    set_disk_fault(:error_after(syncs), optional: true)
    process.type_text("rya\r")
    scenarios.wait(600ms)
    is_new_game_saved = shows_all(process, ["[Alder Well]", "You carry"])
      and not screen_text(process).contains("Not saved")
    scenarios.power_loss()
    set_disk_fault(:ok)
    again = launch("Hill 1")
    scenarios.wait(1s)
    is_new_game = shows_all(again, ["[Alder Well]", "You carry 5 acid"])
    expect is_new_game or (not is_new_game_saved and shows_all(again, ["Mill Rising runs!"]))
    saved = read_file(first_picture) else panic("there's no picture")
    expect saved_game() == won and is_picture_of(saved, won.rock())
  })
}
