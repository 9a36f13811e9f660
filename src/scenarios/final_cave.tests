// A finished game is saved with its picture, and the screen says so only once it is (rule 6).
import json
import server/scenarios { DiskFault, read_file, remove_file, set_disk_fault, write_file }
import ../bots { Bot }
import ../game { Game }
import ../lattice { Spring }
import ../main { on_machine }
import ./fixtures { old_finished, old_picture }
import ./machine {
  first_file, first_picture, is_picture_of, launch, quit, saved_game, says_saved_or_moved_on,
  screen_text, wait_for,
}

test "a win, a loss and a draw each leave a picture of the final widths" with scenarios {
  (spring, bot, verdict) = each(
    (Spring.middle, Bot.quick, "Mill Rising runs! Your cave"),
    (:west, :idle, "Mill Rising runs. A rival's cave"),
    (:middle, :idle, "The rains have ended"),
  )
  is_quitting = each(false, true)
  ending = bots.about_to_end(spring, bot)
  on_machine(() => {
    process = launch(verdict, save: json.encode(ending))
    if is_quitting { quit(process) } else { scenarios.wait(1s) }
    saved = read_file(first_picture) else panic("there's no picture")
    expect saved.starts_with("Hill 1. {verdict}") and saved_game().outcome() is not none
    expect is_picture_of(saved, saved_game().rock())
    expect not is_picture_of(saved, Game(1, spring).rock())
  })
}

test "the final picture is drawn just as it was before there were plans" with scenarios {
  on_machine(() => {
    quit(launch("Your cave is saved", save: old_finished))
    expect read_file(first_picture) == old_picture
  })
}

test "a finished game whose picture has gone gets it back" with scenarios {
  on_machine(() => {
    quit(launch("Your cave is saved", save: json.encode(bots.played_out(1, :middle, :quick))))
    saved = read_file(first_picture) else panic("there's no picture")
    expect is_picture_of(saved, saved_game().rock())
  })
}

test "even an empty file passes for a cave's picture, and is left as it is" with scenarios {
  on_machine(() => {
    quit(launch("Your cave is saved", save: old_finished, picture: ""))
    expect read_file(first_picture) == ""
  })
}

test "Tab changes neither a finished game's save nor its picture" with scenarios {
  on_machine(() => {
    process = launch("Your cave is saved", save: old_finished, picture: old_picture)
    before = screen_text(process)
    process.type_text("\t")
    scenarios.wait(1s)
    expect screen_text(process) == before
    quit(process)
    expect read_file(first_file) == old_finished
    expect read_file(first_picture) == old_picture
  })
}

test "a picture that turns up before a game's result is saved is still in its way" with scenarios {
  on_machine(() => {
    set_disk_fault(:full)
    process = launch("Not saved", save: json.encode(bots.about_to_win()))
    write_file(first_picture, "my cave")
    set_disk_fault(:ok)
    wait_for(process, "hill-1.txt has no finished game")
    remove_file(first_picture)
    wait_for(process, "Your cave is saved")
  })
}

test "a save that fails is reported, and tried again" with scenarios {
  on_machine(() => {
    set_disk_fault(:full)
    process = launch("Not saved", save: json.encode(bots.about_to_win()))
    process.type_text("n")
    scenarios.wait(1s)
    expect screen_text(process).contains("Hill 1") and screen_text(process).contains("Not saved")
    expect saved_game().outcome() is none
    set_disk_fault(:ok)
    wait_for(process, "Your cave is saved")
    expect saved_game().outcome() == :won
    quit(process)
  })
}

test "whatever the disk does, the screen says that the cave is saved just when it is"
    with scenarios {
  game = each(bots.about_to_win(), bots.played_out(1, :west, :idle))
  fault: DiskFault = each(:ok, :full, :slow(100ms), :error_after(each(0..6)))
  key = each("", "n")
  on_machine(() => {
    // This keeps a finished game from getting its picture before the fault is set.
    set_disk_fault(:full, optional: true)
    process = launch("Hill 1", save: json.encode(game))
    set_disk_fault(fault, optional: true)
    for step in 0..50 {
      if step == 3 { process.type_text(key) }
      if step == 20 { set_disk_fault(:ok) }
      scenarios.wait(30ms)
      if says_saved_or_moved_on(process) { break }
    }

    expect says_saved_or_moved_on(process)
    scenarios.power_loss()
    expect saved_game().outcome() is not none and read_file(first_picture) is not none
  })
}

test "a kill just as the screen says that the cave is saved doesn't lose it" with scenarios {
  on_machine(() => {
    process = launch("Your cave is saved", save: json.encode(bots.about_to_win()))
    process.signal(:kill)
    expect saved_game().outcome() == :won and read_file(first_picture) is not none
  })
}

test "the final cave survives a power cut" with scenarios {
  on_machine(() => {
    _ = launch("Mill Rising runs!", save: json.encode(bots.about_to_win()))
    scenarios.wait(1s)
    scenarios.power_loss()
    expect saved_game().outcome() == :won
    picture = read_file(first_picture) else panic("there's no picture")
    expect picture.starts_with("Hill 1. Mill Rising runs!") and picture.contains("⣿")
  })
}

test "a power cut at any point in the last save leaves a hill that opens and gets its picture"
    with scenarios {
  syncs = each(0..6)
  on_machine(() => {
    process = launch("Hill 1", save: json.encode(bots.about_to_win()))
    set_disk_fault(:error_after(syncs), optional: true)
    scenarios.wait(400ms)
    scenarios.power_loss()
    set_disk_fault(:ok)
    quit(launch("Your cave is saved"))
    saved = read_file(first_picture) else panic("there's no picture")
    expect saved_game().outcome() == :won and is_picture_of(saved, saved_game().rock())
  })
}
