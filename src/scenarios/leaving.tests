// Leaving a game puts back any of its files that have gone, or says that it can't (rule 7).
import io
import json
import server/scenarios {
  HostProcess, becomes_true, read_file, remove_file, set_disk_fault, write_file,
}
import ../bots
import ../game { Game }
import ../main { on_machine }
import ./fixtures { Stranger, old_after_round_1, old_finished, old_picture }
import ./machine {
  expect_failed_exit, first_file, first_picture, launch, press, quit, remove_folder, saved_game,
  says_saved_or_moved_on, screen_text, second_file, shows_all, wait_for,
}

table Exit | code: Int {
  q        | 0
  ctrl_c   | 130
  term     | 143
  hangup   | 129
}

type Mishap = nothing | save_gone | picture_gone | both_gone | cut_short | replaced | folder_gone

fn exit_by(process: HostProcess, exit: Exit) {
  match exit {
    :q => process.type_text("q")
    :ctrl_c => process.type_text("\x03")
    :term => process.signal(:term)
    :hangup => process.signal(:hup)
  }
}

fn suffer(mishap: Mishap) {
  if mishap is :save_gone | :both_gone { remove_file(first_file) }
  if mishap is :picture_gone | :both_gone { remove_file(first_picture) }
  if mishap is :cut_short { write_file(first_file, old_finished[..100]) }
  if mishap is :replaced { write_file(first_file, Stranger.unfinished.save) }
  if mishap is :folder_gone { remove_folder() }
}

fn has_finished_cave() -> Bool {
  read_file(first_file) is not none
    and saved_game() == json.decode_saved<Game>(old_finished)
    and read_file(first_picture) == old_picture
}

test "quitting puts a missing save back, even if nothing was played" with scenarios {
  on_machine(() => {
    process = launch("Round 2 of", save: old_after_round_1)
    remove_file(first_file)
    quit(process)
    expect shows_all(launch("Round 2 of"), ["31% ·", "38% ·", "32% ·"])
  })
}

test "quitting says that it can't save if the save was cut short, or the folder has gone"
    with scenarios {
  left = each(Text(old_after_round_1[..100]), none)
  on_machine(() => {
    process = launch("Round 2 of", save: old_after_round_1)
    if left is some(part) { write_file(first_file, part) } else { remove_folder() }
    process.type_text("q")
    expect_failed_exit(process)
    expect read_file(first_file) == left
  })
}

test "however the program ends, the hill's game is on the disk or it says that it can't save"
    with scenarios {
  (is_finished, mishap, is_full) = (each(false, true), each(Mishap.all), each(false, true))

  // After r and y, it's still the hill's game until a spring is chosen.
  (keys, exit) = each(("", each(Exit.all)), ("ry", Exit.q))
  file = if is_finished { old_finished } else { old_after_round_1 }
  is_intact = mishap is :nothing or (mishap is :picture_gone and not is_finished)
  can_save = is_intact or (mishap is :save_gone | :picture_gone | :both_gone and not is_full)
  on_machine(() => {
    process = launch("Hill 1", save: file, picture: if is_finished { old_picture } else { none })
    process.type_text(keys)
    scenarios.wait(100ms)
    suffer(mishap)
    left = read_file(first_file)
    if is_full { set_disk_fault(:full, optional: true) }
    exit_by(process, exit)
    if can_save {
      expect process.wait_for_exit(1s) == exit.code
      expect read_file(first_file) is not none and saved_game() == json.decode_saved<Game>(file)
      expect not is_finished or has_finished_cave()
    } else {
      expect_failed_exit(process, if exit is :term | :hangup { exit.code } else { 1 })
    }

    if left is not none { expect read_file(first_file) == left }
  })
}

test "a finished game that was deleted is put back on leaving it" with scenarios {
  keys = each("q", "n", "ry", "")
  on_machine(() => {
    process = launch("Your cave is saved", save: old_finished, picture: old_picture)
    for file in [first_file, first_picture] { remove_file(file) }
    if keys.is_empty() { process.signal(:term) } else { process.type_text(keys) }
    scenarios.wait(1s)
    expect has_finished_cave()
    if keys == "q" { expect process.exit_code() == 0 }
  })
}

test "if only the save or only the picture was deleted, the other is untouched" with scenarios {
  (gone, kept) = each((first_file, first_picture), (first_picture, first_file))
  on_machine(() => {
    process = launch("Your cave is saved", save: old_finished, picture: old_picture)
    before = read_file(kept)
    remove_file(gone)
    quit(process)
    expect has_finished_cave() and read_file(kept) == before
    quit(launch("Mill Rising runs."))
  })
}

test "a cave is put back beside a later game, or over an earlier round of its own" with scenarios {
  is_rolled_back = each(false, true)
  ending = json.encode(bots.about_to_win())
  on_machine(() => {
    process = launch("Your cave is saved", save: ending)
    finished = read_file(first_file)
    if is_rolled_back { write_file(first_file, ending) } else { remove_file(first_file) }
    write_file(second_file, old_after_round_1)
    quit(process)
    expect read_file(first_file) == finished and read_file(second_file) == old_after_round_1
  })
}

test "a finished game that can't be put back isn't left, or called saved" with scenarios {
  (keys, next) = each(("ry", "Which spring"), ("n", "Hill 2"))
  on_machine(() => {
    process = launch("Your cave is saved", save: old_finished, picture: old_picture)
    for file in [first_file, first_picture] { remove_file(file) }
    set_disk_fault(:full)
    press(process, keys, "Not saved")
    expect shows_all(process, ["Mill Rising runs."])
    expect not screen_text(process).contains("Your cave is saved")
    set_disk_fault(:ok)
    scenarios.wait(1s)
    expect has_finished_cave() and shows_all(process, ["Mill Rising runs.", "Your cave is saved"])
    press(process, keys, next)
  })
}

test "a cave that I put back myself counts as saved, while the disk is still full" with scenarios {
  gone = each(Mishap.save_gone, :picture_gone, :both_gone)
  on_machine(() => {
    process = launch("Your cave is saved", save: old_finished, picture: old_picture)
    suffer(gone)
    set_disk_fault(:full)
    press(process, "n", "Not saved")
    write_file(first_file, old_finished)
    write_file(first_picture, old_picture)
    wait_for(process, "Your cave is saved")
    quit(process)
  })
}

test "a cave that's put back on a failing disk survives a power cut once it's called saved"
    with scenarios {
  (gone, syncs) = (each(Mishap.save_gone, :picture_gone, :both_gone), each(0..6))
  on_machine(() => {
    process = launch("Your cave is saved", save: old_finished)
    scenarios.main_host().run_function(() => {
      if gone is not :picture_gone { io.remove(first_file) }
      if gone is not :save_gone { io.remove(first_picture) }
    })

    set_disk_fault(:error_after(syncs), optional: true)
    process.type_text("n")
    scenarios.wait(600ms)
    set_disk_fault(:ok)
    expect becomes_true(1s, () => says_saved_or_moved_on(process))
    scenarios.power_loss()
    expect has_finished_cave()
  })
}
