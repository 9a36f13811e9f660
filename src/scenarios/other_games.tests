// A save never replaces a game that the player wasn't playing (rule 16).
import json
import server/scenarios { read_file, remove_file, set_disk_fault, write_file }
import ../bots
import ../game { Game }
import ../main { on_machine }
import ./fixtures { Start, Stranger, old_after_round_1, old_finished, old_picture }
import ./machine {
  expect_failed_exit, first_file, launch, play_round, press, quit, saved_game, screen_text,
  second_file, shows_all,
}

table Place | file: Str {
  first     | first_file
  second    | second_file
}

type Event =
  | enter
  | left
  | tab
  | restart
  | wait
  | fill_disk
  | mend_disk
  | copy_in(Place, Stranger)
  | remove(Place)

type Events = List<Event> where it.size <= 5

test "a game that's copied in before the first spring is chosen isn't saved over" with scenarios {
  on_machine(() => {
    process = launch("Which spring")
    write_file(first_file, old_after_round_1)
    process.type_text("\x1b[D\rq")
    expect_failed_exit(process)
    expect read_file(first_file) == old_after_round_1
  })
}

test "a game that's copied over the one being played isn't saved over" with scenarios {
  other = json.encode(bots.after_rounds(each(0, 1), :east, :aimless))
  on_machine(() => {
    process = launch("Round 2 of", save: old_after_round_1)
    write_file(first_file, other)
    play_round(process, 2)
    scenarios.wait(1s)
    expect read_file(first_file) == other and screen_text(process).contains("Not saved")
  })
}

test "a finished game that's copied in during play isn't saved over" with scenarios {
  finished = json.encode(bots.played_out(1, :middle, :quick))
  on_machine(() => {
    process = launch("Which spring")
    press(process, "a\r", "You carry")
    write_file(first_file, finished)
    process.type_text("q")
    exit_code = process.wait_for_exit(1s)
    expect read_file(first_file) == finished
    expect exit_code == 1
  })
}

test "a game that's copied in while a slow disk is writing mine isn't saved over" with scenarios {
  save = each(some(old_after_round_1), none)
  other = Stranger.unfinished.save
  on_machine(() => {
    process = launch("Hill 1", save)
    set_disk_fault(:slow(200ms))
    process.type_text("\rq")
    scenarios.wait(100ms)
    write_file(first_file, other)
    expect_failed_exit(process)
    expect read_file(first_file) == other
  })
}

test "a save fails if a later game that's copied in during play would hide it" with scenarios {
  on_machine(() => {
    process = launch("Which spring")
    press(process, "a\r", "You carry")
    write_file(second_file, old_after_round_1)
    process.type_text("q")
    expect process.wait_for_exit(1s) == 1
    expect process.terminal_output().contains("hill-1-game-2 is a later game")
    expect read_file(second_file) == old_after_round_1
  })
}

test "starting again leaves a game 2 that was copied in, and saves once that's moved"
    with scenarios {
  (keys_before, keys_after) = each(("", "ry\r"), ("ry", "\r"))
  is_quitting = each(true, false)
  on_machine(() => {
    process = launch("Your cave is saved", save: old_finished, picture: old_picture)
    process.type_text(keys_before)
    scenarios.wait(1s)
    write_file(second_file, old_after_round_1)
    process.type_text(keys_after)
    scenarios.wait(1s)
    expect read_file(second_file) == old_after_round_1
    expect shows_all(process, ["Round 1 of", "[Alder Well]", "Not saved"])
    if is_quitting {
      process.type_text("q")
      expect_failed_exit(process)
      expect read_file(second_file) == old_after_round_1
    } else {
      remove_file(second_file)
      scenarios.wait(1s)
      expect not screen_text(process).contains("Not saved")
      expect read_file(second_file) == json.encode(Game(1, :west))
    }
  })
}

test "a round from before this run isn't replaced if it's put back" with scenarios {
  on_machine(() => {
    earlier = launch("Round 2 of", save: old_after_round_1)
    play_round(earlier, 2)
    quit(earlier)
    process = launch("Round 3 of")
    write_file(first_file, old_after_round_1)
    process.type_text("q")
    expect_failed_exit(process)
    expect process.terminal_output()
      .contains("can't save the game: hill-1.json now holds another game")
    expect read_file(first_file) == old_after_round_1
  })
}

test "a round that this run opened is replaced if it's put back" with scenarios {
  on_machine(() => {
    process = launch("Round 2 of", save: old_after_round_1)
    play_round(process, 2)
    scenarios.wait(1s)
    write_file(first_file, old_after_round_1)
    process.type_text("\t")
    quit(process)
    expect saved_game().rounds_played == 2
  })
}

test "a write that was reported as failed is still this run's to replace" with scenarios {
  syncs = each(0..3)
  on_machine(() => {
    process = launch("Round 2 of", save: old_after_round_1)
    set_disk_fault(:error_after(syncs), optional: true)
    process.type_text("\trya\r")
    scenarios.wait(1s)
    set_disk_fault(:ok)
    process.type_text("\t")
    quit(process)
    scenarios.power_loss()
    expect shows_all(launch("Round 1 of"), ["[Alder Well]", "Water plan"])
  })
}

test "whatever is played, a game that this run never opened or wrote stays as it is" (
  before: Events,
  other: Stranger,
  after: Events,
) with scenarios {
  start = each(Start.all)
  ending: List<Event> = each([Event.enter], [:restart, :enter])
  events = before + [:copy_in(each(Place.all), other)] + after + ending
  on_machine(() => {
    process = launch("Hill 1", save: start.save)
    var copied = Map<Text, Text>()
    for event in events {
      match event {
        :enter => process.type_text("\r")
        :left => process.type_text("a")
        :tab => process.type_text("\t")
        :restart => process.type_text("ry")
        :wait => scenarios.wait(400ms)
        :fill_disk => set_disk_fault(:full, optional: true)
        :mend_disk => set_disk_fault(:ok)
        :copy_in(place, stranger) => {
          write_file(place.file, stranger.save)
          copied[place.file] = stranger.save
        }
        :remove(place) => {
          remove_file(place.file)
          _ = copied.swap_remove(place.file)
        }
      }

      scenarios.wait(20ms)
    }

    process.type_text("q")
    expect process.wait_for_exit(1s) is some(0 | 1)
    expect copied.all((file, game) => read_file(file) == game)
  })
}
