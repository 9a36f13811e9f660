// What the screen has shown survives a kill, a signal or suspending (rule 7).
import json
import sim
import server/scenarios { HostProcess, read_file, remove_file, set_disk_fault }
import ../bots
import ../main { on_machine }
import ./fixtures { Start, old_after_round_1 }
import ./machine {
  first_file, first_picture, launch, play_round, press, saved_game, screen_text, second_file,
  shows_all, status_line, suspend, wait_for,
}

type Pastime = resting | pausing | racing_again | holding_a_key | shrinking_the_window

type Suspension = from_outside | in_the_help | in_a_small_window | disk_just_mended | save_just_gone

table Milestone | start: Start     | keys: Str | shown: Str {
  round         | :ending_a_round  | ""        | "Round 3 of 16"
  result        | :ending_the_game | ""        | "Mill Rising runs!"
  new_game      | :between_rounds  | "rya\r"   | "Cave plan"
  second_game   | :finished        | "ryd\r"   | "Cave plan"
}

// Returns within 10 ms of its being shown.
fn reach(milestone: Milestone, is_disk_full: Bool = false) -> HostProcess {
  process = launch("Hill 1", save: milestone.start.save)
  if milestone is :second_game { wait_for(process, "Your cave is saved") }
  if is_disk_full { set_disk_fault(:full, optional: true) }
  process.type_text(milestone.keys)
  scenarios.wait(10ms)
  wait_for(process, milestone.shown)
  process
}

// Kills the program two seconds from now, and starts it again.
fn expect_kept(process: HostProcess, milestone: Milestone) {
  scenarios.wait(2s)
  process.signal(:kill)

  // If these weren't saved, the next start would reach them again by itself.
  if milestone is :round | :result { expect saved_game().race is none }
  if milestone is :result { expect read_file(first_picture) is not none }
  expect shows_all(launch("Hill 1"), match milestone {
    :round => ["Round 3 of 16", "You carry"]
    :result => ["Mill Rising runs!", "Your cave is saved"]
    :new_game => ["Round 1 of 16", "[Alder Well]"]
    :second_game => ["Round 1 of 16", "[Mill Rising]"]
  })
}

test "a second after any round, a kill loses none of its widths, percentages or acid"
    with scenarios {
  rounds = each(1, 2)
  on_machine(() => {
    process = launch("Which spring")
    press(process, "\r", "You carry")
    for round in 1..=rounds { play_round(process, round) }
    scenarios.wait(900ms)
    before = screen_text(process)
    process.signal(:kill)
    expect screen_text(launch("Round {rounds + 1} of")) == before
  })
}

test "a round on the next hill survives a kill too" with scenarios {
  on_machine(() => {
    process = launch("Your cave is saved", save: json.encode(bots.played_out(1, :middle, :quick)))
    press(process, "n\r", "You carry")
    play_round(process, 1)
    scenarios.wait(900ms)
    process.signal(:kill)
    _ = launch("Hill 2 · Round 2 of")
  })
}

test "a round survives a kill, whatever the player does in the second after it" with scenarios {
  (round, pastime) = (each(1, 15), each(Pastime.all))
  start = bots.about_to_end_round(round)
  var ended = copy start
  ended.tick()
  on_machine(() => {
    process = launch("Round {round + 1} of", save: json.encode(start))
    match pastime {
      :pausing => process.type_text("p")
      :racing_again => process.type_text("\r")
      :shrinking_the_window => process.resize(60, 10)
      :resting | :holding_a_key => {}
    }

    for _ in 0..33 {
      if pastime is :holding_a_key { process.type_text("a") }
      scenarios.wait(30ms)
    }

    process.signal(:kill)
    saved = saved_game()
    expect saved.rounds_played == round and saved.last_finishers == ended.last_finishers
    expect saved.flow() == ended.flow()
    _ = launch("Round {round + 1} of")
  })
}

test "a signal at any point in a slow save leaves the round saved" with scenarios {
  delay = each(0..10) * 100ms
  on_machine(() => {
    process = launch("Hill 1", save: json.encode(bots.about_to_end_round(1)))
    set_disk_fault(:slow(200ms))
    scenarios.wait(60ms)
    process.type_text("\t")
    scenarios.wait(delay)
    process.signal(:term)
    expect process.wait_for_exit(2s) == 143 and not process.terminal_output().contains("can't save")
    expect saved_game().rounds_played == 1
  })
}

test "Ctrl-Z at a round's end, a result or a restart's first round leaves it saved" with scenarios {
  milestone = each(Milestone.all)
  on_machine(() => {
    process = reach(milestone)
    suspend(process)
    expect_kept(process, milestone)
  })
}

test "Ctrl-Z in mid-race saves the race as it stands" with scenarios {
  on_machine(() => {
    process = launch("Round 2 of", save: old_after_round_1)
    process.type_text("\r\x1b[C  ")
    suspend(process)
    process.signal(:kill)
    again = launch("Round 2 of")
    expect status_line(again) == "Acid ●●●●●·· This crack is 5 wide."
  })
}

test "however the program is suspended, what the screen has shown is saved" with scenarios {
  sim.set_max_delay(0ms)  // Or `suspend` would stop it partway through the key.
  (milestone, suspension) = (each(Milestone.all), each(Suspension.all))
  on_machine(() => {
    process = reach(milestone, is_disk_full: suspension is :disk_just_mended)
    match suspension {
      :from_outside => process.signal(:stop)
      :in_the_help => process.type_text("p")
      :in_a_small_window => process.resize(60, 10)
      :disk_just_mended => set_disk_fault(:ok)
      :save_just_gone => {
        scenarios.wait(1s)
        remove_file(if milestone is :second_game { second_file } else { first_file })
      }
    }

    if suspension is not :from_outside { suspend(process) }
    expect_kept(process, milestone)
  })
}
