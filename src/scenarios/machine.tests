// Helpers for the scenarios, which run the real main on a simulated machine, where waiting takes no
// time. They play the program, read its screen and look at its files.
import io
import json
import extra/tui
import server/scenarios { HostProcess, read_file, start_command, write_file }
import ../drawing { Layout, draw_hill }
import ../flow
import ../game { Game }
import ../rock { Rock }
import ../samples { first_round_keys }

// The files of hill 1's first and second games.
pub const first_file = "caves/hill-1.json"
pub const first_picture = "caves/hill-1.txt"
pub const second_file = "caves/hill-1-game-2.json"

// Puts any save and picture in place as hill 1's first game, starts the program, and waits for it
// to show `expected`.
pub fn launch(
  expected: Str,
  save: Str? = none,
  picture: Str? = none,
  arguments: Str = "",
) -> HostProcess {
  if save is some(contents) { write_file(first_file, contents) }
  if picture is some(contents) { write_file(first_picture, contents) }
  process = start_command(arguments, has_terminal: true)
  wait_for(process, expected)
  process
}

// Returns within 10 ms of the text being shown, where `becomes_true` can take 400.
pub fn wait_for(process: HostProcess, expected: Str, limit: Duration = 1s) {
  for _ in 0..limit.ms() / 10 {
    if screen_text(process).contains(expected) { break }
    scenarios.wait(10ms)
  }

  expect screen_text(process).contains(expected)
}

pub fn press(process: HostProcess, keys: Str, expected: Str) {
  process.type_text(keys)
  wait_for(process, expected)
}

pub fn quit(process: HostProcess) {
  process.type_text("q")
  expect process.wait_for_exit(1s) == 0
}

pub fn expect_failed_exit(process: HostProcess, code: Int = 1) {
  expect process.wait_for_exit(1s) == code and process.terminal_output().contains("can't save")
}

// A simulated program can't stop itself, so this does that for it. test/run.stet has the real
// thing.
pub fn suspend(process: HostProcess) {
  process.type_text("\x1a")
  scenarios.wait(10ms)
  process.signal(:stop)
}

// Starts a round and plays it, spending acid. Returns within 100 ms of its end.
pub fn play_round(process: HostProcess, round: Int) {
  // `screen_text` would replay all the output each time, which is slow over a whole race.
  var pane = tui.Pane.new(80, 24, 0), shown = 0
  process.type_text("\r")
  for _ in 0..300 {
    // One of these turns is always open.
    process.type_text("dsa ")
    scenarios.wait(100ms)
    output = process.terminal_output()
    _ = pane.push(output.bytes[shown..])
    shown = output.size
    if pane.frame(0).text().contains("Round {round + 1} of") { return }
  }

  panic("the round didn't end")
}

// Starts a race from the chosen sinkhole, and plays `first_round_keys`.
pub fn play_first_round(process: HostProcess) {
  press(process, "\r", "Choose a turn!")
  for key in first_round_keys.chars {
    process.type_text("{key}")
    scenarios.wait(3s)
  }

  wait_for(process, "Round 2 of", limit: 5s)
}

pub fn screen_text(process: HostProcess) -> Text {
  var pane = tui.Pane.new(80, 24, 0)
  _ = pane.push(process.terminal_output().bytes)
  pane.frame(0).text()
}

pub fn shows_all(process: HostProcess, texts: [Str]) -> Bool {
  screen = screen_text(process)
  texts.all(text => screen.contains(text))
}

pub fn says_saved_or_moved_on(process: HostProcess) -> Bool {
  screen = screen_text(process)
  screen.contains("Your cave is saved") or screen.contains("Hill 2")
}

// Returns the line below the springs, with one space between its words.
pub fn status_line(process: HostProcess) -> Text {
  screen_text(process).lines()[22].words().list().join(" ")
}

pub fn saved_game() -> Game {
  json.decode_saved<Game>(read_file(first_file) else panic("nothing is saved"))
}

// Returns whether a saved picture is of this rock. The sinkholes' marks are on a row with no dots.
pub fn is_picture_of(saved: Str, rock: Rock) -> Bool {
  hill = draw_hill(Layout(1, 100, 28), rock, flow.through(rock), :middle).text()
  saved.lines()[3..30] == hill.lines()[1..28]
}

pub fn remove_folder() {
  scenarios.main_host().run_function(() => io.remove_tree("caves"))
}
