// Saved games for the scenarios to start from, all on hill 1.
import json
import ../bots
import ../game { Game }
import ../lattice { Spring, Turn }

// The last release without plans wrote these. The race is the second.
pub const old_after_round_1: Str = embed "../golden/after-round-1.json"
pub const old_mid_race: Str = embed "../golden/mid-race.json"
pub const old_finished: Str = embed "../golden/finished.json"
pub const old_picture: Str = embed "../golden/finished.txt"

// What `play_first_round` leaves, as it's saved today.
pub const after_round_1: Text = json.encode(first_round())

pub const question = "Start this hill again?"
pub const fresh_gauges = ["29% · 25 to dig", "42% · 26 to dig", "31% · 33 to dig"]
pub const round_2_gauges = ["31% (+2) · 22 to dig", "38% (-4) · 26 to dig", "32% (+1) · 30 to dig"]

pub table Start   | save: Str? {
  empty           | none
  between_rounds  | json.encode(game_after(1, :middle))
  ending_a_round  | json.encode(about_to_end_round(2))
  ending_the_game | json.encode(bots.about_to_win())
  finished        | json.encode(bots.played_out(1, :west, :idle))
}

// Games that the player can't reach in a few keys. One is for the player's own spring.
pub table Stranger | save: Str {
  unfinished       | json.encode(game_after(1, :east))
  same_spring      | json.encode(game_after(3, :middle))
  mid_race         | json.encode(about_to_end_round(4))
  finished         | json.encode(bots.played_out(1, :east, :aimless))
}

fn first_round() -> Game {
  var game = Game(1, :middle)
  game.start_round(2)
  for turn in [Turn.right, :down, :left, :down, :right, :left, :down] {
    if not game.steer(turn) { panic("a crack leads that way") }
    for _ in 0..60 { game.tick() }
  }

  game
}

pub fn game_after(rounds: Int, spring: Spring) -> Game {
  var game = Game(1, spring)
  for _ in 0..rounds { bots.play_round(edit game, :aimless) }
  game
}

// Returns a game on hill 1 in which that round will end at the next tick.
pub fn about_to_end_round(round: Int) -> Game {
  var game = Game(1, :middle)
  for _ in 1..round { bots.play_round(edit game, :idle) }
  game.start_round(2)
  while game.race is some(race) and not race.after_tick().is_over() {
    bots.play_tick(edit game, :idle, 0)
  }

  game
}
