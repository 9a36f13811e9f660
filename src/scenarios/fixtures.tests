// Saved games for the scenarios to start from, all on hill 1.
import json
import ../bots
import ../samples

// The last release without plans wrote these. The race is the second.
pub const old_after_round_1: Str = embed "../golden/after-round-1.json"
pub const old_mid_race: Str = embed "../golden/mid-race.json"
pub const old_finished: Str = embed "../golden/finished.json"
pub const old_picture: Str = embed "../golden/finished.txt"

// What `play_first_round` leaves, as it's saved today.
pub const after_round_1: Text = json.encode(samples.after_first_round())

pub table Start   | save: Str? {
  empty           | none
  between_rounds  | json.encode(bots.after_rounds(1, :middle, :aimless))
  ending_a_round  | json.encode(bots.about_to_end_round(2))
  ending_the_game | json.encode(bots.about_to_win())
  finished        | json.encode(bots.played_out(1, :west, :idle))
}

// Games that the player can't reach in a few keys. One is for the player's own spring.
pub table Stranger | save: Str {
  unfinished       | json.encode(bots.after_rounds(1, :east, :aimless))
  same_spring      | json.encode(bots.after_rounds(3, :middle, :aimless))
  mid_race         | json.encode(bots.about_to_end_round(4))
  finished         | json.encode(bots.played_out(1, :east, :aimless))
}
