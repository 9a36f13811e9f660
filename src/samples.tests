// Rocks, races and known answers for other modules' tests.
import ./app { App }
import ./drop { Drop }
import ./game { Game }
import ./geology { HillNumber }
import ./lattice { Sinkhole, Spring, Turn }
import ./plan { Plan }
import ./rock { Crack, Rock, Width }

pub const restart_question = "Start this hill again?"

// On hill 1, these take → ↓ ← ↓ → ← ↓ from the middle sinkhole to Mill Rising, and spend no acid.
// It's the first round that README.md shows.
pub const first_round_keys = "dsasdas"

// What hill 1's springs show before that round and after it, from west to east.
pub const fresh_gauges: List<Text> = ["29% · 25 to dig", "42% · 26 to dig", "31% · 33 to dig"]

pub const round_2_gauges: List<Text> = [
  "31% (+2) · 22 to dig",
  "38% (-4) · 26 to dig",
  "32% (+1) · 30 to dig",
]

// Returns a hill's cracks with these widths, which repeat if there are too few.
pub fn worn_rock(hill: HillNumber, widths: [Width]) -> Rock {
  var cracks = geology.fresh_rock(hill).cracks
  if not widths.is_empty() {
    for at in 0..cracks.size { cracks[at].width = widths[at % widths.size] }
  }

  Rock.new(cracks)
}

// Returns a rock in which every possible crack is open, and all are alike.
pub fn even_rock(width: Width) -> Rock {
  Rock.new(geology.all_courses().map(course => Crack { course, width }))
}

// Returns a hill's first race, before the player has chosen a turn.
pub fn at_sinkhole(
  spring: Spring = :middle,
  hill: HillNumber = 1,
  sinkhole: Sinkhole = 2,
  plan: Plan = :cave,
) -> App {
  var game = Game(hill, spring)
  if plan is :water { game.switch_plan() }
  game.start_round(sinkhole)
  App.resume(game)
}

// Returns the game that `first_round_keys` leave, at three seconds a key.
pub fn after_first_round() -> Game {
  var game = at_sinkhole().game
  for key in first_round_keys.bytes {
    turn = Turn.all["asd".find(key) else panic("each key is a turn")]
    if not game.steer(turn) { panic("a crack leads that way") }
    for _ in 0..60 { game.tick() }
  }

  game
}

pub fn player_of(app: App) -> Drop { app.game.race?.player() else panic("it's racing") }
