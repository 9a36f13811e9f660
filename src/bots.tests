// Players for the tests.
import ./game { Game }
import ./geology { HillNumber }
import ./lattice { Sinkhole, Spring, Turn }
import ./rival
import ./survey { Survey }

pub table Bot | reaction_ticks: Int | has_plan: Bool | uses_acid: Bool {
  quick       | 1                   | true           | true
  slow        | 60                  | true           | true
  aimless     | 1                   | false          | true
  idle        | 1                   | true           | false
}

// With a plan, it finishes one cave, and then starts wherever a round would gain the most water.
fn choose_sinkhole(game: Game, bot: Bot) -> Sinkhole {
  if not bot.has_plan { return game.rounds_played % 5 }
  survey = Survey(game.rock(), game.spring)
  if not survey.has_cave() { return rival.choose_sinkhole(game.rock(), game.spring) }
  best = survey.entrances().max_by(entrance => {
    var trial = copy game
    play_round_from(edit trial, bot, entrance.sinkhole)
    trial.flow().at_spring(game.spring)
  })

  best?.sinkhole else panic("a cave has an entrance")
}

pub fn play_round(edit game: Game, bot: Bot) {
  play_round_from(edit game, bot, choose_sinkhole(game, bot))
}

fn play_round_from(edit game: Game, bot: Bot, sinkhole: Sinkhole) {
  game.start_round(sinkhole)
  var ticks = 0
  while game.race is not none {
    ticks += 1
    play_tick(edit game, bot, ticks)
  }
}

pub fn play_tick(edit game: Game, bot: Bot, ticks: Int) {
  race = game.race else return
  drop = race.player()
  is_choosing = drop.next_turn is none and ticks % bot.reaction_ticks == 0
  turn: Turn? = if not is_choosing {
    none
  } else if bot.has_plan {
    rival.choose_turn(race.rock, drop)
  } else {
    Turn.all[(ticks + game.rounds_played) % 3]
  }

  is_dissolving = bot.uses_acid and rival.wants_to_dissolve(race.rock, drop)
  if turn is some(chosen) { _ = game.steer(chosen) }
  if is_dissolving { game.dissolve() }
  game.tick()
}

// Returns a game on hill 1, between rounds.
pub fn after_rounds(rounds: Int, spring: Spring = :middle, bot: Bot = :quick) -> Game {
  var game = Game(1, spring)
  for _ in 0..rounds { play_round(edit game, bot) }
  game
}

// Returns a game on hill 1 in which that round will end at the next tick.
pub fn about_to_end_round(round: Int) -> Game {
  var game = after_rounds(round - 1, :middle, :idle)
  game.start_round(2)
  while game.race is some(race) and not race.after_tick().is_over() {
    play_tick(edit game, :idle, 0)
  }

  game
}

pub fn played_out(hill: HillNumber, spring: Spring, bot: Bot) -> Game {
  var game = Game(hill, spring)
  while game.outcome() is none { play_round(edit game, bot) }
  game
}

// Returns a game on hill 1 that will end at the next tick.
pub fn about_to_end(spring: Spring, bot: Bot) -> Game {
  var game = Game(1, spring)
  loop {
    if game.race is none { game.start_round(choose_sinkhole(game, bot)) }
    before = copy game
    play_tick(edit game, bot, 0)
    if game.outcome() is not none { return before }
  }
}

pub fn about_to_win() -> Game { about_to_end(:middle, :quick) }
