import ./bots { Bot, play_round, played_out }
import ./samples { even_rock }

fn wins(bot: Bot) -> Int {
  hills: List<HillNumber> = [1, 2, 3, 4, 5, 6, 7, 8]
  hills.sum(hill => Spring.all.count(spring => played_out(hill, spring, bot).outcome() == :won))
}

// Each bot plays 24 games.
test "a plan, speed and acid all matter" {
  set_time_limit(120s)
  expect [wins(:quick), wins(:slow), wins(:aimless), wins(:idle)] == [21, 11, 0, 0]
}

test "a season ends in a win, a loss or a draw" {
  expect played_out(1, :middle, :quick).outcome() == :won
  expect played_out(1, :west, :idle).outcome() == :lost_to(:middle)
  drawn = played_out(1, :middle, :idle)
  expect drawn.outcome() == :rains_ended and drawn.rounds_played == 16
}

test "a cave without the water doesn't run" {
  game = Game { hill: 1, spring: :west, settled: even_rock(9) }
  expect Survey(game.rock(), :west).has_cave()

  // An even hill drains mostly to the middle.
  expect game.flow().at_spring(:middle) > 5_000 and game.outcome() == :lost_to(:middle)
}

test "the water without a cave doesn't run, for the player or a rival" {
  fresh = even_rock(1)
  survey = Survey(fresh, :middle)
  var settled = copy fresh
  for entrance in survey.entrances() {
    for at in survey.cracks_from(entrance.sinkhole) {
      while settled.cracks[at].width < 5 { settled.widen(at) }
    }
  }

  game = Game { hill: 1, spring: each(Spring.all), settled }
  expect game.flow().at_spring(:middle) > 9_000 and game.outcome() is none
}

test "a round's widening draws more water in the next" {
  var game = Game(1, :middle)
  before = game.flow().at_spring(:middle)
  expect game.next_acid() == 5
  play_round(edit game, :quick)
  expect game.rounds_played == 1 and game.flow().at_spring(:middle) > before
}

test "the flow stays as it was until the last drop is out" {
  var game = Game(1, :middle)
  before = game.flow()
  game.start_round(2)
  for _ in 0..500 { game.tick() }

  // The rivals are out, and have spent their acid.
  expect game.race?.finishers.size == 2 and flow.through(game.rock()) != before
  while game.race is not none {
    expect game.flow() == before
    bots.play_tick(edit game, :quick, 0)
  }

  expect game.flow() == flow.through(game.rock()) and game.flow() != before
}
