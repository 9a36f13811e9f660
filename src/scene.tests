import ./geology { HillNumber }

fn drawn(app: App, size: (Int, Int)) -> Text {
  var frame = Frame.new(size)
  draw(edit frame, app)
  frame.text()
}

fn player_of(app: App) -> Drop { app.game.race?.player() else panic("it's racing") }

fn at_sinkhole(hill: HillNumber, sinkhole: Sinkhole) -> App {
  var game = Game(hill, :middle)
  game.start_round(sinkhole)
  App.resume(game)
}

// Takes a turn, and falls to the next junction.
fn after_turn(take app: App, turn: Turn) -> App {
  app.turn(turn)
  app.tick()
  while app.game.race is some(race) and not race.player().is_at_junction() { app.tick() }
  app
}

test "the player's drop doesn't hide a turn's arrow" {
  app = after_turn(after_turn(at_sinkhole(1, 2), :right), :left)
  expect player_of(app).junction == 14
  expect drawn(app, (80, 21)).contains("→")
}
