import ./geology { HillNumber }

fn drawn(app: App, size: (Int, Int)) -> Text {
  var frame = Frame.new(size)
  draw(edit frame, app)
  frame.text()
}

fn player_of(app: App) -> Drop { app.game.race?.player() else panic("it's racing") }

fn at_sinkhole(hill: HillNumber, sinkhole: Sinkhole) -> App {
  var game = Game(hill, :middle)
  game.start_round(sinkhole)
  App.resume(game)
}

// Takes a turn, and falls to the next junction.
fn after_turn(take app: App, turn: Turn) -> App {
  app.turn(turn)
  app.tick()
  while app.game.race is some(race) and not race.player().is_at_junction() { app.tick() }
  app
}

test "the player's drop doesn't hide a turn's arrow" {
  app = after_turn(after_turn(at_sinkhole(1, 2), :right), :left)
  expect player_of(app).junction == 14
  expect drawn(app, (80, 21)).contains("→")
}

// Looks for the drop, a sign for each turn, and a digit for each tight place on the route beyond.
fn expect_readable(app: App, size: (Int, Int)) {
  hill = drawn(app, size).lines()[..size.1 - spring_rows].join("\n")
  rock = app.game.rock()
  survey = Survey(rock, app.game.spring)
  var digits = suggested_route(app).size
  expect hill.contains("(●)")
  for at, crack in rock.cracks {
    if crack.course.from != player_of(app).junction { continue }
    mark: Text = if survey.leads_to_spring(crack.course.to) { "{crack.width}" } else { "×" }
    expect hill.contains("{arrow(crack.course.turn)}{mark}")
    if mark != "×" and not suggested_route(app).has(at) { digits += 1 }
  }

  // No two run together into one number.
  numbers = hill.bytes.split_where(byte => not byte.is_digit())
  expect numbers.count(number => number.size == 1) == digits
}

// The scene is most crowded in the smallest windows, which leave it 80 by 21.
type Columns = Int where 80 <= it <= 100
type Rows = Int where 21 <= it <= 26

test "every turn's sign can be read, at every junction" (
  hill: HillNumber,
  columns: Columns,
  rows: Rows,
) {
  var seen = Set<Int>(), waiting = List.filled_by(sinkhole_count, at => at_sinkhole(hill, at))
  while waiting.pop() is some(app) {
    expect_readable(app, (columns, rows))
    for crack in app.game.rock().cracks {
      course = crack.course
      is_new = course.to < lattice.first_spring and not seen.has(course.to)
      if course.from == player_of(app).junction and is_new {
        seen.add(course.to)
        waiting.push(after_turn(app, course.turn))
      }
    }
  }
}

test "the numbers on the suggested route are its widths, from the top down" (
  hill: HillNumber,
  spring: Spring,
) {
  app = App.resume(Game(hill, spring))
  rock = app.game.rock()
  widths = Survey(rock, spring).cracks_from(app.sinkhole).map(at => "{rock.cracks[at].width}")
  above_springs = drawn(app, (100, 40)).lines()[..40 - spring_rows].join("")
  expect above_springs.bytes.filter(byte => byte.is_digit()).utf8() == widths.join("")
}
