import ./geology { HillNumber }
import ./plan { Plan }
import ./readers { beside_sinkholes }
import ./samples { at_sinkhole, player_of }

fn drawn(app: App, size: (Int, Int)) -> Text {
  var frame = Frame.new(size)
  draw(edit frame, app)
  frame.text()
}

// Takes a turn, and falls to the next junction.
fn after_turn(take app: App, turn: Turn) -> App {
  app.turn(turn)
  app.tick()
  while app.game.race is some(race) and not race.player().is_at_junction() { app.tick() }
  app
}

test "the player's drop doesn't hide a turn's arrow" {
  app = after_turn(after_turn(at_sinkhole(), :right), :left)
  expect player_of(app).junction == 14
  expect drawn(app, (80, 21)).contains("→")
}

// Returns the widths, marks and signs on the hill, from the top down. Two that touch read as one.
fn labels_on(app: App, size: (Int, Int)) -> List<Text> {
  hill = drawn(app, size).lines()[1..size.1 - spring_rows].join(" ").char_list()
  kept = hill.map(c => if c is '0'..='9' | '+' | '×' | '←' | '↓' | '→' { "{c}" } else { " " })
  kept.join("").words().map(word => Text(word))
}

fn reading(app: App, at: Size) -> Text {
  (width, units) = (app.game.rock().cracks[at].width, app.marks().count(mark => mark == at))
  if units == 0 { "{width}" } else { "{width}+{units}" }
}

fn is_labeled(app: App, at: Size) -> Bool {
  app.game.rock().cracks[at].width < 6 or app.marks().has(at)
}

// Looks for the drop, a sign for each turn, and each tight or marked place on the route.
fn expect_readable(app: App, size: (Int, Int)) {
  rock = app.game.rock()
  survey = Survey(rock, app.game.spring)
  var expected = List<Text>()
  expect drawn(app, size).contains("(●)")
  for at, crack in rock.cracks {
    if crack.course.from == player_of(app).junction {
      mark: Text = if survey.leads_to_spring(crack.course.to) { reading(app, at) } else { "×" }
      expected.push("{arrow(crack.course.turn)}{mark}")
    } else if player_of(app).crack == some(at) {
      if app.marks().has(at) { expected.push(reading(app, at)) }
    } else if app.route().has(at) and is_labeled(app, at) {
      expected.push(reading(app, at))
    }
  }

  expect labels_on(app, size).sorted() == expected.sorted()
}

// The scene is most crowded in the smallest windows, which leave it 80 by 20 under "Not saved".
type Columns = Int where 80 <= it <= 100
type Rows = Int where 20 <= it <= 26

test "every turn's sign can be read, at every junction" (
  hill: HillNumber,
  columns: Columns,
  rows: Rows,
  spring: Spring,
  chosen: Plan,
) {
  var seen = Set<Int>()
  var waiting = List.filled_by(sinkhole_count, at => at_sinkhole(spring, hill, at, chosen))
  while waiting.pop() is some(app) {
    expect_readable(app, (columns, rows))
    for crack in app.game.rock().cracks {
      course = crack.course
      is_new = course.to < lattice.first_spring and not seen.has(course.to)
      if course.from == player_of(app).junction and is_new {
        seen.add(course.to)
        waiting.push(after_turn(app, course.turn))
      }
    }
  }
}

test "the numbers on the suggested route are its widths and marks, from the top down" (
  hill: HillNumber,
  spring: Spring,
) {
  app = App.resume(Game(hill, spring))
  route = Survey(app.game.rock(), spring).cracks_from(app.sinkhole)
  expect labels_on(app, (100, 40)) == route.map(at => reading(app, at))
}

test "between rounds, every sinkhole's forecast and marks can be read on either plan" (
  hill: HillNumber,
  columns: Columns,
  rows: Rows,
  spring: Spring,
  chosen: Plan,
) {
  var app = App.resume(Game(hill, spring))
  if chosen is :water { app.switch_plan() }
  for turn in [Turn.left, :left, :right, :right, :right, :right] {
    app.turn(turn)
    expect labels_on(app, (columns, rows)) == app.route().map(at => reading(app, at))
    expect beside_sinkholes(drawn(app, (columns, rows)).lines()[0])
      == app.guide.forecasts.map(found => found.map(it => "{it.gauge.percent}%") else "×").join(" ")
  }
}
