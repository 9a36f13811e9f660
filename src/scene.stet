// Draws the game over the drawing of the hill: sinkholes, springs, drops and the turns ahead.
import extra/tui { Frame, Style }
import ./app { App }
import ./dots { Point }
import ./drawing { Layout }
import ./drop { Drop, crack_length }
import ./flow { all_rain }
import ./game { Game }
import ./gauge { Gauge }
import ./lattice { Sinkhole, Spring, Turn, sinkhole_count }
import ./palette { chalk, night }
import ./plan { Forecast }
import ./race { Race }
import ./rock { Course, Rock, cave_width }
import ./survey { Survey }

const spring_rows = 2
const gauge_cells = 10

pub table arrow(turn: Turn) -> Str {
  :left  => "←"
  :down  => "↓"
  :right => "→"
}

pub fn draw(edit frame: Frame, app: App) {
  game = app.game
  layout = Layout(game.hill, frame.columns, max(frame.rows - spring_rows, 0))
  is_aiming = app.stage() is :choosing_sinkhole
  (route, marks) = (app.cracks_ahead(), app.marks())
  frame.put_frame(0, 0, drawing.draw_hill(layout, game.rock(), game.flow(), game.spring, route))
  draw_sinkholes(edit frame, layout, if is_aiming { app.sinkhole } else { none })
  if is_aiming {
    draw_forecasts(edit frame, layout, app.guide.forecasts, app.sinkhole)
    draw_labels(edit frame, route_labels(layout, game.rock(), route, marks))
  }

  for spring in Spring.all { draw_spring(edit frame, layout, game, spring, is_aiming) }
  if game.race is some(race) { draw_race(edit frame, layout, race, route, marks) }
}

fn put_centered(edit frame: Frame, cell: (Int, Int), text: Str, style: Style) {
  frame.put(cell.0 - text.char_count() / 2, cell.1, text, style)
}

fn draw_sinkholes(edit frame: Frame, layout: Layout, chosen: Sinkhole?) {
  for sinkhole in 0..sinkhole_count {
    above = (layout.point(sinkhole).cell().0, 0)
    if chosen == some(sinkhole) {
      draw_player(edit frame, above)
    } else {
      put_centered(edit frame, above, "▽", palette.faint.style())
    }
  }
}

fn draw_forecasts(edit frame: Frame, layout: Layout, forecasts: [Forecast?], chosen: Sinkhole) {
  for sinkhole, forecast in forecasts {
    text: Text = if forecast is some(found) { "{found.gauge.percent}%" } else { "×" }
    tint = if sinkhole == chosen { palette.own_water } else { chalk }
    frame.put(layout.point(sinkhole).cell().0 + 2, 0, text, tint.style(bold: sinkhole == chosen))
  }
}

fn draw_player(edit frame: Frame, cell: (Int, Int)) {
  put_centered(edit frame, cell, "(●)", night.style(palette.own_water, bold: true))
}

// A turn's sign or a crack's width.
data Label { cell: (Int, Int), text: Text, style: Style }

// A label that would touch an earlier one moves down until it's clear.
fn draw_labels(edit frame: Frame, labels: [Label]) {
  var taken = List<(Int, Int)>()
  for label in labels {
    size = max(label.text.char_count(), 2)
    left = label.cell.0 - size / 2
    var row = label.cell.1
    while taken.any(cell => cell.1 == row and left - 1 <= cell.0 <= left + size) { row += 1 }
    for column in left..left + size { taken.push((column, row)) }
    put_centered(edit frame, (label.cell.0, row), label.text, label.style)
  }
}

// Labels the cracks that are tight or marked.
fn route_labels(layout: Layout, rock: Rock, route: [Size], marks: [Size]) -> List<Label> {
  route.filter(at => rock.cracks[at].width < cave_width or marks.has(at)).map(at => Label {
    cell: layout.along(rock.cracks[at].course, 0.5).cell(),
    text: width_text(rock, at, marks),
    style: chalk.style(bold: true),
  })
}

fn width_text(rock: Rock, at: Size, marks: [Size]) -> Text {
  width = rock.cracks[at].width
  if marks.has(at) { "{width}+{plan.units_on(marks, at)}" } else { "{width}" }
}

fn draw_spring(edit frame: Frame, layout: Layout, game: Game, spring: Spring, shows_change: Bool) {
  tint = palette.of_spring(spring, game.spring)
  column = layout.point(spring.junction).cell().0
  water = game.flow()
  waves = "≈".repeat(water.at_spring(spring) * gauge_cells / all_rain / 2)
  name = if spring == game.spring { "[{spring.title}]" } else { "{spring.title}" }
  put_centered(edit frame, (column, layout.rows), "{waves} {name} {waves}", tint.style(bold: true))

  gauge = Gauge(game.rock(), water, spring)
  var reading = "{gauge.percent}%"
  if shows_change and game.last_change(spring) is some(change) {
    reading.add(if change < 0 { " ({change})" } else { " (+{change})" })
  }

  reading.add(" · {gauge.cave_text()}")
  put_centered(edit frame, (column, layout.rows + 1), reading, tint.style())
}

fn position(layout: Layout, rock: Rock, drop: Drop) -> Point {
  at = drop.crack else return layout.point(drop.junction)
  layout.along(rock.cracks[at].course, F64(drop.progress) / F64(crack_length))
}

// A sign is always below its junction's row, where the player's drop can't cover it.
fn sign_cell(layout: Layout, course: Course) -> (Int, Int) {
  (column, row) = layout.along(course, 0.7).cell()
  (column, max(row, layout.point(course.from).cell().1 + 1))
}

fn draw_race(edit frame: Frame, layout: Layout, race: Race, ahead: [Size], marks: [Size]) {
  player = race.player()
  survey = Survey(race.rock, player.goal)

  for rival in race.drops[1..] {
    style = night.style(palette.of_spring(rival.goal, player.goal))
    put_centered(edit frame, position(layout, race.rock, rival).cell(), "●", style)
  }

  var signs = List<Label>()
  for turn in Turn.all {
    at = race.rock.exit(player.junction, turn) else continue
    crack = race.rock.cracks[at]
    is_astray = not survey.leads_to_spring(crack.course.to)
    is_suggested = ahead.first() == some(at)
    tint = if is_astray { palette.alarm } else if is_suggested { chalk } else { palette.faint }
    style = Style { ..tint.style(bold: is_suggested), reverse: player.next_turn == some(turn) }
    sign = if is_astray {
      "{arrow(turn)}×"
    } else {
      "{arrow(turn)}{width_text(race.rock, at, marks)}"
    }

    signs.push(Label { cell: sign_cell(layout, crack.course), text: sign, style })
  }

  // The first crack ahead shows its width on its turn's sign.
  beyond = ahead[min(1, ahead.size)..]
  draw_labels(edit frame, signs + route_labels(layout, race.rock, beyond, marks))
  (column, row) = position(layout, race.rock, player).cell()
  draw_player(edit frame, (column, row))

  // The player's own crack is labeled beside the drop, which would cover a label that stayed still.
  if player.crack is some(at) and marks.has(at) {
    frame.put(column + 2, row, width_text(race.rock, at, marks), chalk.style(bold: true))
  }
}
