// The screen, its words and its keys.
import extra/term_ui as ui
import extra/tui { Run }
import ./app { App, Stage }
import ./drop
import ./game { Game, Outcome, season_rounds }
import ./palette { chalk }
import ./plan
import ./race { Race }
import ./rock { cave_width }
import ./save_status { SaveStatus }
import ./scene
import ./survey { Entrance, Survey }

const tick = 50ms
const notice_time = 1s
const move_problem_time = 5s
const min_columns = 80
const min_rows = 24
const picture_size = (100, 30)
const answer_keys = "y yes   n no   q quit"

// It has to fit in a window of 80 by 24.
const instructions = """
  Make your spring run: give it over half of the hill's water, and a cave from a sinkhole with every crack {cave_width} or wider. The rains last {season_rounds} rounds.

  ← ↓ →  Choose your next turn (or a s d). Choose early to keep moving.
  Space  Spend one acid to widen the crack that you're in by one.
  Tab    Switch the white route. The cave plan needs the least digging, and
         the water plan gains the most water, and stays put as you follow it.
  r      Start this hill again, between rounds or once the game is over.
         It asks first, and a finished cave is kept.

  Numbers are widths, and 1+2 marks a crack 1 wide for 2 of your acid. In a race, the marks are spread again from the acid that you have left. Each sinkhole forecasts your spring's water after its marks, and the top left adds what would be left to dig. Forecasts leave out the rivals' digging. A sinkhole or turn marked × can't reach your spring. At a spring, (-4) is what the last round did to its percentage.

  Wide cracks are faster, and draw more water in later rounds. Beat the rival drops down, and you'll carry more acid next time. Blue water is yours. To steal a rival's, meet its stream and dig a wider way out than it has.
  """

pub fn show(edit app: App, save_status: SaveStatus) {
  // **Only y says yes.**
  claim before App.agree_to_restart(_) { last ui.is_pressed(:char('y')) returned true }
  claim if app.restart is :agreed and old app.restart is not :agreed { App.agree_to_restart called }

  // Each failure has a timer of its own, which runs whatever else is on the screen.
  if app.move_problem is not none and ui.after("move {app.move_problem_id}", move_problem_time) {
    app.clear_move_problem()
  }

  ui.with_size((columns, rows) => {
    if columns < min_columns or rows < min_rows {
      ui.text("The game is waiting for a window of at least {min_columns} by {min_rows}.")
    } else {
      draw(app, save_status)
      if app.is_paused {
        pause_dialog(edit app)
      } else if app.restart is :asking {
        restart_dialog(edit app)
      } else {
        play(edit app)
      }
    }
  })

  if ui.is_pressed(:char('q')) { ui.quit() }
}

// Returns true at n, once the game is over. Call it after `show`, so that a dialog has the key
// first. It works however small the window is.
pub fn asks_for_next_hill(app: App) -> Bool {
  app.stage() is :over(_) and app.restart is :not_asked and ui.is_pressed(:char('n'))
}

// Returns true at Ctrl-Z, even in a dialog. The key is passed on, to do the suspending.
pub fn is_suspending() -> Bool {
  var is_pressed = false
  ui.intercept_keys(event => {
    if event is :key(:char('z'), :ctrl) { is_pressed = true }
    false
  })

  is_pressed
}

fn play(edit app: App) {
  if ui.is_pressed(:left) or ui.is_pressed(:char('a')) { app.turn(:left) }
  if ui.is_pressed(:down) or ui.is_pressed(:char('s')) { app.turn(:down) }
  if ui.is_pressed(:right) or ui.is_pressed(:char('d')) { app.turn(:right) }
  if ui.is_pressed(:enter) { app.confirm() }
  if ui.is_pressed(:tab) { app.switch_plan() }
  if ui.is_pressed(:char('?')) or ui.is_pressed(:char('p')) { app.toggle_pause() }
  if ui.is_pressed(:char('r')) { app.ask_to_restart() }
  if app.stage() is :racing {
    if ui.is_pressed(:char(' ')) { app.dissolve() }
    if ui.every("fall", tick) { app.tick() }
    if not app.notice.is_empty() and ui.after(app.notice, notice_time) { app.dismiss_notice() }
  }
}

fn pause_dialog(edit app: App) {
  ui.dialog("pause", "Paused", width: :fixed(80), gap: 1, () => {
    ui.text(instructions)
    ui.label("Enter carry on   q quit", align: :center)
    for key in [tui.Key.enter, :escape, :char('?'), :char('p')] {
      if ui.is_pressed(key) { app.toggle_pause() }
    }

    if ui.is_pressed(:char('q')) { ui.quit() }
  })
}

fn restart_dialog(edit app: App) {
  ui.dialog("restart", "Start this hill again?", gap: 1, () => {
    if app.stage() is :over(_) {
      ui.label("Your finished cave will be kept.", align: :center)
    } else {
      ui.label("The new game will replace this one.", align: :center)
    }

    ui.label(answer_keys, align: :center)
    if ui.is_pressed(:char('y')) { app.agree_to_restart() }
    if ui.is_pressed(:char('n')) or ui.is_pressed(:escape) { app.cancel_restart() }
    if ui.is_pressed(:char('q')) { ui.quit() }
  })
}

fn draw(app: App, save_status: SaveStatus) {
  ui.column(height: :fill, style: chalk.style(), () => {
    ui.row(padding: (1, 0), () => {
      ui.label("A Drop Through Limestone", style: chalk.style(bold: true))
      ui.spacer()
      round = app.game.rounds_played + (if app.stage() is :over(_) { 0 } else { 1 })
      ui.label("Hill {app.game.hill} · Round {round} of {season_rounds}")
    })

    if save_status is :failed(reason) { warn("Not saved: {reason}") }
    if app.move_problem is some(reason) { warn("Can't move on: {reason}") }
    ui.canvas((edit frame) => {
      scene.draw(edit frame, app)
      for row, line in plan_summary(app) { frame.put(1, row, line, chalk.style(bold: row == 0)) }
    })

    ui.styled_text(status(app), wraps: false, align: :center)
    ui.label(
      if app.restart is :asking {
        answer_keys
      } else {
        key_help(app.stage(), save_status is :cave_saved)
      },
      style: palette.faint.style(),
      align: :center,
    )
  })
}

// It takes a row from the hill, and covers nothing.
fn warn(message: Str) {
  ui.label(message, style: palette.alarm.style(), align: :center)
}

// These lines go in the sky at the top left, where the hill leaves room for 17, 13 and 9 columns.
fn plan_summary(app: App) -> List<Text> {
  title = app.game.plan.title
  match app.stage() {
    :choosing_sinkhole => {
      forecast = app.guide.forecasts[app.sinkhole] else return [title, "No route"]
      [title, "Forecast {forecast.gauge.percent}%", forecast.gauge.cave_text()]
    }
    :racing => {
      player = app.game.race?.player() else panic("it's racing")
      at = player.crack else return [title]
      if player.outlet() is not none { return [title] }
      [title, "{plan.units_on(app.marks(), at)} marked here"]
    }
    :choosing_spring | :over(_) => []
  }
}

table key_help(stage: Stage, is_cave_saved: Bool) -> Str {
  :choosing_spring   | _     => "← → spring   Enter choose   ? how to play   q quit"
  :choosing_sinkhole | _     => "← → sinkhole  Enter start the race  Tab plan  r restart  ? how to play  q quit"
  :racing            | _     => "← ↓ → turn   Space dissolve   Tab plan   p pause   q quit"
  :over(_)           | false => "Saving your cave…   n next hill   r restart   q quit"
  :over(_)           | true  => "Your cave is saved.   n next hill   r restart   q quit"
}

fn status(app: App) -> List<Run> {
  text: Text = match app.stage() {
    :choosing_spring => "Which spring will you make run? The middle one is the easiest."
    :choosing_sinkhole =>
      "{last_result(app.game)}You carry {app.game.next_acid()} acid. {advice(app)}"
    :racing => return race_status(app, app.game.race else panic("it's racing"))
    :over(outcome) => verdict(app.game, outcome)
  }

  [Run { text, style: chalk.style(bold: app.stage() is :over(_)) }]
}

fn last_result(game: Game) -> Str {
  if game.rounds_played == 0 { return "" }
  match game.last_finishers.find(game.spring) {
    some(0) => "First! "
    some(1) => "Second. "
    some(_) => "Last. "
    none => "Wrong spring. "
  }
}

fn advice(app: App) -> Text {
  survey = Survey(app.game.rock(), app.game.spring)
  has_route = survey.leads_to_spring(app.sinkhole)
  if app.game.plan is :cave and survey.has_cave() {
    if not has_route { return "No route from here. Tab shows where water is." }
    if survey.entrances().has(Entrance { sinkhole: app.sinkhole, acid_needed: 0 }) {
      return "This route is a cave. Tab shows where water is."
    }

    return "You have a cave. Tab shows where water is."
  }

  if not has_route { return "No route from here reaches your spring." }
  if survey.has_cave() { return "Now dig to take over half of the water." }
  "Widen a whole route to {cave_width} for a cave."
}

fn race_prompt(app: App, race: Race) -> Text {
  if not race.player().is_waiting() or not app.notice.is_empty() { return app.notice }
  at = app.cracks_ahead().first() else return "Choose a turn! None reaches your spring."
  arrow = scene.arrow(race.rock.cracks[at].course.turn)
  match app.game.plan {
    :cave => "Choose a turn! {arrow} needs the least digging."
    :water => "Choose a turn! {arrow} follows the water plan."
  }
}

fn race_status(app: App, race: Race) -> List<Run> {
  player = race.player()
  acid = "●".repeat(player.acid) + "·".repeat(drop.max_acid - player.acid)
  place: Text = if player.outlet() is some(spring) {
    "Out at {spring.title}."
  } else if player.crack is some(at) {
    "This crack is {race.rock.cracks[at].width} wide."
  } else {
    "At the sinkhole."
  }

  // The padding keeps the line still as its words change.
  [
    Run { text: "Acid {acid}  ", style: palette.own_water.style(bold: true) },
    Run { text: place.pad_end(22), style: chalk.style() },
    Run { text: race_prompt(app, race).pad_end(42), style: palette.alarm.style() },
  ]
}

// Returns the picture of a finished game, which is saved beside it as plain text.
pub fn final_picture(app: App, outcome: Outcome) -> Text {
  var frame = tui.Frame.new(picture_size)
  scene.draw(edit frame, app)
  "Hill {app.game.hill}. {verdict(app.game, outcome)}\n\n{frame.text().trim_end()}\n"
}

fn verdict(game: Game, outcome: Outcome) -> Text {
  rounds = game.rounds_played.with_noun("round", "rounds")
  match outcome {
    :won => "{game.spring.title} runs! Your cave captured the hill's water in {rounds}."
    :lost_to(winner) => "{winner.title} runs. A rival's cave took the hill's water in {rounds}."
    :rains_ended => "The rains have ended, and no spring runs."
  }
}
