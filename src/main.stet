// limestone [--hill N] [--folder DIR]
//
// Runs the game on the terminal, and saves it after each round and on the way out.
import cli
import io
import screen_io { ScreenIo }
import terminal
import extra/term_ui as ui
import ./app { App }
import ./game { Game }
import ./geology { HillNumber }
import ./saves { Ledger, Saves, Slot }
import ./view

// Race raindrops down the cracks in a hill, until your route becomes a cave.
data Options {
  hill: HillNumber?,  // the hill to play (default: the highest one saved, or 1)
  folder: cli.File?,  // where games are saved (default: caves)
}

Options is cli.Cli { hill as "--hill N", folder as "--folder DIR" }

// How long the program has to finish after a signal such as SIGTERM.
const time_to_stop = 5s
const retry_interval = 250ms

type State {
  app: App,
  slot: Slot,
  ledger: Ledger,
  // How many rounds this game had when it was last opened or saved.
  saved_rounds: Int,
  // After starting again, the game before this one, until this one has been saved. It's the hill's
  // until a spring is chosen.
  old_game: (Slot, Game)? = none,
}

claim never uses Saves.save except [State.save]
claim never uses Saves.load except [open_hill]
claim never uses App.agree_to_restart except [view.show]

// **No picture is ever replaced or removed.** Only `Saves.save` replaces anything.
claim never uses files except [files.read, Saves.open, Saves.save, io.Folder.save_new]

fn open_hill(saves: Saves, hill: HillNumber) -> State {
  slot = saves.last_slot(hill)
  var ledger = Ledger()
  var app = if saves.load(slot, edit ledger) is some(game) { App.resume(game) } else { App(hill) }
  if app.stage() is :over(_) and saves.has_picture(slot) { app.mark_cave_saved() }
  State { app, slot, ledger, saved_rounds: app.game.rounds_played }
}

// Makes sure that the hill's game is on the disk.
fn State.save(edit self, saves: Saves) {
  // **It never takes the disk on trust,** whatever has been saved before.
  claim if succeeds and old @app.stage() is not :choosing_spring {
    Saves.save(slot: old @slot, game: old @app.game) returned _
      and (old @app.game.outcome() is none or Saves.save_picture(slot: old @slot) returned _)
  }

  // However it ended, a cave isn't called saved until its game and a picture have been.
  claim before App.mark_cave_saved(app) {
    any Saves.save(_, slot, game) returned _ {
      game == app.game and Saves.save_picture(slot: slot) returned _
    }
  }

  claim before Saves.save_picture(_, slot) {
    any Saves.save(_, place, game) returned _ { place == slot and game.outcome() is not none }
  }

  if @app.stage() is :choosing_spring {
    if @old_game is some((slot, game)) { save_with_picture(saves, slot, game, edit @ledger) }
  } else {
    save_with_picture(saves, @slot, @app.game, edit @ledger)
    (@saved_rounds, @old_game) = (@app.game.rounds_played, none)
    if @app.stage() is :over(_) { @app.mark_cave_saved() }
  }

  @app.clear_save_problem()
}

fn save_with_picture(saves: Saves, slot: Slot, game: Game, edit ledger: Ledger) {
  saves.save(slot, game, edit ledger)

  // The picture comes second, since a finished game can draw it again after a crash.
  if game.outcome() is some(outcome) {
    saves.save_picture(slot, view.keepsake(App.resume(game), outcome), edit ledger)
  }
}

// Returns whether the screen has something to show that has to be saved without being asked.
fn State.has_news(self) -> Bool {
  match @app.stage() {
    :choosing_spring => false
    :choosing_sinkhole | :racing => @app.game.rounds_played > @saved_rounds or @old_game is not none
    :over(_) => not @app.is_cave_saved
  }
}

// Play goes on after a failure, and `autosave` tries again.
fn try_to_save(edit state: State, saves: Saves) {
  state.save(saves) catch e { state.app.mark_not_saved("{e}") }
}

// This runs before the screen is drawn, since the program may be suspended as soon as it has been.
fn autosave(edit state: State, saves: Saves) {
  if state.has_news() and state.app.save_problem is none { try_to_save(edit state, saves) }
  if state.app.save_problem is not none and ui.every("save", retry_interval) {
    try_to_save(edit state, saves)
  }

  // Nothing is tried again while it's suspended. The key is passed on, to do the suspending.
  ui.intercept_keys(event => {
    if event is :key(:char('z'), :ctrl) { try_to_save(edit state, saves) }
    false
  })
}

// The finished game stays on the screen until it's saved. A hill that has been played before is
// opened as it was left.
fn next_hill(edit state: State, saves: Saves) {
  claim before open_hill(_, _) { State.save returned _ }

  state.save(saves) catch e { return state.app.mark_not_saved("{e}") }
  next = state.app.game.hill.checked_add(1) else return
  state = open_hill(saves, next) catch e { return state.app.mark_failed_move("{e}") }
}

// The old game is saved first, since it's still the hill's until a spring is chosen. A finished one
// stays on the screen until that works, and then keeps its slot, so that no final cave is lost.
fn start_again(edit state: State, saves: Saves) {
  // **Nothing is started again without a yes,** and each yes counts once.
  proved require state.app.restart is :agreed
  claim state.app.restart is :not_asked

  // **The hill is as fresh as in a new folder.** Only a finished game can be left as it was.
  spec old_game = old state.app.game
  claim (state.app.game == Game(old_game.hill, old_game.spring)
      and state.app.stage() is :choosing_spring)
    or (state.app.game == old_game and old_game.outcome() is not none)

  // **It saves only the old game, in its own slot, and stays on that hill.**
  claim before Saves.save(_, slot, game) { slot == old state.slot and game == old state.app.game }
  claim before Saves.save_picture(_, slot) { slot == old state.slot }
  claim state.slot.hill == old state.slot.hill

  // **A final cave is saved before it's left, and the new game never gets its files.**
  claim if old state.app.stage() is :over(_) and state.app.stage() is :choosing_spring {
    state.slot.number > old state.slot.number
      and Saves.save_picture(slot: old state.slot) returned _
  }

  state.app.cancel_restart()
  is_over = state.app.stage() is :over(_)
  var app = App(state.app.game.hill, state.app.game.spring), slot = state.slot
  state.save(saves) catch e {
    if is_over { return state.app.mark_not_saved("{e}") }
    app.mark_not_saved("{e}")
  }

  if is_over { slot.number = slot.number.checked_add(1) else return }

  old_game = (state.slot, state.app.game)
  state = State { app, slot, ledger: state.ledger, saved_rounds: 0, old_game }
}

// Takes over the terminal, runs the view until it ends, and then puts the terminal back.
fn run_on_screen(edit state: State, saves: Saves) -> ui.Ending {
  options = ui.Options { uses_mouse: false }
  (ending, received) = terminal.full_screen(time_to_stop, screen => with ScreenIo = screen.io() {
    ui.run(edit state, options, (edit draft, edit provider) => with ui.View = edit provider {
      autosave(edit draft, saves)
      view.show(edit draft.app)
      if draft.app.restart is :agreed { start_again(edit draft, saves) }
      if draft.app.stage() is :over(_)
          and draft.app.restart is :not_asked
          and ui.is_pressed(:char('n')) {
        next_hill(edit draft, saves)
      }
    })
  })

  // If a signal stopped the program, it exits by that signal once main has returned.
  if received is some(signal) { Signals.exit_with_signal(signal) }
  ending
}

fn play(options: Options) -> u8 {
  saves = Saves.open(options.folder?.path() else "caves")
  var state = open_hill(saves, options.hill else saves.last_hill() else 1)
  ending: ui.Ending? = run_on_screen(edit state, saves) catch e {
    Log.line("limestone: can't use the terminal: {e}")
    none
  }

  // The game is saved even if the terminal went away.
  state.save(saves) catch e { return io.report(1, "limestone: can't save the game: {e}") }
  match ending {
    some(:quit) => 0
    some(:interrupted) => 130  // as a shell reports Ctrl-C
    none => 1
  }
}

fn main() -> u8 {
  options = cli.read<Options>("limestone") catch e { return cli.report(e) }
  play(options) catch e { io.report(1, "limestone: {e}") }
}
