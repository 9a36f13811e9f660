// limestone [--hill N] [--folder DIR]
//
// Reads the options, runs the game on the terminal, and saves it on the way out.
import cli
import io
import screen_io { ScreenIo }
import terminal
import extra/term_ui as ui
import ./app { App }
import ./geology { HillNumber }
import ./saves { Saves }
import ./view
import ./visit { Visit }

// Race raindrops down the cracks in a hill, until your route becomes a cave.
data Options {
  hill: HillNumber?,  // the hill to play (default: the highest one saved, or 1)
  folder: cli.File?,  // where games are saved (default: caves)
}

Options is cli.Cli { hill as "--hill N", folder as "--folder DIR" }

// How long the program has to finish after a signal such as SIGTERM.
const time_to_stop = 5s

claim never uses Saves.save except [Visit.save]
claim never uses Saves.load except [Visit.open]
claim never uses App.agree_to_restart except [view.show]

// **No picture is ever replaced or removed.** Only `Saves.save` replaces anything.
claim never uses files except [files.read, Saves.open, Saves.save, io.Folder.save_new]

// Draws the screen, and does what its keys ask for. It runs again after every key and timer.
fn show(edit visit: Visit, saves: Saves) {
  visit.autosave(saves)

  // Nothing is tried again while the program is suspended, so this is the last chance.
  if view.is_suspending() { visit.try_to_save(saves) }
  view.show(edit visit.app, visit.save_status)
  if visit.app.restart is :agreed { visit.start_again(saves) }
  if view.asks_for_next_hill(visit.app) { visit.next_hill(saves) }
}

// Takes over the terminal, runs the view until it ends, and then puts the terminal back.
fn run_on_screen(edit visit: Visit, saves: Saves) -> ui.Ending {
  options = ui.Options { uses_mouse: false }
  (ending, received) = terminal.full_screen(time_to_stop, screen => with ScreenIo = screen.io() {
    ui.run(edit visit, options, (edit draft, edit provider) => with ui.View = edit provider {
      show(edit draft, saves)
    })
  })

  // If a signal stopped the program, it exits by that signal once main has returned.
  if received is some(signal) { Signals.exit_with_signal(signal) }
  ending
}

fn play(options: Options) -> u8 {
  saves = Saves.open(options.folder?.path() else "caves")
  var visit = Visit.open(saves, options.hill else saves.last_hill() else 1)
  ending: ui.Ending? = run_on_screen(edit visit, saves) catch e {
    Log.line("limestone: can't use the terminal: {e}")
    none
  }

  // The game is saved even if the terminal went away.
  visit.save(saves) catch e { return io.report(1, "limestone: can't save the game: {e}") }
  match ending {
    some(:quit) => 0
    some(:interrupted) => 130  // as a shell reports Ctrl-C
    none => 1
  }
}

fn main() -> u8 {
  options = cli.read<Options>("limestone") catch e { return cli.report(e) }
  play(options) catch e { io.report(1, "limestone: {e}") }
}
