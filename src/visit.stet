// The hill that's open: when its game is saved, and how that game is left for another.
import extra/term_ui as ui
import ./app { App }
import ./game { Game }
import ./geology { HillNumber }
import ./save_status { SaveStatus }
import ./saves { Ledger, Saves, Slot }
import ./view

const retry_interval = 250ms

// `save_status` says when a save is due, and what the player is told. `ledger` doesn't bear on
// that. It's what `Saves` goes by, once a save has begun, to decide what it may write.
pub type Visit {
  pub app: App,
  pub readonly save_status: SaveStatus,
  slot: Slot,
  ledger: Ledger,
  // After starting again, the game that was left. It's still the hill's until a spring is chosen.
  previous_game: Frozen<(Slot, Game)>? = none,
}

pub fn Visit.open(saves: Saves, hill: HillNumber) -> Visit {
  slot = saves.last_slot(hill)
  var ledger = Ledger()
  app = if saves.load(slot, edit ledger) is some(game) { App.resume(game) } else { App(hill) }
  save_status: SaveStatus = if app.stage() is :over(_) and saves.has_picture(slot) {
    :cave_saved
  } else {
    :rounds_saved(app.game.rounds_played)
  }

  Visit { app, save_status, slot, ledger }
}

// Makes sure that the hill's game is on the disk.
pub fn Visit.save(edit self, saves: Saves) {
  // **It never takes the disk on trust,** whatever has been saved before.
  claim if succeeds and old @app.stage() is not :choosing_spring {
    Saves.save(slot: old @slot, game: old @app.game) returned _
      and (old @app.game.outcome() is none or Saves.save_picture(slot: old @slot) returned _)
  }

  // However it ended, a cave isn't called saved until its game and a picture have been.
  claim if @save_status is :cave_saved and old @save_status is not :cave_saved {
    Saves.save(slot: @slot, game: @app.game) returned _
      and Saves.save_picture(slot: @slot) returned _
  }

  claim before Saves.save_picture(_, slot) {
    any Saves.save(_, place, game) returned _ { place == slot and game.outcome() is not none }
  }

  if @app.stage() is not :choosing_spring {
    save_with_picture(saves, @slot, @app.game, edit @ledger)
    @save_status = save_status.after_saving(@app.game)
  } else if @previous_game is some((slot, game)) {
    save_with_picture(saves, slot, game, edit @ledger)
    @save_status = :unsaved
  }
}

fn save_with_picture(saves: Saves, slot: Slot, game: Game, edit ledger: Ledger) {
  saves.save(slot, game, edit ledger)

  // The picture comes second, since a finished game can draw it again after a crash.
  if game.outcome() is some(outcome) {
    saves.save_picture(slot, view.final_picture(App.resume(game), outcome), edit ledger)
  }
}

// A failure is shown on the screen while play goes on, and `autosave` tries again.
pub fn Visit.try_to_save(edit self, saves: Saves) {
  @save(saves) catch e { @save_status = :failed("{e}") }
}

// Call this before the screen is drawn, since the program may be suspended as soon as it has been.
pub fn Visit.autosave(edit self, saves: Saves) {
  if @save_status.is_behind(@app) { @try_to_save(saves) }
  if @save_status is :failed(_) and ui.every("save", retry_interval) { @try_to_save(saves) }
}

// The finished game stays on the screen until it's saved. A hill that has been played before is
// opened as it was left.
pub fn Visit.next_hill(edit self, saves: Saves) {
  claim before Visit.open(_, _) { Visit.save returned _ }

  @try_to_save(saves)
  if @save_status is :failed(_) { return }
  next = @app.game.hill.checked_add(1) else return
  self = Visit.open(saves, next) catch e { return @app.mark_failed_move("{e}") }
}

// The old game is saved first, since it's still the hill's until a spring is chosen. A finished one
// stays on the screen until that works, and then keeps its slot, so that no final cave is lost.
pub fn Visit.start_again(edit self, saves: Saves) {
  // **Nothing is started again without a yes,** and each yes counts once.
  proved require @app.restart is :agreed
  claim @app.restart is :not_asked

  // **The hill is as fresh as in a new folder.** Only a finished game can be left as it was.
  spec played = old @app.game
  claim (@app.game == Game(played.hill, played.spring) and @app.stage() is :choosing_spring)
    or (@app.game == played and played.outcome() is not none)

  // **It saves only the old game, in its own slot, and stays on that hill.**
  claim before Saves.save(_, slot, game) { slot == old @slot and game == old @app.game }
  claim before Saves.save_picture(_, slot) { slot == old @slot }
  claim @slot.hill == old @slot.hill

  // **A final cave is saved before it's left, and the new game never gets its files.**
  claim if old @app.stage() is :over(_) and @app.stage() is :choosing_spring {
    @slot.number > old @slot.number and Saves.save_picture(slot: old @slot) returned _
  }

  @app.cancel_restart()
  @try_to_save(saves)
  previous_game = Frozen.of((@slot, @app.game))
  if @app.stage() is :over(_) {
    if @save_status is :failed(_) { return }
    @slot.number = @slot.number.checked_add(1) else return
  }

  @previous_game = previous_game
  @app = App(@app.game.hill, @app.game.spring)

  // A failure stays on the screen, so that the old game's save is tried again.
  if @save_status is not :failed(_) { @save_status = :unsaved }
}
