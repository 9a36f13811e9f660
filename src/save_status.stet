// Whether the game on the screen is saved. This is the only record of that: visit.stet keeps it up
// to date and saves by it, and view.stet shows it.
import ./app { App }
import ./game { Game }

// What the disk had of the game, when it was last opened or saved. It's only ever one of these, so
// **the screen never says both "Not saved" and "Your cave is saved".**
pub type SaveStatus =
  | unsaved            // the hill was started again, and the disk has only the game before
  | rounds_saved(Int)  // this many rounds, which is 0 on a hill that has no save yet
  | cave_saved         // the finished game and its picture
  | failed(Text)       // the last save failed, for this reason

// Returns the status of a game that has just been saved in full.
pub fn after_saving(game: Game) -> SaveStatus {
  if game.outcome() is none { :rounds_saved(game.rounds_played) } else { :cave_saved }
}

// Returns whether the screen has something to show that has to be saved first: a round's end, a
// result or a restarted hill's first round. A save that has failed waits for its next try instead.
pub fn SaveStatus.is_behind(self, app: App) -> Bool {
  match self {
    :unsaved => app.stage() is not :choosing_spring
    :rounds_saved(rounds) => app.game.rounds_played > rounds or app.stage() is :over(_)
    :cave_saved | :failed(_) => false
  }
}
