// The folder of saved games, which has a file for each game and a picture of each final cave.
import error
import file_changes { PendingFile, SaveOptions }
import io
import json
import system { unquoted_line }
import ./game { Game }
import ./geology { HillNumber }

type GameNumber = Int where it >= 1

// Names the files of one of a hill's games. A finished game keeps its slot for good, and the hill's
// next game takes the next one.
pub data Slot { hill: HillNumber, number: GameNumber = 1 }

// While one of these exists, no other copy of the program can use the folder. It's held open, so
// that saves go to the folder that's locked even if that's moved.
pub type Saves { folder: io.Folder, _lock: io.Lock }

// What this run has done in the folder, which decides what a save may write and what it must. It
// doesn't say whether a game is saved. A save reads the disk for that, and save_status.stet keeps
// the answer.
pub type Ledger {
  // The games that it opened in each slot, or tried to write there, since a write that fails may
  // still have landed. A save may replace only these.
  games: List<Frozen<(Slot, Game)>>,
  // Where it last opened or saved a finished game. That game's files may be put back, even beside a
  // picture or a later game.
  finished_slot: Slot? = none,
  // Set when a write lands and then fails. Its file reads back, but a power cut could lose it, so
  // the next save writes the game even if it's there.
  must_write_again: Bool = false,
}

pub fn Ledger.new() -> Ledger { Ledger { games: [] } }

fn Ledger.has(self, slot: Slot, game: Game) -> Bool {
  @games.any(entry => entry.0 == slot and entry.1 == game)
}

fn Ledger.add(edit self, slot: Slot, game: Game) {
  claim every place: Slot {
    every other: Game {
      @has(place, other) == ((old self).has(place, other) or (place == slot and other == game))
    }
  }

  if not @has(slot, game) { @games.push(Frozen.of((slot, game))) }
}

spec fn grew_only_by(before: Ledger, after: Ledger, slot: Slot, game: Game?) -> Bool {
  every place: Slot {
    every other: Game {
      if after.has(place, other) {
        before.has(place, other) or (place == slot and game == some(other))
      }
    }
  }
}

pub fn Saves.open(path: Path) -> Saves {
  folder = io.Folder.open_or_create(path)
  lock = folder.lock(0s) catch io.Error { reason: :busy, .. } {
    fail error.other("another game is using that folder")
  }

  Saves { folder, _lock: lock }
}

// Returns the highest hill that has a saved game.
pub fn Saves.last_hill(self) -> HillNumber? {
  @folder.list_names().filter_map(name => slot_of(name, ".json")?.hill).max()
}

// Returns where the hill's game is, or would be. A picture counts too, so that `load` notices one
// whose game has gone.
pub fn Saves.last_slot(self, hill: HillNumber) -> Slot {
  claim if succeeds { result.hill == hill }

  slots = @folder.list_names().filter_map(name => slot_of(name, ".json") else slot_of(name, ".txt"))
  Slot {
    hill,
    number: slots.filter(slot => slot.hill == hill).map(slot => slot.number).max() else 1,
  }
}

fn Slot.stem(self) -> Text {
  if @number == 1 { "hill-{@hill}" } else { "hill-{@hill}-game-{@number}" }
}

fn game_file(slot: Slot) -> Text { "{slot.stem()}.json" }

fn picture_file(slot: Slot) -> Text { "{slot.stem()}.txt" }

fn slot_of(name: Str, extension: Str) -> Slot? {
  claim if result is some(slot) { name == "{slot.stem()}{extension}" }

  (hill, number) = (try (try name.strip_prefix("hill-")).strip_suffix(extension)).cut_text("-game-")
  slot = Slot {
    hill: try HillNumber.of(try hill.to_int()),
    number: try GameNumber.of(try (number else "1").to_int()),
  }

  if name == "{slot.stem()}{extension}" { slot } else { none }
}

// Returns none if the slot hasn't been played. A damaged file is a failure, since a new game would
// be saved over it, and so is a picture whose finished game has gone.
pub fn Saves.load(self, slot: Slot, edit ledger: Ledger) -> Game? {
  claim if succeeds { grew_only_by(old ledger, ledger, slot, result) }

  found = @read_game(slot)
  @refuse_stray_picture(slot, found)
  if found is some(game) { ledger.add(slot, game) }
  if found?.outcome() is not none { ledger.finished_slot = slot }
  found
}

fn Saves.refuse_stray_picture(self, slot: Slot, found: Game?) {
  if found?.outcome() is none and @has_picture(slot) {
    fail error.other(
      "{unquoted_line(picture_file(slot))} has no finished game. Move it to play that hill"
    )
  }
}

fn Saves.read_game(self, slot: Slot) -> Game? {
  bytes = @folder.read(game_file(slot)) catch io.Error { reason: :missing, .. } { return none }
  game = json.decode_saved<Game>(bytes) catch e {
    fail error.other("{unquoted_line(game_file(slot))} is damaged: {e}")
  }

  if game.hill != slot.hill or not game.is_consistent() {
    fail error.other("{unquoted_line(game_file(slot))} is damaged: its parts don't agree")
  }

  game
}

pub fn Saves.has_picture(self, slot: Slot) -> Bool { @folder.exists(picture_file(slot)) }

// Writes nothing if the game is there already, so that works on a full disk.
pub fn Saves.save(self, slot: Slot, game: Game, edit ledger: Ledger) {
  require slot.hill == game.hill

  // **It writes only this game, in this slot,** and adds nothing else to the ledger. `write_game`
  // says what that may replace.
  claim never uses files except [files.read, Saves.write_game]
  claim before Saves.write_game(_, place, written, own) {
    place == slot and written == game and grew_only_by(old ledger, own, slot, game)
  }

  claim grew_only_by(old ledger, ledger, slot, game)

  // **It succeeds only if it found this game there, or wrote it.**
  claim if succeeds {
    Saves.write_game returned _
      or (last Saves.read_game(slot: slot) returned found and found == some(game))
  }

  found = @read_own_game(slot, game, ledger)
  needs_writing = found != some(game) or ledger.must_write_again

  // A finished game that's only being put back has its own picture, and may have later games.
  if needs_writing and ledger.finished_slot != some(slot) {
    @refuse_later_game(slot)
    @refuse_stray_picture(slot, found)
  }

  ledger.add(slot, game)
  if needs_writing { @write_game(slot, game, edit ledger) }
  if game.outcome() is not none { ledger.finished_slot = slot }
}

// The hill would open at the later one, and a save in this slot would never be seen.
fn Saves.refuse_later_game(self, slot: Slot) {
  latest = @last_slot(slot.hill)
  if latest.number > slot.number {
    fail error.other("{unquoted_line(latest.stem())} is a later game of this hill")
  }
}

// This is `io.Folder.save`, with a last look for a game that arrived while the disk was busy.
fn Saves.write_game(self, slot: Slot, game: Game, edit ledger: Ledger) {
  claim never uses files except [
    files.read,
    file_changes.with_uncommitted_file_in,
    Disk.write_at,
    Disk.sync,
    PendingFile.commit_unsynced,
    PendingFile.commit,
  ]
  claim before file_changes.with_uncommitted_file_in(_, name) { name == game_file(slot) }
  claim if succeeds { PendingFile.commit returned _ }
  claim before PendingFile.commit(_) { PendingFile.commit_unsynced returned _ }

  // **It replaces only an unfinished game from the ledger,** and no file that it couldn't read.
  claim before PendingFile.commit_unsynced(_) {
    last Saves.read_game(slot: slot) returned found
      and (if found is some(there) {
        there == game or (there.outcome() is none and (old ledger).has(slot, there))
      })
  }

  name = game_file(slot)
  file_changes.with_uncommitted_file_in(@folder, name, SaveOptions { mode: 0o666 }, draft => {
    written = Disk.write_at(draft.file, 0, json.encode(game))
    if written is :failed(reason) { fail @folder.error(name, reason) }
    if Disk.sync(draft.file, true) is :failed(reason) { fail @folder.error(name, reason) }
    _ = @read_own_game(slot, game, ledger)

    // The first renames it at once, and the second makes that durable.
    ledger.must_write_again = true
    draft.commit_unsynced()
    draft.commit()
    ledger.must_write_again = false
  })
}

// Returns what's in the slot, and fails unless `game` may replace it.
fn Saves.read_own_game(self, slot: Slot, game: Game, ledger: Ledger) -> Game? {
  found = @read_game(slot)
  if found is some(there) and there != game {
    if there.outcome() is not none or not ledger.has(slot, there) {
      fail error.other("{unquoted_line(game_file(slot))} now holds another game")
    }
  }

  found
}

// A picture that's there already is kept. If it's from a try that was reported as failed, writing
// its game again has made the folder's names durable.
pub fn Saves.save_picture(self, slot: Slot, picture: Str, edit ledger: Ledger) {
  claim ledger.games == old ledger.games

  if @has_picture(slot) { return }
  @folder.save_new(picture_file(slot), picture) catch e {
    if e.reason is :exists { return }
    if @has_picture(slot) catch _ { true } { ledger.must_write_again = true }
    fail e
  }
}
