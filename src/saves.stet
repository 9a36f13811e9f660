// The folder of saved games, which has a file for each hill and a picture of each final cave.
import error
import io
import json
import ./game { Game }
import ./geology { HillNumber }

// While one of these exists, no other copy of the program can use the folder. It's held open, so
// that saves go to the folder that's locked even if that's moved.
pub type Saves { folder: io.Folder, _lock: io.Lock }

pub fn Saves.open(path: Path) -> Saves {
  folder = io.Folder.open_or_create(path)
  lock = folder.lock(0s) catch io.Error { reason: :busy, .. } {
    fail error.other("another game is using that folder")
  }

  Saves { folder, _lock: lock }
}

// Returns the highest hill that has a saved game.
pub fn Saves.last_hill(self) -> HillNumber? {
  @folder.list_names().filter_map(name => hill_of(name)).max()
}

fn game_file(hill: HillNumber) -> Text { "hill-{hill}.json" }

fn picture_file(hill: HillNumber) -> Text { "hill-{hill}.txt" }

fn hill_of(name: Str) -> HillNumber? {
  claim if result is some(hill) { name == game_file(hill) }

  digits = try (try name.strip_prefix("hill-")).strip_suffix(".json")
  hill = try HillNumber.of(try digits.to_int())
  if name == game_file(hill) { hill } else { none }
}

// Returns none if the hill hasn't been played. A damaged file is a failure, since a new game would
// be saved over it, and so is a picture whose finished game has gone.
pub fn Saves.load(self, hill: HillNumber) -> Game? {
  found = @read_game(hill)
  if found?.outcome() is none and @has_picture(hill) {
    fail error.other("hill-{hill}.txt has no finished game. Move it to play that hill")
  }

  found
}

fn Saves.read_game(self, hill: HillNumber) -> Game? {
  bytes = @folder.read(game_file(hill)) catch io.Error { reason: :missing, .. } { return none }
  game = json.decode_saved<Game>(bytes) catch e {
    fail error.other("hill-{hill}.json is damaged: {e}")
  }

  if game.hill != hill or not game.is_consistent() {
    fail error.other("hill-{hill}.json is damaged: its parts don't agree")
  }

  game
}

pub fn Saves.has_picture(self, hill: HillNumber) -> Bool { @folder.exists(picture_file(hill)) }

pub fn Saves.save(self, game: Game) {
  // **It never replaces a finished game with another,** or a file that it couldn't read.
  claim never uses files except [files.read, io.Folder.save]
  claim before io.Folder.save(_, name) {
    name == game_file(game.hill)
      and last Saves.load(hill: game.hill) returned found
      and (if found is some(there) { there.outcome() is none or there == game })
  }

  if @load(game.hill) is some(there) and there.outcome() is not none and there != game {
    fail error.other("hill-{game.hill}.json now holds another game, which is finished")
  }

  @folder.save(game_file(game.hill), json.encode(game))
}

// A picture that's there already is kept. It may be from a try that was reported as failed.
pub fn Saves.save_picture(self, hill: HillNumber, picture: Str) {
  @folder.save_new(picture_file(hill), picture) catch io.Error { reason: :exists, .. } {}
}
