// Each test edits a real save as a person might, and then opens it.
import json { Json }
import system { FakeDisk }
import ./bots { after_rounds }
import ./lattice { Junction, Spring, Turn }
import ./rock { Crack }

with Fs, Disk, FileInfo, FileControl = FakeDisk.new()

// These have the layout of a saved game, and none of its rules.
data GameFile {
  hill: Int,
  spring: Spring,
  rounds_played: Int,
  settled: RockFile,
  last_finishers: List<Spring>,
  race: RaceFile?,
  plan: Text = "cave",
  earlier_outflow: List<Int>?,
}

data RockFile { cracks: List<Crack> }

data RaceFile {
  rock: RockFile,
  currents: List<Int>,
  drops: List<DropFile>,
  finishers: List<Spring>,
  beat: Int,
}

data DropFile {
  goal: Spring,
  acid: Int,
  junction: Int,
  crack: Int?,
  progress: Int,
  next_turn: Turn?,
}

GameFile is Json

fn file_of(game: Game) -> GameFile { json.decode<GameFile>(json.encode(game)) }

// Returns none if it's refused as damaged.
fn opened(file: GameFile) -> Game? {
  saves = Saves.open("caves")
  io.save("caves/hill-{file.hill}.json", json.encode(file))
  var ledger = Ledger()
  saves.load(Slot { hill: file.hill }, edit ledger) catch e {
    expect "{e}".contains("is damaged")
    none
  }
}

// Returns whether a game that opens as it is, is refused once it has been edited.
fn is_refused(game: Game, change: fn(edit GameFile)) -> Bool {
  var file = file_of(game)
  expect opened(file) == game
  change(edit file)
  opened(file) is none
}

// Returns the second round, with the player still at the sinkhole.
fn racing(ticks: Int) -> Game {
  var game = after_rounds(1)
  game.start_round(2)
  for _ in 0..ticks { game.tick() }
  game
}

test "there's no round after the last" {
  expect is_refused(racing(0), (edit file) => file.rounds_played = 16)
}

fn GameFile.current(self) -> edit RaceFile { @race else panic("it's racing") }

test "a crack can't be listed twice" {
  expect is_refused(after_rounds(1), (edit file) => {
    file.settled.cracks.insert(0, file.settled.cracks[0])
  })

  expect is_refused(racing(0), (edit file) => {
    file.settled.cracks.insert(0, file.settled.cracks[0])
    file.current().rock.cracks.insert(0, file.settled.cracks[0])
    file.current().currents.insert(0, 0)
  })
}

test "a race has one drop for each spring" {
  expect is_refused(racing(0), (edit file) => file.current().drops[1].goal = each(:middle, :east))
  expect is_refused(racing(0), (edit file) => file.current().drops.truncate(each(0, 2)))
}

test "the finishers are just the drops that are out" {
  game = racing(500)
  expect game.race is some(race) and race.finishers.size == 2
  finishers: List<Spring> =
    each([:west, :west, :west, :west], [:west, :east, :west], [:middle, :west, :east], [:west])
  expect is_refused(game, (edit file) => file.current().finishers = finishers)
}

test "the last round's finishers are possible ones" {
  expect is_refused(after_rounds(1), (edit file) => file.last_finishers = [
    :west,
    :west,
    :west,
    :west,
  ])
  expect is_refused(after_rounds(0), (edit file) => file.last_finishers = [:middle])
}

test "the player's drop is for the player's spring" {
  expect is_refused(racing(0), (edit file) => file.current().drops.swap(0, 1))
}

test "a race's cracks can't be narrower than the last round left them" {
  expect is_refused(racing(0), (edit file) => {
    // The total stays the same, so the acid still adds up.
    edit cracks = file.current().rock.cracks
    cracks[cracks.find_where(crack => crack.width == 3) else panic("some are 3 wide")].width = 2
    cracks[cracks.find_where(crack => crack.width == 1) else panic("some are 1 wide")].width = 2
  })
}

test "a drop can't carry more than it was given" {
  expect is_refused(racing(0), (edit file) => file.current().drops[1].acid = 7)
  expect is_refused(racing(0), (edit file) => {
    file.current().drops[0].acid -= 1
    file.current().drops[1].acid += 1
  })
}

test "a race's widening has to match the acid that's gone" {
  expect is_refused(racing(0), (edit file) => file.current().rock.cracks[0].width += 1)
  expect is_refused(racing(500), (edit file) => file.current().drops[1].acid += 1)
  expect is_refused(racing(0), (edit file) => file.current().drops[0].acid -= 1)
}

test "the rock has to be the hill's own, and no narrower" {
  expect is_refused(after_rounds(0), (edit file) => file.hill = 2)
  expect is_refused(after_rounds(2), (edit file) => {
    at = Game(1, :middle).rock().cracks.find_where(crack => crack.width == 2) else panic("some are")
    file.settled.cracks[at].width = 1
  })
}

test "the rock can't be wider than its rounds had acid for" {
  // These bots spend every unit.
  expect is_refused(after_rounds(each(0..=3)), (edit file) => file.settled.cracks[0].width += 1)
}

test "a real game opens wherever it was saved" {
  (hill, spring, bot) = each(
    (1, Spring.middle, bots.Bot.quick),
    (2, :west, :slow),
    (3, :east, :aimless),
    (1, :middle, :idle),
  )
  var game = Game(hill, spring), ticks = 0
  while game.outcome() is none {
    if game.race is none { game.start_round(game.rounds_played % 5) }
    ticks += 1
    bots.play_tick(edit game, bot, ticks)
    if game.race is none or ticks % 97 == 0 { expect opened(file_of(game)) == game }
  }
}

// The first release saved this in mid-race. It stops opening if a hill's number gives other cracks.
const early_save: [u8] = embed "golden/hill-3.json"

test "a game that the first release saved still opens" {
  game = opened(json.decode<GameFile>(early_save))
  expect game?.rounds_played == 3 and game?.race is not none
}

// Early releases left a steered drop where it was until the next tick, and could save it there.
test "a drop that was saved with its turn chosen opens, and takes that turn" {
  var game = racing(0)
  turn = each(Turn.right, :down)
  if turn == :down {
    _ = game.steer(:right)
    for _ in 0..30 { game.tick() }
  }

  var file = file_of(game)
  file.current().drops[0].next_turn = turn
  chosen = game.rock().exit(Junction(file.current().drops[0].junction), turn)
  var again = opened(file) else panic("it's refused")
  again.tick()
  expect chosen is not none and again.race?.player().crack == chosen
}

test "a game that's saved just as the drop is steered opens" {
  var game = racing(0)
  expect game.steer(:right)
  expect opened(file_of(game)) == game
}

test "the plan is saved, and has to be one of the two" {
  var game = each(after_rounds(1), racing(100))
  game.switch_plan()
  expect opened(file_of(game))?.plan == :water
  expect is_refused(game, (edit file) => file.plan = "dry")
}

test "the water before the last round has to be all the rain, and there has to be such a round" {
  outflow: List<Int> = each([], [5_000, 5_000], [3_000, 3_000, 3_000], [-1, 1, 10_000])
  expect is_refused(after_rounds(1), (edit file) => file.earlier_outflow = outflow)
  expect is_refused(after_rounds(0), (edit file) => file.earlier_outflow = [3_000, 3_000, 4_000])
}

test "a race's currents are those that it began with" {
  expect is_refused(racing(500), (edit file) => file.current().currents[0] += 1)
}

test "a drop that hasn't entered a crack is at a sinkhole" {
  expect is_refused(racing(0), (edit file) => file.current().drops[0].junction = 66)
}

test "a file's name gives back its slot, so no two slots share a file" (slot: Slot) {
  expect slot_of(game_file(slot), ".json") == slot and slot_of(picture_file(slot), ".txt") == slot
  expect slot_of(game_file(slot), ".txt") is none and slot_of(picture_file(slot), ".json") is none
}

test "a hill's last slot is its highest, whatever else is in the folder" {
  saves = Saves.open("caves")
  names = [
    "hill-1.json", "hill-1-game-9.json", "hill-1-game-10.json", "hill-12-game-30.json",
    "hill-3-game-2.txt", "hill-2-game-02.json", "hill-2-game-0.json", "hill-20-game-1.json",
    "hill-2-game-.json", "hill-2-game-5.json.bak", "hill-30-game-2.txt",
  ]
  for name in names { io.save("caves/{name}", "") }
  expect [1, 2, 3, 12].map(hill => saves.last_slot(HillNumber(hill)).number) == [10, 1, 2, 30]
  expect saves.last_hill() == 12
}
