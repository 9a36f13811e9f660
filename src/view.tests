// A Session runs the view with no terminal.
import json
import ./bots
import ./geology { HillNumber }
import ./lattice { Junction, Sinkhole, Spring, Turn }
import ./plan { Plan }
import ./readers { dot_count, forecasts, gauges, percentages, scene_rows }
import ./rock { Rock, Width }
import ./samples {
  at_sinkhole, first_round_keys, fresh_gauges, player_of, restart_question, round_2_gauges,
  worn_rock,
}

type Screen {
  app: App = App(1),
  save_status: SaveStatus = :rounds_saved(0),
  session: ui.Session = ui.Session.new((80, 24)),
}

fn Screen.frame(edit self) -> tui.Frame {
  @session.render((edit provider) => with ui.View = edit provider { show(edit @app, @save_status) })
}

fn Screen.text(edit self) -> Text { @frame().text() }

fn Screen.press(edit self, keys: Str) -> Text {
  _ = @text()
  @session.send_keys(keys)
  @text()
}

fn Screen.wait(edit self, ticks: Int) {
  for _ in 0..ticks {
    @session.advance(tick)
    _ = @text()
  }
}

test "arrows and letters choose a spring, and stop at the ends" {
  var screen = Screen {}
  expect screen.text().contains("[Mill Rising]")
  expect screen.press("\x1b[D\x1b[D").contains("[Alder Well]")
  expect screen.press("ddd").contains("[Fern Keld]")
  expect screen.press("\r").contains("You carry 5 acid.")
}

test "Space spends acid, but only in a crack" {
  var screen = Screen {}
  expect screen.press("\r\r").contains("Choose a turn!")
  expect screen.press(" ").contains("Acid only works inside a crack.")
  _ = screen.press("asd")
  screen.wait(2)
  expect screen.press("  ").contains("Acid ●●●····")
  expect screen.press("    ").contains("Your acid is spent.")
}

test "the race stands still while it's paused or can't be seen" {
  var screen = Screen {}
  expect screen.press("\r\rp").contains("wider way out")
  before = screen.app.game
  screen.wait(20)
  _ = screen.press("p")
  screen.session.resize((60, 10))
  expect screen.text().contains("80 by 24")  // The view learns its size as it's drawn.
  screen.wait(20)
  expect screen.app.game == before
  screen.session.resize((200, 60))
  screen.wait(3)
  expect screen.app.game != before
}

test "no keys can narrow a crack once the spring is chosen" (choices: List<u8>) {
  var screen = Screen {}
  _ = screen.press("\r")
  for choice in choices.first_items(30) {
    before = screen.app.game.rock().cracks.map(crack => crack.width)
    _ = screen.press(["a", "s", "d", " ", "\r", "p"][choice % 6])
    for _ in 0..25 { screen.app.tick() }
    for at, crack in screen.app.game.rock().cracks { expect crack.width >= before[at] }
  }
}

test "a notice gives way to the prompt, which suggests a turn" {
  var screen = Screen {}
  expect screen.press("\r\rs").contains("No crack leads that way.")
  screen.wait(21)
  expect screen.text().contains("Choose a turn! → needs the least digging.")
}

test "a player with a cave but too little water is pointed to Tab, until they press it" {
  var game = Game(1, :west)
  while not Survey(game.rock(), :west).has_cave() {
    expect not Screen { app: App.resume(game) }.text().contains("Tab shows")
    bots.play_round(edit game, :quick)
  }

  var screen = Screen { app: App.resume(game) }
  expect screen.press("aa").contains("This route is a cave. Tab shows where water is.")
  expect screen.press("dd").contains("You have a cave. Tab shows where water is.")
  expect screen.press("dd").contains("No route from here. Tab shows where water is.")
  expect screen.press("\t").contains("No route from here reaches your spring.")
  expect screen.press("aaaa").contains("Now dig to take over half of the water.")
}

test "all of the help fits in 80 by 24" {
  lines = Screen {}.press("?").lines().map(line => line.replace("│", " "))
  help = lines.join(" ").words().list().join(" ")
  expect help.contains(instructions.words().list().join(" ") + " Enter carry on q quit")
  expect help.contains("Forecasts leave out the rivals' digging.")
  expect help.contains("r Start this hill again")
}

fn game_in(rock: Rock, spring: Spring = :middle) -> Game {
  json.decode<Game>(`{"hill":1,"spring":"` + spring.name + `","settled":` + json.encode(rock) + "}")
}

test "the screen reads 51%, and the spring runs, at one unit over half and not before" {
  (widths, water, percent): ([Width; 9], Int, Int) = each(
    ([6, 6, 8, 9, 9, 8, 6, 9, 3], 4_999, 50),
    ([6, 8, 6, 6, 7, 6, 5, 9, 7], 5_000, 50),
    ([5, 7, 8, 6, 9, 3, 6, 9, 4], 5_001, 51),
  )
  game = game_in(worn_rock(1, widths))
  expect game.flow().at_spring(:middle) == water and Survey(game.rock(), :middle).has_cave()
  var screen = Screen { app: App.resume(game) }
  expect percentages(screen.text())[1] == percent
  expect screen.text().contains("Mill Rising runs!") == (percent == 51)
}

test "each spring shows its own water, as the round began" {
  var screen = Screen {}
  before = screen.app.game.flow()
  expected = Spring.all.map(spring => (before.at_spring(spring) + 99) / 100)
  expect percentages(screen.press("\r\r")) == expected
  for _ in 0..500 { screen.app.tick() }
  expect percentages(screen.text()) == expected
}

fn picture_of(rock: Rock) -> Text { final_picture(App.resume(game_in(rock)), :rains_ended) }

test "in the kept picture, each unit of a crack's width adds to it" {
  var rock = worn_rock(1, [1])
  at = each(0..10) * (rock.cracks.size - 1) / 9
  while rock.cracks[at].width < 9 {
    before = dot_count(picture_of(rock))
    rock.widen(at)
    expect dot_count(picture_of(rock)) > before
  }
}

fn Screen.is_waiting(edit self) -> Bool { @text().contains("Choose a turn!") }

// Returns the width of the crack that these turns from the middle sinkhole end in.
fn Screen.width_after(self, turns: [Turn]) -> Width {
  rock = @app.game.rock()
  var junction: Junction = 2, width: Width = 1
  for turn in turns {
    crack = rock.cracks[rock.exit(junction, turn) else panic("a crack leads that way")]
    (junction, width) = (crack.course.to, crack.width)
  }

  width
}

// Returns hill 1's first race, with the player waiting after one turn to the right.
fn at_junction() -> Screen {
  var screen = Screen { app: at_sinkhole() }
  _ = screen.press("d")
  screen.wait(24)
  expect screen.is_waiting()
  expect screen.width_after([:right]) == 3 and screen.width_after([:right, :down]) == 1
  screen
}

test "at a junction, Space widens the crack above before a turn, and the chosen one after it" {
  (keys, above, below, acid) = each(("s ", 3, 2, 4), ("\x1b[B ", 3, 2, 4), (" s  ", 4, 3, 2))
  var screen = at_junction()
  _ = screen.press(keys)
  expect screen.width_after([:right]) == above and screen.width_after([:right, :down]) == below
  expect player_of(screen.app).acid == acid
}

test "at a junction, the second of two quick turns is for the junction below" {
  var screen = at_junction()
  _ = screen.press("sa")
  var turns = List<Turn>()
  while not screen.is_waiting() {
    screen.wait(1)
    at = player_of(screen.app).crack else panic("it's underground")
    turns.push(screen.app.game.rock().cracks[at].course.turn)
  }

  turns.dedup()
  expect turns == [:down, :left]
}

test "after a turn that leads nowhere, the drop goes on waiting in the crack above" {
  var screen = at_junction()
  _ = screen.press("d ")
  screen.wait(2)
  expect screen.is_waiting() and screen.width_after([:right]) == 4
}

test "at a sinkhole, a quick turn and Space widen the first crack" {
  var screen = Screen { app: at_sinkhole() }
  expect not screen.press("d ").contains("Acid only works inside a crack.")
  expect screen.width_after([:right]) == 4 and player_of(screen.app).acid == 4
}

table RaceKey | typed: Str {
  left        | "a"
  down        | "s"
  right       | "d"
  space       | " "
}

// Every crack takes more ticks to fall through than this has keys.
type Roll = List<RaceKey> where it.size <= 6

// A descent has at most 10 waits, so this leaves room for rolls that go nowhere.
type Rolls = List<Roll> where it.size <= 40

// Returns a race in which the rivals are out, so that only the player changes the rock.
fn alone_at(hill: HillNumber, sinkhole: Sinkhole) -> App {
  var game = Game(hill, :middle)
  game.start_round(sinkhole)
  while game.race is some(race) and race.finishers.size < 2 { game.tick() }
  App.resume(game)
}

// Falls until the drop needs another turn, or the round ends.
fn Screen.come_to_rest(edit self) {
  while @app.stage() is :racing and not player_of(@app).is_waiting() { @app.tick() }
}

test "from any wait, keys pressed together do what they do when pressed slowly" (
  hill: HillNumber,
  sinkhole: Sinkhole,
  rolls: Rolls,
) {
  start = alone_at(hill, sinkhole)
  var quick = Screen { app: start }, slow = Screen { app: start }
  for roll in rolls {
    _ = quick.press(roll.map(key => key.typed).join(""))
    for key in roll {
      _ = slow.press(key.typed)
      slow.wait(1)
    }

    quick.come_to_rest()
    slow.come_to_rest()
    expect quick.app.game.rock() == slow.app.game.rock()
    expect quick.app.game.race?.player() == slow.app.game.race?.player()
    if quick.app.stage() is not :racing { return }
  }
}

test "a turn that's chosen while falling can be changed, and Space widens the crack above it" {
  var screen = Screen { app: at_sinkhole() }
  _ = screen.press("d")
  screen.wait(1)
  _ = screen.press("s")

  // A drop that has its turn touches the junction for one tick, but doesn't wait there.
  is_last_moment = each(false, true)
  while is_last_moment and not player_of(screen.app).is_at_junction() { screen.wait(1) }
  _ = screen.press("a ")
  expect screen.width_after([:right]) == 4 and player_of(screen.app).next_turn == :left
}

// Lets time pass in steps that are shorter than a tick, and don't depend on its length.
fn Screen.pass_time(edit self, time: Duration) {
  for _ in 0..time.ms() / 10 {
    @session.advance(10ms)
    _ = @text()
  }
}

test "the first crack takes about a second" {
  var screen = Screen { app: at_sinkhole() }
  _ = screen.press("d")
  screen.pass_time(800ms)
  expect not player_of(screen.app).is_at_junction() and not screen.is_waiting()
  screen.pass_time(400ms)
  expect player_of(screen.app).is_at_junction() and screen.is_waiting()
}

test "the race runs four times as fast once the player is out, and not before" {
  var screen = Screen { app: at_sinkhole() }, fast_ticks = 0
  while screen.app.game.race is some(race) {
    is_out = race.player().outlet() is not none
    if race.player().is_waiting() { _ = screen.press("dsa") }
    var expected = copy screen.app.game
    for _ in 0..(if is_out { 4 } else { 1 }) { expected.tick() }
    screen.wait(1)
    expect screen.app.game == expected
    if is_out { fast_ticks += 1 }
  }

  expect fast_ticks > 1
}

test "hill 1's springs start with these numbers" {
  expect gauges(Screen {}.press("\r")) == fresh_gauges
}

fn expect_true_gauges(edit screen: Screen) {
  game = screen.app.game
  expect gauges(screen.text()) == Spring.all.map(spring => {
    acid = Survey(game.rock(), spring).entrances().map(entrance => entrance.acid_needed).min()
      else panic("a hill has a route to every spring")
    cave: Text = if acid == 0 { "cave open" } else { "{acid} to dig" }
    "{(game.flow().at_spring(spring) + 99) / 100}% · {cave}"
  })
}

test "each spring shows its own water and digging, before a race and during it" (
  widths: List<Width>,
  spring: Spring,
) {
  var screen = Screen { app: App.resume(game_in(worn_rock(1, widths), spring)) }
  expect_true_gauges(edit screen)
  _ = screen.press("\r")
  for _ in 0..100 { screen.app.tick() }
  expect_true_gauges(edit screen)
}

// Chooses each turn as soon as the drop has taken the one before, and plays to the round's end.
fn Screen.descend(edit self, keys: Str) {
  for key in keys.chars {
    while player_of(@app).next_turn is not none { @wait(1) }
    _ = @press("{key}")
  }

  @come_to_rest()
}

test "the player is told their place, and the acid that the next round gives them" {
  (spring, delay, rivals_out, told, acid) = each(
    (Spring.middle, 0, 0, "First! You carry 7 acid.", 7),
    (:middle, 30, 0, "Second. You carry 6 acid.", 6),
    (:middle, 300, 2, "Last. You carry 5 acid.", 5),
    (:west, 0, 0, "Wrong spring. You carry 5 acid.", 5),
  )
  var screen = Screen { app: at_sinkhole(spring) }
  _ = screen.text()
  screen.wait(delay)
  expect screen.app.game.race?.finishers.size == rivals_out

  screen.descend(first_round_keys)
  expect screen.text().contains(told)
  expect screen.press("\r").contains("Acid {"●".repeat(acid)}{"·".repeat(7 - acid)} ")
  expect player_of(screen.app).acid == acid
}

test "whichever spring is the player's, it's their own place that they're told" {
  var game = Game(1, each(Spring.all))
  bots.play_round(edit game, each(:quick, :slow))
  place = game.last_finishers.find(game.spring) else panic("these bots find their spring")
  told = ["First! You carry 7 acid.", "Second. You carry 6 acid.", "Last. You carry 5 acid."]
  expect Screen { app: App.resume(game) }.text().contains(told[place])
}

// Returns the turns of the white route, as in "→↓←".
fn Screen.turns(self) -> Text {
  rock = @app.game.rock()
  @app.cracks_ahead().map(at => scene.arrow(rock.cracks[at].course.turn)).join("")
}

// Returns the widths and marks that are written on the hill, from the top down.
fn Screen.widths(edit self) -> Text {
  hill = scene_rows(@text())[1..].map(row => row.hill).join(" ").char_list()
  kept = hill.map(c => if c is '0'..='9' | '+' { "{c}" } else { " " }).join("")
  kept.words().list().join(" ")
}

test "the cave plan marks its narrowest cracks" {
  var screen = Screen {}
  _ = screen.press("\r")
  expect screen.app.sinkhole == 2 and screen.turns() == "→↓←↓→←↓"
  expect screen.widths() == "3 1+2 3 1+2 3 3 2+1"
}

test "a marked crack shows its width even if it's 6 or wider, and one that's 9 has no mark" {
  (width, shown) = each((Width(6), "6+1 6+1 6+1 6+1 6+1"), (9, ""))
  var screen = Screen { app: App.resume(game_in(worn_rock(4, [width]))) }
  expect screen.app.stage() is :choosing_sinkhole and screen.widths() == shown
}

test "in a race, the marks cover the crack that the player is in, from the acid that's left" {
  var screen = at_junction()
  expect screen.text().contains("0 marked here") and screen.text().contains("↓1+2")
  expect screen.press("s").contains("2 marked here") and screen.text().contains("(●)1+2")
  expect screen.press(" ").contains("1 marked here") and screen.text().contains("(●)2+1")
  expect screen.press("    ").contains("0 marked here") and not screen.widths().contains("+")
}

test "there are no marks with no way to the spring, or once the player is out" {
  var screen = Screen { app: at_sinkhole(each(:middle, :west)) }
  _ = screen.press(each("", "\t"))
  for key in first_round_keys.chars {
    _ = screen.press("{key}")
    game = screen.app.game
    is_lost = not Survey(game.rock(), game.spring).leads_to_spring(player_of(screen.app).junction)
    expect screen.widths().contains("+") == not is_lost
    while not player_of(screen.app).is_at_junction() { screen.app.tick() }
  }

  expect player_of(screen.app).outlet() == :middle and player_of(screen.app).acid == 5
  expect screen.app.marks().is_empty() and not screen.text().contains("marked")
}

fn Screen.summary(edit self) -> Text {
  scene_rows(@text()).map(row => row.summary).filter(line => not line.is_empty()).join(" / ")
}

test "each sinkhole has a forecast, and the chosen one's says what would be left to dig" {
  var screen = Screen {}
  expect forecasts(screen.text()) == "" and screen.summary() == ""
  _ = screen.press("\r")
  expect screen.summary() == "Cave plan / Forecast 55% / 21 to dig"
  expect gauges(screen.text())[1] == fresh_gauges[1]
  _ = screen.press("\r")
  expect forecasts(screen.text()) == ""
}

test "a sinkhole with no route has no forecast and no marks" {
  var screen = Screen {}
  _ = screen.press("a\rdddd")
  expect forecasts(screen.text()) == "33% 33% 30% 32% ×"
    and screen.summary() == "Cave plan / No route"
  expect screen.turns() == "" and screen.widths() == ""
  _ = screen.press("\t")
  expect forecasts(screen.text()) == "36% 37% 38% 38% ×"
    and screen.summary() == "Water plan / No route"
  expect screen.turns() == "" and screen.widths() == ""
}

test "a forecast says when the cave would be open" {
  var game = Game(1, :west)
  while Survey(game.rock(), :west).best_entrance() is some(entrance)
      and entrance.acid_needed > game.next_acid() {
    bots.play_round(edit game, :quick)
  }

  var screen = Screen { app: App.resume(game) }
  _ = screen.press("aa")
  expect screen.summary().ends_with("cave open") and gauges(screen.text())[0].ends_with("to dig")
}

test "a forecast is what the spring shows once the marks on the screen are dug" (
  widths: List<Width>,
  spring: Spring,
  sinkhole: Sinkhole,
  is_water_plan: Bool,
) {
  var rock = worn_rock(1, widths)
  var screen = Screen { app: App.resume(game_in(rock, spring)) }
  _ = screen.press("aa" + "d".repeat(sinkhole) + if is_water_plan { "\t" } else { "" })
  if screen.turns() == "" { return }

  // Each label is for the next crack on the route that has that width.
  var cracks = screen.app.route(), spent = 0
  for label in screen.widths().words() {
    (width, units) = label.cut('+')
    while "{rock.cracks[cracks[0]].width}" != width { _ = cracks.remove(0) }
    at = cracks.remove(0)
    for _ in 0..(units?.to_int() else 0) {
      rock.widen(at)
      spent += 1
    }
  }

  shown = gauges(Screen { app: App.resume(game_in(rock, spring)) }.text())[Int(spring)]
  expect spent <= 5 and screen.summary().ends_with("Forecast " + shown.replace("·", "/"))
  expect forecasts(screen.text()).words().get(sinkhole) == shown.words().first()
}

test "Tab switches to the water plan, and back" {
  var screen = Screen {}
  before = screen.press("\r")
  _ = screen.press("\t")
  expect screen.turns() == "→←←←→←←→→→"
    and screen.summary() == "Water plan / Forecast 58% / 26 to dig"
  expect screen.widths() == "3 3 3 1+2 1+2 3 2 1+1 3 3"
  expect gauges(screen.text())[1] == fresh_gauges[1]
  expect screen.press("\t") == before
}

test "of routes with the same marks, the water plan shows the one with the least digging" {
  var screen = Screen {}
  _ = screen.press("\raa\t")
  expect screen.turns() == "→→→→↓→←↓"
    and screen.summary() == "Water plan / Forecast 59% / 25 to dig"
  expect screen.widths().starts_with("1+1 1+1 1+1 1+1 1+1 ")
}

test "Tab does nothing while choosing a spring, paused or out of sight, or once the game is over" {
  (app, keys, size) = each(
    (App(1), "", (80, 24)),
    (App(1), "\rp", (80, 24)),
    (App(1), "\r\rp", (80, 24)),
    (App.resume(Game(1, :middle)), "", (60, 10)),
    (App.resume(bots.played_out(1, :middle, :quick)), "", (80, 24)),
  )
  var screen = Screen { app, session: ui.Session.new(size) }
  before = screen.press(keys)
  game = screen.app.game
  expect screen.press("\t") == before and screen.app.game == game and game.plan == :cave
}

// Returns the turn's sign that's drawn in bold.
fn Screen.bright_sign(edit self) -> Text {
  bold = @frame().runs()[1..20].flat_map(row => row.filter(run => run.style.bold))
  bold
    .flat_map(run => run.text.char_list())
    .filter(c => c is '←' | '↓' | '→')
    .map(c => "{c}")
    .join("")
}

test "the water plan's route stays put when acid is spent, and the signs and prompt follow it" {
  var screen = Screen {}
  _ = screen.press("\r\t\r\x1b[C  ")
  expect screen.turns() == "←←←→←←→→→"

  // The lone 1 is on the sign for the turn that's off the route.
  expect screen.widths() == "3 3 1 1+1 1+1 3 2 1+1 3 3"
  screen.come_to_rest()
  expect screen.text().contains("Choose a turn! ← follows") and screen.bright_sign() == "←"
  expect screen.press("\t").contains("Choose a turn! ↓ needs") and screen.bright_sign() == "↓"
}

test "the water plan is worked out afresh in a crack that's off it" {
  var screen = Screen {}
  _ = screen.press("\r\t\r\x1b[C")
  is_chosen_early = each(false, true)
  if is_chosen_early {
    _ = screen.press("\x1b[B")
    expect screen.turns() == "←←←→←←→→→"
    while player_of(screen.app).next_turn is not none { screen.wait(1) }
  } else {
    screen.come_to_rest()
    _ = screen.press("\x1b[B")
  }

  expect screen.turns() == "←↓→←↓" and screen.summary() == "Water plan / 2 marked here"

  // The first is the player's own crack, and the 2 is on the sign for the turn that's off the
  // route.
  expect screen.widths() == "1+2 3 2 1+2 3 3 2+1"
}

test "the water plan is worked out afresh on switching to it, and on reopening" {
  var screen = Screen {}
  _ = screen.press("\r\t\rd     ")
  afresh = Plan.water.route(screen.app.game.rock(), player_of(screen.app))
  expect afresh != screen.app.route()
  expect App.resume(screen.app.game).route() == afresh
  _ = screen.press("\t\t")
  expect screen.app.route() == afresh
}

test "each spring shows what the last round changed, but not in a race or once the game is over" {
  var game = Game(1, each(Spring.all))
  bot = each(bots.Bot.quick, :idle)
  var before = Screen { app: App.resume(game) }.text()
  expect not gauges(before).any(gauge => gauge.contains("("))
  loop {
    bots.play_round(edit game, bot)
    var screen = Screen { app: App.resume(game) }
    after = screen.text()
    if game.outcome() is none {
      for at, percent in percentages(after) {
        change = percent - percentages(before)[at]
        sign = if change < 0 { "-" } else { "+" }
        expect gauges(after)[at].starts_with("{percent}% ({sign}{change.abs()}) · ")
      }
    }

    expect not gauges(screen.press("\r")).any(gauge => gauge.contains("("))
    if game.outcome() is not none { break }
    before = after
  }
}

test "a round on the cave plan with no acid spent leaves these changes" {
  var screen = Screen { app: at_sinkhole() }
  screen.descend(first_round_keys)
  expect gauges(screen.text()) == round_2_gauges
}

// Returns hill 1 between its first two rounds, or once it's over.
fn at_rest(is_over: Bool) -> Screen {
  if is_over {
    return Screen { app: App.resume(bots.played_out(1, :middle, :quick)) }
  }

  var screen = Screen { app: at_sinkhole() }
  screen.descend(first_round_keys)
  screen
}

test "r asks, other keys do nothing meanwhile, and no leaves everything as it was" {
  var screen = at_rest(each(false, true))
  before = screen.press(each("", "a\t"))
  app = screen.app
  expect screen.press("y") == before and screen.app == app
  asking = screen.press("r")
  expect asking.contains(restart_question)
  for key in ["\r", "\t", "\x1b[C", "p", "?", " ", "a", "s", "r", "\x1b[6~"] {
    expect screen.press(key) == asking
  }

  expect screen.press(each("n", "\x1b")) == before and screen.app == app
  expect screen.press("y") == before and screen.app == app
}

test "r and y do nothing while choosing a spring, racing, paused or out of sight" {
  (app, keys, size) = each(
    (App(1), "", (80, 24)),
    (at_rest(false).app, "\r", (80, 24)),
    (at_rest(false).app, "\rp", (80, 24)),
    (at_rest(false).app, "p", (80, 24)),
    (at_rest(true).app, "p", (80, 24)),
    (at_rest(false).app, "", (60, 10)),
  )
  var screen = Screen { app, session: ui.Session.new(size) }
  before = screen.press(keys)
  unasked = screen.app
  for key in ["r", "y"] { expect screen.press(key) == before and screen.app == unasked }
}

test "the line of keys fits in 80 columns, and offers r just where it works" {
  var saved = at_rest(true)
  saved.save_status = :cave_saved
  var screen = each(Screen {}, Screen { app: at_sinkhole() }, at_rest(false), at_rest(true), saved)
  keys = screen.text().lines()[23]
  expect keys.trim() == key_help(screen.app.stage(), screen.save_status is :cave_saved)
  after = screen.press("r")
  expect keys.contains("r restart") == after.contains(restart_question)
  expect not after.contains("r restart")
}

test "whatever goes wrong with a save, the last four lines and the round can still be read" (
  reason: Text,
) {
  var screen = each(Screen {}, Screen { app: at_sinkhole() }, at_rest(false), at_rest(true))
  before = screen.press(each("", "r")).lines().map(line => Text(line))
  screen.save_status = :failed(reason.repeat(each(1, 100)))
  after = screen.text()
  expect after.contains("Not saved")
  for line in [before[0]] + before[20..] { expect after.lines().has(line) }
}

test "both messages can be read at once, with the result and the keys" {
  var screen = at_rest(true)
  screen.app.mark_failed_move("it's damaged")
  screen.save_status = :failed("it's full")
  text = screen.text()
  for part in ["Can't move on: it's damaged", "Not saved: it's full", "[Mill Rising]", "runs!"] {
    expect text.contains(part)
  }

  expect text.contains("n next hill   r restart   q quit")
  expect not text.contains("Your cave is saved")
}
