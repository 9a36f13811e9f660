// Whole rounds and games, played by the plans.
import ./gauge
import ./samples { player_of }

fn App.is_falling(self) -> Bool { @game.race is some(race) and race.player().outlet() is none }

fn App.aim_at(edit self, sinkhole: Int) {
  while @sinkhole != sinkhole {
    @turn(if @sinkhole < sinkhole { :right } else { :left })
  }
}

// Takes each white turn, and spends the units that are marked for each crack.
fn App.follow_plan(edit self) {
  while @stage() is :racing {
    if player_of(self).is_waiting() { @turn(@game.rock().cracks[@cracks_ahead()[0]].course.turn) }
    while player_of(self).crack is some(at) and @marks().has(at) { @dissolve() }
    @tick()
  }
}

test "the water plan wins Alder Well, even coming last every time" {
  is_last = each(true, false)
  var app = App.resume(Game(1, :west))
  app.switch_plan()
  while app.stage() is :choosing_sinkhole {
    app.aim_at(
      app.guide.forecasts.find_max_by(found => found?.gauge.percent else 0) else panic("five")
    )
    app.confirm()
    while is_last and app.game.race?.finishers.size != some(2) { app.tick() }
    app.follow_plan()
    if is_last { expect app.game.last_finishers.find(:west) == 2 }
  }

  expect app.stage() == :over(:won) and app.game.rounds_played == 9
}

type Move = turn(Turn) | space | enter | tab | fall
type Moves = List<Move> where it.size <= 60

fn App.play(edit self, move: Move) {
  match move {
    :turn(turn) => @turn(turn)
    :space => @dissolve()
    :enter => @confirm()
    :tab => @switch_plan()
    :fall => for _ in 0..15 { @tick() }
  }
}

test "a game with Tab pressed goes just as one without" (
  hill: HillNumber,
  spring: Spring,
  moves: Moves,
) {
  var plain = App.resume(Game(hill, spring))
  var switching = copy plain
  for move in [Move.enter] + moves {
    switching.play(move)
    if move is not :tab { plain.play(move) }
    expect switching.game.rock() == plain.game.rock() and switching.game.race == plain.game.race
    expect switching.game.next_acid() == plain.game.next_acid()
    expect switching.sinkhole == plain.sinkhole
  }
}

test "in a race, the water plan's route changes only when the player leaves it" (
  hill: HillNumber,
  spring: Spring,
  sinkhole: Sinkhole,
  choices: List<u8>,
) {
  var app = App.resume(Game(hill, spring)), step = 0
  app.switch_plan()
  app.aim_at(sinkhole)
  var learned = app.route()
  app.confirm()
  while app.is_falling() {
    player = player_of(app)
    if player.crack is some(at) {
      if not learned.has(at) { learned = Plan.water.route(app.game.rock(), player) }
      learned.retain(later => later >= at)
    }

    expect app.route() == learned
    expect app.marks().size <= player.acid and app.marks().all(at => learned.has(at))

    // Once the choices run out, it takes any turn that's open.
    step += 1
    match choices.get(step / 4) {
      some(0..=2) if step % 4 == 0 => app.dissolve()
      some(choice) if step % 4 == 0 => app.turn(Turn.all[choice % 3])
      none if player.is_waiting() => app.turn(Turn.all[step % 3])
      else => app.tick()
    }
  }

  if app.stage() is :racing { expect app.route().is_empty() and app.marks().is_empty() }
}

test "with the rivals out, following the water plan digs its marks and meets its forecast" (
  hill: HillNumber,
  spring: Spring,
  sinkhole: Sinkhole,
) {
  var game = Game(hill, spring)
  if not Survey(game.rock(), spring).leads_to_spring(sinkhole) { return }
  game.switch_plan()
  game.start_round(sinkhole)
  while game.race?.finishers.size != some(2) { game.tick() }
  var app = App.resume(game)
  marks = app.marks()
  forecast = Plan.water.forecast(game.rock(), player_of(app))
  app.follow_plan()
  for at, crack in app.game.rock().cracks {
    expect crack.width == game.rock().cracks[at].width + marks.count(mark => mark == at)
  }

  expect forecast?.gauge == gauge.Gauge(app.game.rock(), app.game.flow(), spring)
}

test "a hill that starts on a spring is just as if that spring had been picked in a new folder" (
  hill: HillNumber,
  spring: Spring,
) {
  var picked = App(hill)
  for _ in 0..2 { picked.turn(:left) }
  for _ in 0..Int(spring) { picked.turn(:right) }
  expect App(hill, spring) == picked
}
