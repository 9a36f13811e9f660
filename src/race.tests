import ./geology { HillNumber }
import ./rock { Width }
import ./samples { even_rock, worn_rock }

type Move = steer(Turn) | dissolve | wait

// Takes every turn at once, and spends no more acid.
fn Race.hurry_down(edit self) {
  for _ in 0..1_000 {
    if @is_over() { return }
    if rival.choose_turn(@rock, @player()) is some(turn) { _ = @steer(turn) }
    @tick()
  }
}

test "whatever the player does, the round ends and its acid adds up" (
  hill: HillNumber,
  widths: List<Width>,
  goal: Spring,
  sinkhole: Sinkhole,
  moves: List<Move>,
) {
  before = worn_rock(hill, widths)
  var race = Race(before, goal, sinkhole, [])
  for move in moves {
    match move {
      :steer(turn) => _ = race.steer(turn)
      :dissolve => race.dissolve() catch _ {}
      :wait => for _ in 0..15 { race.tick() }
    }
  }

  race.hurry_down()
  expect race.is_over()
  widening = race.rock.cracks.sum(crack => crack.width) - before.cracks.sum(crack => crack.width)
  expect widening == 5 + 3 + 3 - race.drops.sum(drop => drop.acid)
  expect race.drops[1..].all(drop => drop.outlet() == some(drop.goal))
}

test "rivals go on without a player who dithers, and spend all their acid" {
  var race = Race(geology.fresh_rock(1), :middle, 2, [])
  for _ in 0..500 { race.tick() }
  expect not race.is_over() and race.drops.map(drop => drop.acid) == [5, 0, 0]
  race.hurry_down()
  expect race.finishers.find(:middle) == 2
}

test "a rival spreads its acid over the tightest places" {
  var race = Race(even_rock(2), :west, 0, [])
  race.hurry_down()
  expect race.rock.cracks.count(crack => crack.width == 3) == 6
}

test "the last round's order decides this round's acid" {
  race = Race(even_rock(2), :middle, 2, [:middle, :east, :west])
  expect race.drops.map(drop => (drop.goal, drop.acid)) == [(:middle, 7), (:west, 3), (:east, 4)]
}

test "coming out of the wrong spring earns no place" {
  var race = Race(even_rock(2), :west, 2, [])
  while not race.is_over() {
    _ = race.steer(:down)
    race.tick()
  }

  expect race.player().outlet() == :middle and not race.finishers.has(:west)
}

// Returns a race in which each drop is at the top of the last crack before its spring.
fn neck_and_neck(goal: Spring) -> Race {
  var race = Race(even_rock(9), goal, Int(goal) * 2, [])
  race.currents.fill(0)
  for edit drop in race.drops {
    while rival.choose_turn(race.rock, drop) is some(turn) {
      _ = drop.steer(race.rock, turn)
      if drop.junction == drop.goal.junction { break }
      while not drop.is_at_junction() { drop.fall(race.rock, race.currents) }
    }
  }

  race
}

test "the player wins a dead heat" {
  goal = each(Spring.all)
  var race = neck_and_neck(goal)
  while race.finishers.is_empty() { race.tick() }
  expect race.finishers.size == 3 and race.finishers[0] == goal
}

test "the player loses by a single tick" {
  goal = each(Spring.all)
  var race = neck_and_neck(goal)
  for edit drop in race.drops[1..] { drop.fall(race.rock, race.currents) }
  while not race.is_over() { race.tick() }
  expect race.finishers.find(goal) == 2
}

test "a crack's current is its percentage of the hill's water" {
  race = Race(geology.fresh_rock(1), :middle, 2, [])
  for at, stream in flow.through(race.rock).streams {
    expect race.currents[at] == stream.water / 100
  }
}

test "widening speeds a drop at once" {
  var plain = Race(even_rock(2), :middle, 2, [])
  _ = plain.steer(:down)
  plain.tick()
  var widened = copy plain
  widened.dissolve()
  expect widened.after_tick().player().progress > plain.after_tick().player().progress
}

// Returns the ticks at which a drop spends acid, and the tick at which it comes out.
fn timetable(take race: Race, at: Size) -> (List<Int>, Int) {
  var spent = List<Int>(), ticks = 0
  while race.drops[at].outlet() is none {
    acid = race.drops[at].acid
    if race.player().next_turn is none
        and rival.choose_turn(race.rock, race.player()) is some(turn) {
      _ = race.steer(turn)
    }

    race.tick()
    ticks += 1
    if race.drops[at].acid < acid { spent.push(ticks) }
  }

  (spent, ticks)
}

// These were recorded from the game. A single tick can decide a place.
test "each drop keeps its pace, and each rival its timing" {
  race = Race(geology.fresh_rock(1), :middle, 2, [:west, :east])
  expect timetable(race, 0) == ([], 168)
  expect timetable(race, 1) == ([11, 31, 32, 61, 161], 179)
  expect timetable(race, 2) == ([11, 12, 91, 181], 231)
}
