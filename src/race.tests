import ./geology { HillNumber }
import ./rock { Width }
import ./samples { even_rock, worn_rock }

type Move = steer(Turn) | dissolve | wait

// Takes every turn at once, and spends no more acid.
fn Race.hurry_down(edit self) {
  for _ in 0..1_000 {
    if @is_over() { return }
    if rival.choose_turn(@rock, @player()) is some(turn) { _ = @steer(turn) }
    @tick()
  }
}

test "whatever the player does, the round ends and its acid adds up" (
  hill: HillNumber,
  widths: List<Width>,
  goal: Spring,
  sinkhole: Sinkhole,
  moves: List<Move>,
) {
  before = worn_rock(hill, widths)
  var race = Race(before, goal, sinkhole, [])
  for move in moves {
    match move {
      :steer(turn) => _ = race.steer(turn)
      :dissolve => race.dissolve() catch _ {}
      :wait => for _ in 0..15 { race.tick() }
    }
  }

  race.hurry_down()
  expect race.is_over()
  widening = race.rock.cracks.sum(crack => crack.width) - before.cracks.sum(crack => crack.width)
  expect widening == 5 + 3 + 3 - race.drops.sum(drop => drop.acid)
  expect race.drops[1..].all(drop => drop.outlet() == some(drop.goal))
}

test "rivals go on without a player who dithers, and spend all their acid" {
  var race = Race(geology.fresh_rock(1), :middle, 2, [])
  for _ in 0..500 { race.tick() }
  expect not race.is_over() and race.drops.map(drop => drop.acid) == [5, 0, 0]
  race.hurry_down()
  expect race.finishers.find(:middle) == 2
}

test "a rival spreads its acid over the tightest places" {
  var race = Race(even_rock(2), :west, 0, [])
  race.hurry_down()
  expect race.rock.cracks.count(crack => crack.width == 3) == 6
}

test "the last round's order decides this round's acid" {
  race = Race(even_rock(2), :middle, 2, [:middle, :east, :west])
  expect race.drops.map(drop => (drop.goal, drop.acid)) == [(:middle, 7), (:west, 3), (:east, 4)]
}

test "coming out of the wrong spring earns no place" {
  var race = Race(even_rock(2), :west, 2, [])
  while not race.is_over() {
    _ = race.steer(:down)
    race.tick()
  }

  expect race.player().outlet() == :middle and not race.finishers.has(:west)
}
