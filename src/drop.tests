import ./samples { even_rock }

fn still_water(rock: Rock) -> List<Percent> { List.filled(rock.cracks.size, Percent(0)) }

// Takes one crack to its end, and returns how many ticks that took.
fn Drop.descend(edit self, rock: Rock, turn: Turn, current: Percent = 0) -> Int {
  expect @steer(rock, turn)
  var ticks = 0
  while ticks == 0 or not @is_at_junction() {
    @fall(rock, List.filled(rock.cracks.size, current))
    ticks += 1
  }

  ticks
}

fn ticks_through(width: Width, current: Percent) -> Int {
  var drop = Drop(:middle, 2, 0)
  drop.descend(even_rock(width), :down, current)
}

test "width and current both make a drop faster" {
  expect ticks_through(1, 0) > ticks_through(6, 0) > ticks_through(6, 50)
}

test "a drop waits at a junction until it's steered" {
  even = even_rock(2)
  var drop = Drop(:middle, 2, 3)
  drop.fall(even, still_water(even))
  expect drop == Drop(:middle, 2, 3)
  _ = drop.descend(even, :left)
  drop.fall(even, still_water(even))
  expect drop.junction == 7 and drop.is_at_junction()
}

test "a drop can't turn out of the hill" {
  even = even_rock(2)
  var drop = Drop(:west, 0, 3)
  for _ in 0..3 { _ = drop.descend(even, :left) }
  expect not drop.steer(even, :left) and drop.next_turn is none
}

test "acid widens a crack a unit at a time, until it runs out" {
  var even = even_rock(2), drop = Drop(:middle, 2, 3)
  _ = drop.descend(even, :down)
  for _ in 0..3 { drop.dissolve(edit even) }
  expect drop.dissolve(edit even) fails :no_acid
  expect drop.crack is some(at) and even.cracks[at].width == 5
}

test "no acid is spent above ground, in a full crack or past the spring" {
  var even = even_rock(8), drop = Drop(:middle, 2, 3)
  expect drop.dissolve(edit even) fails :not_in_a_crack
  _ = drop.descend(even, :down)
  drop.dissolve(edit even)
  expect drop.dissolve(edit even) fails :wide_open
  for _ in 0..4 { _ = drop.descend(even, :down) }
  expect drop.outlet() == :middle
  expect drop.dissolve(edit even) fails :not_in_a_crack
  expect drop.acid == 2
}
