import ./geology { HillNumber }
import ./lattice { Junction, Sinkhole, Spring, Turn }
import ./rock { Crack, Width }
import ./samples { even_rock, worn_rock }

// Returns the units that are marked on each crack of a route with these widths.
fn spread(widths: [Width], acid: Acid) -> List<Int> {
  route = List.filled_by(widths.size, at => Size(at))
  marks = marks_for(worn_rock(1, widths), route, acid)
  route.map(at => units_on(marks, at))
}

test spread {
  [3, 1, 3, 1, 3, 3, 2], 5 => [0, 2, 0, 2, 0, 0, 1]
  [2, 2, 2], 4             => [2, 1, 1]
  [3, 1], 3                => [1, 2]
  [7, 6, 8], 2             => [1, 1, 0]
  [9, 8, 7], 7             => [0, 1, 2]
  [9], 7                   => [0]
  [1, 1], 0                => [0, 0]
  [], 7                    => []
}

fn turns_of(rock: Rock, route: [Size]) -> List<Turn> {
  route.map(at => rock.cracks[at].course.turn)
}

// A slow model of the water plan, from its rules in NOTES.md. It uses none of plan.stet's code.
data Candidate { route: List<Size>, water: Int, digging: Int, turns: List<Int> }

fn model_routes(rock: Rock, so_far: [Size], here: Junction, spring: Spring) -> List<List<Size>> {
  if here == spring.junction { return [copy so_far] }
  var routes = List<List<Size>>()
  for at, crack in reverse rock.cracks {
    if crack.course.from == here {
      routes.append(model_routes(rock, so_far + [at], crack.course.to, spring))
    }
  }

  routes
}

fn model_dug(rock: Rock, route: [Size], acid: Int) -> List<Crack> {
  var cracks = copy rock.cracks, left = acid
  for level in 1..9 {
    for at in route {
      if left > 0 and cracks[at].width == level {
        cracks[at].width += 1
        left -= 1
      }
    }
  }

  cracks
}

fn model_water_route(rock: Rock, drop: Drop) -> List<Size> {
  start: List<Size> = if drop.crack is some(at) { [at] } else { [] }
  var best: Candidate? = none
  for route in model_routes(rock, start, drop.junction, drop.goal) {
    next = Candidate {
      route,
      water: flow.through(Rock.new(model_dug(rock, route, drop.acid))).at_spring(drop.goal),
      digging: route.sum(at => 6 - min(rock.cracks[at].width, 6)),
      turns: turns_of(rock, route).map(turn => turn.columns),
    }

    if beats(next, best else next) or best is none { best = next }
  }

  best?.route else []
}

fn beats(one: Candidate, other: Candidate) -> Bool {
  if one.water != other.water { return one.water > other.water }
  if one.digging != other.digging { return one.digging < other.digging }
  one.turns < other.turns
}

// Takes each turn that's open, and stops partway down the last crack.
fn after_turns(take drop: Drop, rock: Rock, turns: [Turn]) -> Drop {
  for turn in turns.first_items(9) {
    if rock.exit(drop.junction, turn) is none { continue }
    while not drop.is_at_junction() { drop.fall(rock, List.filled(rock.cracks.size, 100)) }
    _ = drop.steer(rock, turn)
  }

  drop
}

test "the water plan and its marks agree with the model, from a sinkhole or a crack" (
  hill: HillNumber,
  widths: List<Width>,
  spring: Spring,
  sinkhole: Sinkhole,
  acid: Acid,
  turns: List<Turn>,
) {
  rock = worn_rock(hill, widths)
  for drop in [
    Drop(spring, sinkhole, acid),
    after_turns(Drop(spring, sinkhole, acid), rock, turns),
  ] {
    route = Plan.water.route(rock, drop)
    expect route == model_water_route(rock, drop)
    expect dug(rock, marks_for(rock, route, acid)).cracks == model_dug(rock, route, acid)
  }
}

test "the water plan never forecasts less water than the cave plan" (
  hill: HillNumber,
  widths: List<Width>,
  spring: Spring,
  sinkhole: Sinkhole,
  acid: Acid,
) {
  (rock, drop) = (worn_rock(hill, widths), Drop(spring, sinkhole, acid))
  (cave, water) = (Plan.cave.forecast(rock, drop), Plan.water.forecast(rock, drop))
  expect (cave is none) == (water is none)
  if cave is some(dry) and water is some(wet) { expect wet.gauge.percent >= dry.gauge.percent }
}

test "of routes that tie for water and digging, the water plan takes the leftmost" {
  // With nothing to widen, every route ties.
  rock = even_rock(9)
  route = Plan.water.route(rock, Drop(:middle, 2, 5))
  expect turns_of(rock, route)
    == [:left, :left, :left, :left, :left, :right, :right, :right, :right, :right]
}

test "of routes that tie for water, the water plan takes the one that needs the least digging" {
  rock = worn_rock(1, [])
  route = Plan.water.route(rock, Drop(:middle, 0, 5))
  expect turns_of(rock, route) == [:right, :right, :right, :right, :down, :right, :left, :down]
  expect marks_for(rock, route, 5) == route[..5]
}
