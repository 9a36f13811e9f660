import ./bots
import ./game { Game }
import ./geology { HillNumber }
import ./rock { Width, full_width }
import ./samples { even_rock, worn_rock }

fn water_leaving(flow: Flow, junction: Int) -> Int {
  flow.streams.filter(stream => stream.course.from == junction).sum(stream => stream.water)
}

test "any widths give a flow, and all the rain comes out" (hill: HillNumber, widths: List<Width>) {
  flow = through(worn_rock(hill, widths))
  expect Spring.all.sum(spring => flow.at_spring(spring)) == 10_000
}

test "an even hill sends as much water west as east" {
  flow = through(even_rock(2))

  // Rounding to whole units can move a little.
  expect (flow.at_spring(:west) - flow.at_spring(:east)).abs() <= 10
  expect flow.at_spring(:west) > 1_000
}

test "a crack twice as wide passes water eight times as easily" {
  course = geology.all_courses()[0]
  expect resistance(Crack { course, width: 2 }) == 8.0 * resistance(Crack { course, width: 4 })
}

test "a widened crack never loses its share of a junction" (
  hill: HillNumber,
  widths: List<Width>,
  choice: u8,
) {
  var worn = worn_rock(hill, widths)
  at = Int(choice) % worn.cracks.size
  from = worn.cracks[at].course.from
  before = through(worn)
  if worn.cracks[at].width < full_width { worn.widen(at) }
  after = through(worn)

  // This compares two fractions, and allows each a unit for rounding.
  expect (after.streams[at].water + 1) * water_leaving(before, from)
    >= (before.streams[at].water - 1) * water_leaving(after, from)
}

// This is the sharing that NOTES.md describes, and uses none of the flow's own code. It returns the
// part of its junction's water that each crack should get.
fn described_parts(rock: Rock) -> List<F64> {
  // How hard the easiest way from each junction to a spring is.
  var easiest = [0.0; 72]
  for junction in reverse 0..69 {
    exits = rock.cracks.filter(crack => crack.course.from == junction)
    easiest[junction] = exits.map(crack => hardness(crack, easiest)).min() else panic("a dead end")
  }

  rock.cracks.map(crack => {
    exits = rock.cracks.filter(other => other.course.from == crack.course.from)
    1.0 / hardness(crack, easiest) / exits.sum(other => 1.0 / hardness(other, easiest))
  })
}

fn hardness(crack: Crack, easiest: [F64]) -> F64 {
  1.0 / F64(crack.width * crack.width * crack.width) + easiest[crack.course.to]
}

fn water_entering(flow: Flow, junction: Int) -> Int {
  rain = if junction < 5 { 2_000 } else { 0 }
  rain + flow.streams.filter(stream => stream.course.to == junction).sum(stream => stream.water)
}

fn expect_described_flow(rock: Rock) {
  flow = through(rock)
  for at, part in described_parts(rock) {
    stream = flow.streams[at]

    // A junction rounds at most twice, by half a unit each time.
    expect (F64(stream.water) - part * F64(water_entering(flow, stream.course.from))).abs() <= 1.0
  }
}

test "each crack gets its share, by the cube of its width and the easiest way on" (
  hill: HillNumber,
  widths: List<Width>,
) {
  expect_described_flow(worn_rock(hill, widths))
}

test "each crack gets its share in every round of a real game" {
  var game = Game(each(1, 2), each(Spring.all))
  while game.outcome() is none {
    bots.play_round(edit game, :quick)
    expect_described_flow(game.rock())
  }
}

fn widened(take rock: Rock, at: Size) -> Rock {
  rock.widen(at)
  rock
}

// Returns the part of its junction's water that each crack draws, before any rounding.
fn drawn_parts(rock: Rock) -> List<F64> {
  var left = [1.0; 72], parts = List<F64>()
  for at, share in shares_of_remainder(rock.cracks) {
    from = rock.cracks[at].course.from
    parts.push(left[from] * share)
    left[from] -= parts[at]
  }

  parts
}

test "widening any crack takes a share of its junction from each of its neighbors" (
  hill: HillNumber,
  widths: List<Width>,
) {
  worn = worn_rock(hill, widths)
  before = drawn_parts(worn)
  for at, crack in worn.cracks {
    if crack.width == full_width { continue }
    after = drawn_parts(widened(worn, at))
    for other, neighbor in worn.cracks {
      if other != at and neighbor.course.from == crack.course.from {
        expect after[at] > before[at] and after[other] < before[other]
      }
    }
  }
}

test "in a fresh hill, a unit of acid in any crack draws more water" {
  fresh = geology.fresh_rock(each(1..=8))
  before = through(fresh)
  for at, crack in fresh.cracks {
    gain = through(widened(fresh, at)).streams[at].water - before.streams[at].water
    expect gain >= 0

    // A junction's only exit has all of its water already, and a trickle's gain is rounded away.
    has_neighbor = fresh.cracks.count(other => other.course.from == crack.course.from) > 1
    if has_neighbor and before.streams[at].water >= 50 { expect gain > 0 }
  }
}

// This is why rule 4 in NOTES.md promises a larger share, and not more water.
test "in a contrived hill, widening a junction's only exit turns a little water away" {
  widths = "72313311132262332323322231133311222122362313121312112224311123123722343131222334463321"
    + "132322131551213432133232133334133331332"
  worn = worn_rock(45, widths.bytes.map(digit => Width(digit - '0')))
  at = worn.exit(57, :left) else panic("hill 45 has that crack")
  expect through(worn).streams[at].water == 1_688
  expect through(widened(worn, at)).streams[at].water == 1_686
}

test "a widened route feeds its spring and starves the others" {
  var even = even_rock(2)
  before = through(even)
  var route = List<Size>(), junction: lattice.Junction = 2
  for turn in [lattice.Turn.left, :left, :left, :left, :left, :left, :down, :down] {
    at = even.exit(junction, turn) else panic("every crack is open")
    for _ in 0..4 { even.widen(at) }
    route.push(at)
    junction = even.cracks[at].course.to
  }

  after = through(even)
  expect route.all(at => after.streams[at].water > 2 * before.streams[at].water)
  expect after.at_spring(:west) > 5_000
  expect after.at_spring(:middle) < before.at_spring(:middle)
  expect after.at_spring(:east) < before.at_spring(:east)
}
