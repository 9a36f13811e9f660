import ./geology { HillNumber }
import ./rock { Width, full_width }
import ./samples { even_rock, worn_rock }

fn water_leaving(flow: Flow, junction: Int) -> Int {
  flow.streams.filter(stream => stream.course.from == junction).sum(stream => stream.water)
}

test "any widths give a flow, and all the rain comes out" (hill: HillNumber, widths: List<Width>) {
  flow = through(worn_rock(hill, widths))
  expect Spring.all.sum(spring => flow.at_spring(spring)) == 10_000
}

test "an even hill sends as much water west as east" {
  flow = through(even_rock(2))

  // Rounding to whole units can move a little.
  expect (flow.at_spring(:west) - flow.at_spring(:east)).abs() <= 10
  expect flow.at_spring(:west) > 1_000
}

test "a crack twice as wide passes water eight times as easily" {
  course = geology.all_courses()[0]
  expect resistance(Crack { course, width: 2 }) == 8.0 * resistance(Crack { course, width: 4 })
}

test "a widened crack never loses its share of a junction" (
  hill: HillNumber,
  widths: List<Width>,
  choice: u8,
) {
  var worn = worn_rock(hill, widths)
  at = Int(choice) % worn.cracks.size
  from = worn.cracks[at].course.from
  before = through(worn)
  if worn.cracks[at].width < full_width { worn.widen(at) }
  after = through(worn)

  // This compares two fractions, and allows each a unit for rounding.
  expect (after.streams[at].water + 1) * water_leaving(before, from)
    >= (before.streams[at].water - 1) * water_leaving(after, from)
}

test "a widened route feeds its spring and starves the others" {
  var even = even_rock(2)
  before = through(even)
  var route = List<Size>(), junction: lattice.Junction = 2
  for turn in [lattice.Turn.left, :left, :left, :left, :left, :left, :down, :down] {
    at = even.exit(junction, turn) else panic("every crack is open")
    for _ in 0..4 { even.widen(at) }
    route.push(at)
    junction = even.cracks[at].course.to
  }

  after = through(even)
  expect route.all(at => after.streams[at].water > 2 * before.streams[at].water)
  expect after.at_spring(:west) > 5_000
  expect after.at_spring(:middle) < before.at_spring(:middle)
  expect after.at_spring(:east) < before.at_spring(:east)
}
