import ./lattice { junction_count, sinkhole_count }

test "a hill's number decides its cracks" {
  expect fresh_rock(1) == fresh_rock(1)
  expect fresh_rock(1) != fresh_rock(2)
}

test "fresh cracks are tight, and lead to every junction" (hill: HillNumber) {
  cracks = fresh_rock(hill).cracks
  expect cracks.all(crack => crack.width <= 3)
  for junction in sinkhole_count..junction_count {
    expect cracks.any(crack => crack.course.to == junction)
  }
}

test "each crack is found from its junction" (hill: HillNumber) {
  fresh = fresh_rock(hill)
  for at, crack in fresh.cracks {
    expect fresh.exit(crack.course.from, crack.course.turn) == at
  }
}

test "most of the rain can reach each spring" (hill: HillNumber, spring: Spring) {
  expect Survey(fresh_rock(hill), spring).entrances().size >= 4
}

test "no spring starts far behind" (hill: HillNumber, spring: Spring) {
  expect flow.through(fresh_rock(hill)).at_spring(spring) >= 2_800
}
