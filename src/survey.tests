import ./geology { HillNumber }
import ./rock { Width }
import ./samples { even_rock, worn_rock }

// Tries every way down.
fn least_acid(rock: Rock, from: Junction, spring: Spring) -> Int? {
  if from == spring.junction { return 0 }
  var needs = List<Int>()
  for crack in rock.cracks {
    if crack.course.from == from and least_acid(rock, crack.course.to, spring) is some(rest) {
      needs.push(rest + (if crack.width < 6 { 6 - crack.width } else { 0 }))
    }
  }

  needs.min()
}

test "no way down needs less acid than the route" (
  hill: HillNumber,
  widths: List<Width>,
  spring: Spring,
  sinkhole: Sinkhole,
) {
  worn = worn_rock(hill, widths)
  entrances = Survey(worn, spring).entrances()
  expect entrances.first_where(entrance => entrance.sinkhole == sinkhole)?.acid_needed
    == least_acid(worn, sinkhole, spring)
}

test "a route is unbroken from its sinkhole to the spring" (
  hill: HillNumber,
  widths: List<Width>,
  spring: Spring,
) {
  worn = worn_rock(hill, widths)
  survey = Survey(worn, spring)
  for entrance in survey.entrances() {
    route = survey.cracks_from(entrance.sinkhole)
    var here: Junction = entrance.sinkhole
    for at in route {
      expect worn.cracks[at].course.from == here
      here = worn.cracks[at].course.to
    }

    expect here == spring.junction
    expect (entrance.acid_needed == 0) == route.all(at => worn.cracks[at].width >= 6)
  }
}

// The screen calls a cave open by its route.
test "there's a cave just when the best route needs no acid" (
  hill: HillNumber,
  widths: List<Width>,
  spring: Spring,
) {
  worn = worn_rock(hill, widths)
  survey = Survey(worn, spring)
  expect survey.has_cave() == (survey.best_entrance()?.acid_needed == 0)
}

test "there's no cave until the last tight place is opened" {
  var nearly = even_rock(5)
  for at in Survey(nearly, :middle).cracks_from(2) {
    expect not Survey(nearly, :middle).has_cave()
    nearly.widen(at)
  }

  expect Spring.all.map(spring => Survey(nearly, spring).has_cave()) == [false, true, false]
}
