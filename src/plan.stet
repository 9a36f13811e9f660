// Advice for the player: a route to their spring, and where on it to spend their acid.
//
// A route is a list of cracks, from the top down. Marks are a list of cracks too, with one entry
// for each unit of acid.
import ./drop { Acid, Drop }
import ./flow
import ./gauge { Gauge }
import ./rock { Rock, full_width }
import ./survey { Survey }

// A route, and what the player's spring would show if its marks were dug.
pub data Forecast { route: List<Size>, gauge: Gauge }

// Returns the route that needs the least digging, starting with the crack that the drop is in. It's
// empty if the drop is out, or has no way to its spring.
pub fn cave_route(rock: Rock, drop: Drop) -> List<Size> {
  survey = Survey(rock, drop.goal)
  if not has_way_home(survey, drop) { return [] }
  start_of_route(drop) + survey.cracks_from(drop.junction)
}

fn has_way_home(survey: Survey, drop: Drop) -> Bool {
  drop.outlet() is none and survey.leads_to_spring(drop.junction)
}

fn start_of_route(drop: Drop) -> List<Size> {
  if drop.crack is some(at) { [at] } else { [] }
}

// Each unit in turn goes to the narrowest crack, counting the marks so far, and to the earliest of
// equals.
pub fn marks_for(rock: Rock, route: [Size], acid: Acid) -> List<Size> {
  // **The marks never add up to more acid than there is.**
  claim result.size <= acid

  var marks = List<Size>()
  for _ in 0..acid {
    narrowest = route.min_by(at => rock.cracks[at].width + units_on(marks, at)) else break
    if rock.cracks[narrowest].width + units_on(marks, narrowest) == full_width { break }
    marks.push(narrowest)
  }

  marks
}

pub fn units_on(marks: [Size], crack: Size) -> Int { marks.count(at => at == crack) }

fn dug(take rock: Rock, marks: [Size]) -> Rock {
  for at in marks { rock.widen(at) }
  rock
}

// Returns none if the drop has no route.
pub fn forecast(rock: Rock, drop: Drop) -> Forecast? {
  route = cave_route(rock, drop)
  if route.is_empty() { return none }
  after = dug(rock, marks_for(rock, route, drop.acid))
  Forecast { route, gauge: Gauge(after, flow.through(after), drop.goal) }
}
