// Advice for the player: a route to their spring, and where on it to spend their acid.
//
// A route is a list of cracks, from the top down. Marks are a list of cracks too, with one entry
// for each unit of acid.
import ./drop { Acid, Drop }
import ./flow
import ./gauge { Gauge }
import ./rock { Rock, full_width }
import ./survey { Survey, digging_needed }

pub table Plan | title: Str {
  cave         | "Cave plan"
  water        | "Water plan"
}

// A route, and what the player's spring would show if its marks were dug.
pub data Forecast { route: List<Size>, gauge: Gauge }

// Returns a route that starts with the crack that the drop is in. It's empty if the drop is out, or
// has no way to its spring.
pub fn Plan.route(self, rock: Rock, drop: Drop) -> List<Size> {
  survey = Survey(rock, drop.goal)
  if drop.outlet() is not none or not survey.leads_to_spring(drop.junction) { return [] }
  start: List<Size> = if drop.crack is some(at) { [at] } else { [] }
  match self {
    :cave => start + survey.cracks_from(drop.junction)
    :water => wettest(rock, drop, survey.every_way_from(drop.junction).map(way => start + way))
  }
}

// Returns the route whose marks would leave the drop's spring the most water. Of equals, it's the
// one that needs the least digging, and then the first.
fn wettest(rock: Rock, drop: Drop, routes: [List<Size>]) -> List<Size> {
  best = routes.min_by(route => {
    water = flow.through(dug(rock, marks_for(rock, route, drop.acid))).at_spring(drop.goal)
    (-water, route.sum(at => digging_needed(rock.cracks[at])))
  })

  best else panic("the drop has a way to its spring")
}

// Each unit in turn goes to the narrowest crack, counting the marks so far, and to the earliest of
// equals.
pub fn marks_for(rock: Rock, route: [Size], acid: Acid) -> List<Size> {
  // **The marks never add up to more acid than there is.**
  claim result.size <= acid

  // They're all on the route, and take no crack past 9. Acid is left over only when none has room.
  claim every at in result { route.has(at) and marked_width(rock, result, at) <= 9 }
  claim result.size == acid or every at in route { marked_width(rock, result, at) == 9 }

  var marks = List<Size>()
  for _ in 0..acid {
    narrowest = route.min_by(at => rock.cracks[at].width + units_on(marks, at)) else break
    if rock.cracks[narrowest].width + units_on(marks, narrowest) == full_width { break }
    marks.push(narrowest)
  }

  marks
}

pub spec fn marked_width(rock: Rock, marks: [Size], crack: Int) -> Int {
  rock.cracks[crack].width + marks.count(at => at == crack)
}

// Whether `after` is `before` with these marks, and nothing else, dug.
pub spec fn is_dug(before: Rock, marks: [Size], after: Rock) -> Bool {
  after.cracks.size == before.cracks.size and every at in 0..before.cracks.size {
    after.cracks[at].course == before.cracks[at].course
      and after.cracks[at].width == marked_width(before, marks, at)
  }
}

pub fn units_on(marks: [Size], crack: Size) -> Int { marks.count(at => at == crack) }

fn dug(rock: Rock, marks: [Size]) -> Rock {
  claim is_dug(rock, marks, result)

  var after = copy rock
  for at in marks { after.widen(at) }
  after
}

// Returns none if the drop has no route.
pub fn Plan.forecast(self, rock: Rock, drop: Drop) -> Forecast? {
  claim (result is none) == @route(rock, drop).is_empty()

  // **It's exactly what the spring would show if the route's marks, and nothing else, were dug.**
  claim if result is some(found) {
    found.route == @route(rock, drop) and every after: Rock {
      if is_dug(rock, marks_for(rock, found.route, drop.acid), after) {
        found.gauge == Gauge(after, flow.through(after), drop.goal)
      }
    }
  }

  route = @route(rock, drop)
  if route.is_empty() { return none }
  after = dug(rock, marks_for(rock, route, drop.acid))
  Forecast { route, gauge: Gauge(after, flow.through(after), drop.goal) }
}
