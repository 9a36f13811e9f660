// Makes the untouched rock of each hill. A hill's number always gives the same cracks.
import random { Rng }
import ./flow
import ./lattice { Spring, Turn, first_spring }
import ./rock { Course, Crack, Rock, Width }
import ./survey { Survey }

pub type HillNumber = Int where it >= 1

const widest_fresh_crack = 3

// With fewer, a spring would need nearly every drop that could reach it.
const min_sinkholes_per_spring = 4

// No spring starts so far ahead that the others can't catch it.
const min_water_per_spring = flow.all_rain * 28 / 100

table chance_of_closing(turn: Turn) -> F64 {
  :down           => 0.7
  :left or :right => 0.15
}

pub fn fresh_rock(hill: HillNumber) -> Rock {
  var rng = random.new(hill)
  loop {
    candidate = random_rock(edit rng)
    if is_fair(candidate) { return candidate }
  }
}

fn is_fair(rock: Rock) -> Bool {
  water = flow.through(rock)
  Spring.all.all(spring => {
    water.at_spring(spring) >= min_water_per_spring
      and Survey(rock, spring).entrances().size >= min_sinkholes_per_spring
  })
}

pub fn all_courses() -> List<Course> {
  var courses = List<Course>()
  for from in 0..first_spring {
    for turn in Turn.all {
      if lattice.neighbor(from, turn) is some(to) { courses.push(Course { from, turn, to }) }
    }
  }

  courses
}

fn random_rock(edit rng: Rng) -> Rock {
  var open = all_courses(), candidates = all_courses()
  rng.shuffle(edit candidates)
  for course in candidates {
    if rng.chance(chance_of_closing(course.turn)) and can_close(open, course) {
      open.retain(other => other != course)
    }
  }

  Rock.new(open.map(course => Crack { course, width: Width(1 + rng.below(widest_fresh_crack)) }))
}

// Every junction keeps a way in and a way out.
fn can_close(open: [Course], course: Course) -> Bool {
  open.count(other => other.from == course.from) > 1
    and open.count(other => other.to == course.to) > 1
}
