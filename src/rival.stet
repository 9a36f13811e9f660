// How a rival drop plays. It finishes one cave to its spring, and then digs toward the other
// sinkholes to take their water too.
import ./drop { Drop }
import ./lattice { Sinkhole, Spring, Turn }
import ./rock { Rock, full_width }
import ./survey { Survey }

pub fn choose_sinkhole(rock: Rock, goal: Spring) -> Sinkhole {
  entrances = Survey(rock, goal).entrances()
  chosen = entrances.min_by(entrance => (entrance.acid_needed == 0, entrance.acid_needed))
    else panic("a hill has a route to every spring")
  chosen.sinkhole
}

// Returns none if the drop is on its way into a spring.
pub fn choose_turn(rock: Rock, drop: Drop) -> Turn? {
  toward_goal = Survey(rock, drop.goal).cracks_from(drop.junction).first()
  at = try (toward_goal else rock.cracks.find_where(crack => crack.course.from == drop.junction))
  rock.cracks[at].course.turn
}

// A rival saves enough acid to bring the cracks ahead up to this one's width.
pub fn wants_to_dissolve(rock: Rock, drop: Drop) -> Bool {
  at = drop.crack else return false
  width = rock.cracks[at].width
  if drop.acid == 0 or drop.is_at_junction() or width == full_width { return false }
  ahead = Survey(rock, drop.goal).cracks_from(drop.junction)
  drop.acid > ahead.sum(later => max(width - rock.cracks[later].width, 0))
}
