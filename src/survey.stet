// Finds the routes to a spring that are closest to being a cave.
import ./lattice { Junction, Sinkhole, Spring, junction_count, sinkhole_count }
import ./rock { Rock, cave_width, full_width }

pub data Route {
  sinkhole: Sinkhole,
  cracks: List<Size>,
  // How much more acid would make every crack on it a cave passage.
  acid_needed: Int,
}

// The best way on from one junction. `first_crack` is none at the spring itself.
data Way { first_crack: Size?, acid_needed: Int, tightness: Int }

pub type Survey { rock: read Rock, ways: List<Way?> }

pub fn Survey.new(rock: Rock, spring: Spring) -> Survey {
  var ways: List<Way?> = List.filled(junction_count, none)
  ways[spring.junction] = Way { first_crack: none, acid_needed: 0, tightness: 0 }
  for at, crack in reverse rock.cracks {
    onward = ways[crack.course.to] else continue
    way = Way {
      first_crack: at,
      acid_needed: onward.acid_needed + max(cave_width - crack.width, 0),
      tightness: onward.tightness + full_width - crack.width,
    }

    if is_better(way, ways[crack.course.from]) { ways[crack.course.from] = way }
  }

  Survey { rock, ways }
}

fn is_better(way: Way, best: Way?) -> Bool {
  other = best else return true
  (way.acid_needed, way.tightness) < (other.acid_needed, other.tightness)
}

pub fn Survey.leads_to_spring(self, junction: Junction) -> Bool { @ways[junction] is not none }

// Returns the cracks on the best way down from a junction. It's empty if there's no way.
pub fn Survey.cracks_from(self, junction: Junction) -> List<Size> {
  var cracks = List<Size>(), here = junction
  for at, crack in @rock.cracks {
    if @ways[here] is some(way) and way.first_crack == some(at) {
      cracks.push(at)
      here = crack.course.to
    }
  }

  cracks
}

// Returns the best route from each sinkhole that has one.
pub fn Survey.routes(self) -> List<Route> {
  var routes = List<Route>()
  for sinkhole in 0..sinkhole_count {
    way = @ways[sinkhole] else continue
    routes.push(Route { sinkhole, cracks: @cracks_from(sinkhole), acid_needed: way.acid_needed })
  }

  routes
}

pub fn Survey.best_route(self) -> Route? { @routes().min_by(route => route.acid_needed) }

pub fn Survey.has_cave(self) -> Bool { @routes().any(route => route.acid_needed == 0) }
