// Finds the routes to a spring that are closest to being a cave.
import ./lattice { Junction, Sinkhole, Spring, Turn, junction_count, sinkhole_count }
import ./rock { Crack, Rock, cave_width, full_width }

// A sinkhole from which the spring can be reached. `Survey.cracks_from` gives its best route.
pub data Entrance {
  sinkhole: Sinkhole,
  // How much more acid would make every crack on that route a cave passage.
  acid_needed: Int,
}

// The best way on from one junction. `first_crack` is none at the spring itself.
data Way { first_crack: Size?, acid_needed: Int, tightness: Int }

// **A cave** is a route from a sinkhole to the spring on which every crack is 6 or wider.
pub spec fn cave_reaches(rock: Rock, spring: Spring) -> Bool {
  any sinkhole in 0..sinkhole_count { is_cave_from(rock.cracks, sinkhole, spring) }
}

spec fn is_cave_from(cracks: [Crack], junction: Int, spring: Spring) -> Bool {
  decreases junction_count - junction

  junction == spring.junction or any crack in cracks {
    crack.course.from == junction
      and crack.width >= 6
      and is_cave_from(cracks, crack.course.to, spring)
  }
}

spec fn needs_no_acid(way: Way?) -> Bool { way is some(found) and found.acid_needed == 0 }

pub type Survey { rock: read Rock, spring: Spring, ways: List<Way?> }
  claim @ways.size == junction_count
  claim every junction in 0..junction_count {
    needs_no_acid(@ways[junction]) == is_cave_from(@rock.cracks, junction, @spring)
  }

pub fn Survey.new(rock: Rock, spring: Spring) -> Survey {
  claim result.rock == rock and result.spring == spring

  var ways: List<Way?> = List.filled(junction_count, none)
  ways[spring.junction] = Way { first_crack: none, acid_needed: 0, tightness: 0 }
  for at, crack in reverse rock.cracks {
    invariant every junction in 0..junction_count {
      if ways[junction] is some(way) { way.acid_needed >= 0 }
    }

    invariant every junction in 0..junction_count {
      if needs_no_acid(ways[junction]) { is_cave_from(rock.cracks, junction, spring) }
    }

    invariant needs_no_acid(ways[spring.junction])
    invariant every done in at..rock.cracks.size {
      if rock.cracks[done].width >= 6
          and is_cave_from(rock.cracks, rock.cracks[done].course.to, spring) {
        needs_no_acid(ways[rock.cracks[done].course.from])
      }
    }

    onward = ways[crack.course.to] else continue
    way = Way {
      first_crack: at,
      acid_needed: onward.acid_needed + digging_needed(crack),
      tightness: onward.tightness + full_width - crack.width,
    }

    if is_better(way, ways[crack.course.from]) { ways[crack.course.from] = way }
  }

  Survey { rock, spring, ways }
}

pub fn digging_needed(crack: Crack) -> Int { max(cave_width - crack.width, 0) }

fn is_better(way: Way, best: Way?) -> Bool {
  other = best else return true
  (way.acid_needed, way.tightness) < (other.acid_needed, other.tightness)
}

pub fn Survey.leads_to_spring(self, junction: Junction) -> Bool { @ways[junction] is not none }

// Returns the cracks on the best way down from a junction. It's empty if there's no way.
pub fn Survey.cracks_from(self, junction: Junction) -> List<Size> {
  var cracks = List<Size>(), here = junction
  for at, crack in @rock.cracks {
    if @ways[here] is some(way) and way.first_crack == some(at) {
      cracks.push(at)
      here = crack.course.to
    }
  }

  cracks
}

// Returns every way down from a junction to the spring. Of any two, the earlier turns further left
// where they first differ.
pub fn Survey.every_way_from(self, junction: Junction) -> List<List<Size>> {
  if junction == @spring.junction { return [[]] }
  var ways = List<List<Size>>()
  for turn in Turn.all {
    at = @rock.exit(junction, turn) else continue
    below = @rock.cracks[at].course.to
    if not @leads_to_spring(below) { continue }
    for onward in @every_way_from(below) { ways.push([at] + onward) }
  }

  ways
}

// They're in order from west to east.
pub fn Survey.entrances(self) -> List<Entrance> {
  var entrances = List<Entrance>()
  for sinkhole in 0..sinkhole_count {
    way = @ways[sinkhole] else continue
    entrances.push(Entrance { sinkhole, acid_needed: way.acid_needed })
  }

  entrances
}

pub fn Survey.best_entrance(self) -> Entrance? {
  @entrances().min_by(entrance => entrance.acid_needed)
}

pub fn Survey.has_cave(self) -> Bool {
  claim result == cave_reaches(@rock, @spring)

  @ways[..sinkhole_count].any(way => way?.acid_needed == some(0))
}
