// Works out where the rain goes, from the widths of the cracks.
//
// Floats decide what part of a junction's water each crack should draw. The water itself moves in
// whole units, so no rounding can make or lose any.
import ./lattice { Spring, first_spring, junction_count, sinkhole_count }
import ./rock { Course, Crack, Rock }

const rain_per_sinkhole = 2_000
pub const all_rain = rain_per_sinkhole * sinkhole_count

pub data Stream { course: Course, water: Int }

// It has a stream for each of a rock's cracks, in the same order.
pub type Flow { pub readonly streams: List<Stream> }
  claim every stream in @streams { stream.water >= 0 }

  // The springs give back exactly the rain that fell.
  claim Spring.all.sum(spring => entering(@streams, spring.junction)) == all_rain

spec fn entering(streams: [Stream], junction: Int) -> Int {
  rain = if junction < sinkhole_count { rain_per_sinkhole } else { 0 }
  rain + streams.sum(stream => if stream.course.to == junction { stream.water } else { 0 })
}

spec fn leaving(streams: [Stream], junction: Int) -> Int {
  streams.sum(stream => if stream.course.from == junction { stream.water } else { 0 })
}

pub fn through(rock: Rock) -> Flow {
  // Water runs only in the cracks, and never uphill.
  claim result.streams.size == rock.cracks.size
  claim every at, stream in result.streams {
    stream.course == rock.cracks[at].course and stream.water >= 0
  }

  // **As much leaves each junction as enters it.**
  claim every junction in 0..first_spring {
    leaving(result.streams, junction) == entering(result.streams, junction)
  }

  cracks = rock.cracks
  shares = shares_of_remainder(cracks)
  var streams = List<Stream>()
  var waiting = rainfall()
  for at, crack in cracks {
    invariant streams.size == at and waiting.size == junction_count
    invariant every done, stream in streams {
      stream.course == cracks[done].course and stream.water >= 0
    }

    invariant waiting.sum() == all_rain
    invariant every junction in 0..junction_count {
      0 <= waiting[junction] == entering(streams, junction) - leaving(streams, junction)
    }

    invariant every done in 0..at {
      waiting[cracks[done].course.from] == 0
        or (at < cracks.size and cracks[done].course.from == cracks[at].course.from)
    }

    course = crack.course
    is_last_exit = at + 1 == cracks.size or cracks[at + 1].course.from != course.from
    remainder = waiting[course.from]
    water = if is_last_exit { remainder } else { portion(remainder, shares[at]) }
    waiting[course.from] -= water
    waiting[course.to] += water
    streams.push(Stream { course, water })
  }

  prove every junction in 0..first_spring { waiting[junction] == 0 }
  prove waiting[..first_spring].sum() == 0
  prove waiting.sum() == waiting[..first_spring].sum() + waiting[first_spring..].sum()
  prove waiting[first_spring..] == [waiting[69], waiting[70], waiting[71]]
  prove every junction in first_spring..junction_count { leaving(streams, junction) == 0 }
  Flow { streams }
}

fn rainfall() -> List<Int> {
  claim result.size == junction_count and result.sum() == all_rain
  claim every junction, rain in result { rain == entering([], junction) }

  var rain = List<Int>()
  for junction in 0..junction_count {
    invariant rain.sum() == rain_per_sinkhole * min(junction, sinkhole_count)

    rain.push(if junction < sinkhole_count { rain_per_sinkhole } else { 0 })
  }

  rain
}

fn portion(water: Int, share: F64) -> Int {
  claim 0 <= result <= water

  (F64(water) * share).round().to_int(0, water) else panic("a share is from 0 to 1")
}

// Returns, for each crack, the part that it draws of the water that its junction's earlier cracks
// have left. A crack's draw counts the easiest way on from it to a spring, so one tight place
// throttles a whole route, and a cave pulls water from the cracks above it.
fn shares_of_remainder(cracks: [Crack]) -> List<F64> {
  var best_draw = [0.0; junction_count], total_draw = [0.0; junction_count]
  var shares = List.filled(cracks.size, 0.0)
  for at, crack in reverse cracks {
    course = crack.course
    beyond = if course.to >= first_spring { 0.0 } else { 1.0 / best_draw[course.to] }
    draw = 1.0 / (resistance(crack) + beyond)
    best_draw[course.from] = max(best_draw[course.from], draw)
    total_draw[course.from] += draw
    shares[at] = draw / total_draw[course.from]
  }

  shares
}

// The cubic law, for water between two walls.
fn resistance(crack: Crack) -> F64 { 1.0 / F64(crack.width).powi(3) }

pub fn Flow.at_spring(self, spring: Spring) -> Int {
  claim result == entering(@streams, spring.junction)

  @streams.sum(stream => if stream.course.to == spring.junction { stream.water } else { 0 })
}

pub spec fn Flow.gives_most_to(self, spring: Spring) -> Bool {
  2 * entering(@streams, spring.junction) > all_rain
}

// Returns the spring that has over half of the water. There can't be two.
pub fn Flow.captor(self) -> Spring? {
  claim every spring: Spring { (result == some(spring)) == @gives_most_to(spring) }

  for spring in Spring.all {
    if @at_spring(spring) > all_rain / 2 { return spring }
  }

  none
}
