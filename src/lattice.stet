// The places where cracks can meet, which are the same in every hill. They lie in staggered levels,
// with the sinkholes on the first and the springs on the last, and are numbered from the top down.

pub const junction_count = 72
pub const sinkhole_count = 5
pub const first_spring = 69
pub const last_level = 10

pub type Junction = Int where 0 <= it < junction_count
pub type Sinkhole = Int where 0 <= it < sinkhole_count

// Column 0 is the middle of the hill.
pub data Site { level: Int, column: Int }

// A shaft passes between two junctions of the next level, so no two cracks cross.
pub table Turn | levels: Int | columns: Int {
  left         | 1           | -1
  down         | 2           | 0
  right        | 1           | 1
}

pub table Spring | title: Str    | junction: Junction {
  west           | "Alder Well"  | 69
  middle         | "Mill Rising" | 70
  east           | "Fern Keld"   | 71
}

const sites: List<Site> = lay_out_sites()

fn lay_out_sites() -> List<Site> {
  var laid = List<Site>()
  for level in 0..last_level - 1 {
    reach = min(4 + level, 6 + level % 2)
    for column in -reach..=reach by 2 { laid.push(Site { level, column }) }
  }

  for column in [-7, -5, -1, 1, 5, 7] { laid.push(Site { level: last_level - 1, column }) }
  for column in [-6, 0, 6] { laid.push(Site { level: last_level, column }) }
  laid
}

pub fn site(junction: Junction) -> Site { sites[junction] }

// Returns where a crack in that direction would lead, or none if it would leave the hill.
pub fn neighbor(junction: Junction, turn: Turn) -> Junction? {
  here = site(junction)
  there = Site { level: here.level + turn.levels, column: here.column + turn.columns }
  Junction.of(try sites.find(there))
}

pub fn spring_at(junction: Junction) -> Spring? {
  for spring in Spring.all {
    if spring.junction == junction { return spring }
  }

  none
}
