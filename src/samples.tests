// Rocks for other modules' tests.
import ./geology { HillNumber }
import ./rock { Crack, Rock, Width }

// Returns a hill's cracks with these widths, which repeat if there are too few.
pub fn worn_rock(hill: HillNumber, widths: [Width]) -> Rock {
  var cracks = geology.fresh_rock(hill).cracks
  if not widths.is_empty() {
    for at in 0..cracks.size { cracks[at].width = widths[at % widths.size] }
  }

  Rock.new(cracks)
}

// Returns a rock in which every possible crack is open, and all are alike.
pub fn even_rock(width: Width) -> Rock {
  Rock.new(geology.all_courses().map(course => Crack { course, width }))
}
