import ./rock { Width }
import ./samples { worn_rock }

// Returns the units that are marked on each crack of a route with these widths.
fn spread(widths: [Width], acid: Acid) -> List<Int> {
  route = List.filled_by(widths.size, at => Size(at))
  marks = marks_for(worn_rock(1, widths), route, acid)
  route.map(at => units_on(marks, at))
}

test spread {
  [3, 1, 3, 1, 3, 3, 2], 5 => [0, 2, 0, 2, 0, 0, 1]
  [2, 2, 2], 4             => [2, 1, 1]
  [3, 1], 3                => [1, 2]
  [7, 6, 8], 2             => [1, 1, 0]
  [9, 8, 7], 7             => [0, 1, 2]
  [9], 7                   => [0]
  [1, 1], 0                => [0, 0]
  [], 7                    => []
}
