// Draws a section through the hill. A crack's thickness shows its width, its brightness how much
// water it carries, and its color which springs that water goes to.
import math { pi }
import random
import extra/tui { Frame }
import ./dots { Dots, Ink, Point, dots_across, dots_down }
import ./flow { Flow }
import ./geology { HillNumber }
import ./lattice { Junction, Spring, junction_count, last_level }
import ./palette { Tint }
import ./rock { Course, Rock, Width, cave_width, full_width }

// How many of the lattice's columns fit across the drawing.
const columns_across = 17.0

// The surface, as columns and levels of the lattice, from the summit to one side.
const skyline = [(0.0, 0.0), (4.6, 0.0), (5.8, 0.6), (7.6, 2.3), (8.5, 3.9)]

// Where a hill's junctions fall in a drawing of some size.
pub type Layout { pub readonly columns: Size, pub readonly rows: Size, points: List<Point> }

pub fn Layout.new(hill: HillNumber, columns: Size, rows: Size) -> Layout {
  var layout = Layout { columns, rows, points: [] }, rng = random.new(hill)
  for junction in 0..junction_count {
    site = lattice.site(junction)
    stray = if 0 < site.level < last_level { 0.45 } else { 0.0 }
    column = F64(site.column) + stray * (rng.float() - 0.5)
    level = F64(site.level) + stray * (rng.float() - 0.5)
    layout.points.push(layout.place(column, level))
  }

  layout
}

// The top row is left for the sky.
fn Layout.place(self, column: F64, level: F64) -> Point {
  depth = F64((@rows - 1) * dots_down - 1)
  Point {
    x: F64(@columns * dots_across) * (0.5 + column / columns_across),
    y: F64(dots_down) + depth * level / F64(last_level),
  }
}

pub fn Layout.point(self, junction: Junction) -> Point { @points[junction] }

// Returns the point that's `part` of the way down a crack, which wanders a little.
pub fn Layout.along(self, course: Course, part: F64) -> Point {
  straight = @points[course.from].toward(@points[course.to], part)
  phase = F64(course.from * 7 + course.to * 13)
  wander = @scale() * (pi * part).sin() * (2.0 * pi * part + phase).sin()
  Point { x: straight.x + 1.4 * wander, y: straight.y }
}

// It's 1 in a terminal of 80 by 24.
fn Layout.scale(self) -> F64 { min(F64(@columns) / 80.0, F64(@rows) / 19.0) }

pub fn draw_hill(
  layout: Layout,
  rock: Rock,
  water: Flow,
  chosen: Spring,
  white_route: [Size] = [],
) -> Frame {
  var surface = Dots(layout.columns, layout.rows)
  draw_grass(edit surface, layout)
  tints = junction_tints(water, chosen)

  // Where cracks share a cell, the one that matters most is drawn last.
  order = List
    .filled_by(rock.cracks.size, at => Size(at))
    .sorted_by(at => (white_route.has(at), rock.cracks[at].width, water.streams[at].water))
  for at in order {
    crack = rock.cracks[at]
    wet = palette.dry_crack.toward(tints[crack.course.to], wetness(water.streams[at].water))
    ink = Ink {
      tint: if white_route.has(at) { palette.chalk } else { wet },
      background: if crack.width >= cave_width { palette.cave_dark } else { none },
    }

    draw_crack(edit surface, layout, crack.course, crack.width, ink)
  }

  to_frame(surface, layout)
}

// A crack is at its brightest with a quarter of the hill's water.
fn wetness(water: Int) -> F64 { min(F64(4 * water) / F64(flow.all_rain), 1.0).sqrt() }

// Mixes the springs' colors by how much of each junction's water they get.
fn junction_tints(water: Flow, chosen: Spring) -> List<Tint> {
  var tints = List.filled(junction_count, palette.dry_crack), mixed = [0; junction_count]
  for spring in Spring.all { tints[spring.junction] = palette.of_spring(spring, chosen) }
  for stream in reverse water.streams {
    if stream.water == 0 { continue }
    from = stream.course.from
    mixed[from] += stream.water
    tints[from] = tints[from].toward(tints[stream.course.to], F64(stream.water) / F64(mixed[from]))
  }

  tints
}

// In dots, at a scale of 1. The step up to a cave passage is the largest.
table radius(width: Width) -> F64 {
  1..=2 => 0.0
  3     => 0.55
  4     => 0.85
  5     => 1.1
  6     => 1.7
  7     => 2.0
  8     => 2.4
  else  => 2.8
}

fn draw_crack(edit surface: Dots, layout: Layout, course: Course, width: Width, ink: Ink) {
  (from, to) = (layout.point(course.from), layout.point(course.to))
  length = max((to.x - from.x).abs(), to.y - from.y)

  // The tightest cracks are dotted.
  steps = 1 + dots.nearest(if width == 1 { length / 2.5 } else { length })
  for step in 0..=steps {
    surface.disc(layout.along(course, F64(step) / F64(steps)), radius(width) * layout.scale(), ink)
  }
}

fn draw_grass(edit surface: Dots, layout: Layout) {
  for side in [-1.0, 1.0] {
    corners = skyline.map(((column, level)) => layout.place(side * column, level))
    for at in 1..corners.size {
      for step in 0..layout.columns {
        point = corners[at - 1].toward(corners[at], F64(step) / F64(layout.columns))
        surface.disc(point, 0.6, Ink { tint: palette.grass })
      }
    }
  }
}

// In each column, the rock begins at the first dot below the sky's row.
fn to_frame(surface: Dots, layout: Layout) -> Frame {
  var frame = Frame.new((layout.columns, layout.rows))
  for column in 0..layout.columns {
    var is_underground = false
    for row in 0..layout.rows {
      bed = palette.strata[(row * 3 + column / 14) / 7 % palette.strata.size]
      if row > 0 and surface.cell(column, row) is some(cell) {
        is_underground = true
        frame.put(column, row, "{cell.glyph()}", cell.ink.tint.style(cell.ink.background else bed))
      } else {
        frame.put(
          column,
          row,
          " ",
          palette.chalk.style(if is_underground { bed } else { palette.night }),
        )
      }
    }
  }

  frame
}
