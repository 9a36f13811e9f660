import ./readers { dot_count }
import ./samples { even_rock, worn_rock }

fn drawn(rock: Rock, columns: Size, rows: Size) -> Frame {
  draw_hill(Layout(1, columns, rows), rock, flow.through(rock), :middle)
}

test "each width looks thicker than the last" {
  width = each(1..9)
  (thin, thick) = (even_rock(Width(width)), even_rock(Width(width + 1)))
  expect dot_count(drawn(thin, 80, 19).text()) < dot_count(drawn(thick, 80, 19).text())
}

test "a hill can be drawn at any size" (
  hill: HillNumber,
  widths: List<Width>,
  columns: u8,
  rows: u8,
) {
  frame = drawn(worn_rock(hill, widths), Int(columns), Int(rows))
  expect frame.columns == Int(columns) and frame.rows == Int(rows)
}

test "water that can only reach the player's spring is blue" {
  tints = junction_tints(flow.through(even_rock(2)), :west)
  expect tints[63].color() == palette.own_water.color()
    and tints[68].color() != palette.own_water.color()
}
