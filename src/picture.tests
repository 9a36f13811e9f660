import ./samples { even_rock, worn_rock }

fn drawn(rock: Rock, columns: Size, rows: Size) -> Frame {
  draw_hill(Layout(1, columns, rows), rock, flow.through(rock), :middle)
}

fn dot_count(rock: Rock) -> Int {
  glyphs = drawn(rock, 80, 19).text().char_list().filter(glyph => glyph is '⠁'..='⣿')
  glyphs.sum(glyph => (Int(glyph) - 0x2800).to_radix(2, 8).count("1"))
}

test "each width looks thicker than the last" {
  width = each(1..9)
  expect dot_count(even_rock(Width(width))) < dot_count(even_rock(Width(width + 1)))
}

test "a hill can be drawn at any size" (
  hill: HillNumber,
  widths: List<Width>,
  columns: u8,
  rows: u8,
) {
  frame = drawn(worn_rock(hill, widths), Int(columns), Int(rows))
  expect frame.columns == Int(columns) and frame.rows == Int(rows)
}

test "water that can only reach the player's spring is blue" {
  tints = junction_tints(flow.through(even_rock(2)), :west)
  expect tints[63].color() == palette.own_water.color()
    and tints[68].color() != palette.own_water.color()
}
