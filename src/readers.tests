// Reads the text of a screen or a drawing, for other modules' tests.

// How many columns of sky the plan's summary has, on each of the scene's top rows.
const summary_room = [18, 14, 10]

// A row of the scene, split into its part of the plan's summary and the rest.
pub data SceneRow { summary: Text, hill: Text }

// Returns the rows of the scene above the springs, from a screen of 80 by 24 with no message on it.
pub fn scene_rows(screen: Str) -> List<SceneRow> {
  var rows = List<SceneRow>()
  for row, line in screen.lines()[1..20] {
    cells = line.pad_end(80).char_list().map(c => "{c}")
    room = summary_room.get(row) else 0
    rows.push(SceneRow { summary: cells[..room].join("").trim(), hill: cells[room..].join("") })
  }

  rows
}

// Returns all that's written beside the sinkholes in their row, from west to east.
pub fn beside_sinkholes(row: Str) -> Text {
  row.replace("(●)", " ").replace("▽", " ").words().list().join(" ")
}

pub fn forecasts(screen: Str) -> Text { beside_sinkholes(scene_rows(screen)[0].hill) }

// Returns what's written under each spring's name, from west to east.
pub fn gauges(screen: Str) -> List<Text> {
  line = screen.lines().first_where(line => line.contains("% ·") or line.contains(") ·"))
    else panic("there's no gauge")
  line.split_text("  ").filter(part => not part.is_blank()).map(part => Text(part.trim()))
}

// Returns the number that each of those starts with.
pub fn percentages(screen: Str) -> List<Int> {
  gauges(screen).map(gauge => gauge.cut('%').0.to_int() else panic("a gauge starts with a number"))
}

// Counts the braille dots.
pub fn dot_count(text: Str) -> Int {
  glyphs = text.char_list().filter(glyph => glyph is '⠁'..='⣿')
  glyphs.sum(glyph => (Int(glyph) - 0x2800).to_radix(2, 8).count("1"))
}
