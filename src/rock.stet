// The cracks in a hill. Widening one by a unit is the only change that can be made.
import json { Json }
import ./lattice { Junction, Turn, first_spring }

// A crack that's at least this wide is a cave passage.
pub const cave_width = 6

// A crack this wide isn't tight anywhere, so acid has nothing to work on.
pub const full_width = 9

pub type Width = Int where 1 <= it <= full_width

// Where a crack lies, which never changes.
pub data Course { from: Junction, turn: Turn, to: Junction }
  where from < to, from < first_spring, lattice.neighbor(from, turn) == some(to)

pub data Crack { course: Course, width: Width }

pub type Rock { pub readonly cracks: List<Crack> }
  claim is_top_down(@cracks)
  claim has_no_dead_end(@cracks)
  claim has_no_repeat(@cracks)
  claim every method { never_narrows(old self, self) }

pub Rock is Json

fn is_top_down(cracks: [Crack]) -> Bool {
  every later in 0..cracks.size {
    every earlier in 0..later { cracks[earlier].course.from <= cracks[later].course.from }
  }
}

fn has_no_dead_end(cracks: [Crack]) -> Bool {
  every junction in 0..first_spring { cracks.count(crack => crack.course.from == junction) > 0 }
}

fn has_no_repeat(cracks: [Crack]) -> Bool {
  every later in 0..cracks.size {
    every earlier in 0..later { cracks[earlier].course != cracks[later].course }
  }
}

// **Cracks never narrow.** Each is still where it was, and at least as wide.
pub spec fn never_narrows(before: Rock, after: Rock) -> Bool {
  after.cracks.size == before.cracks.size and every at in 0..before.cracks.size {
    after.cracks[at].course == before.cracks[at].course
      and after.cracks[at].width >= before.cracks[at].width
  }
}

pub spec fn total_width(rock: Rock) -> Int { rock.cracks.sum(crack => crack.width) }

pub fn Rock.new(take cracks: List<Crack>) -> Rock {
  require is_top_down(cracks), has_no_dead_end(cracks), has_no_repeat(cracks)

  Rock { cracks }
}

// Returns the position in `cracks` of the crack that leaves a junction in that direction.
pub fn Rock.exit(self, junction: Junction, turn: Turn) -> Size? {
  claim if result is some(at) { at < @cracks.size and @cracks[at].course.from == junction }

  @cracks.find_where(crack => crack.course.from == junction and crack.course.turn == turn)
}

// Returns how much wider its cracks are in all, or none if widening couldn't have made it.
pub fn Rock.widening_since(self, before: Rock) -> Int? {
  claim (result is not none) == never_narrows(before, self)
  claim if result is some(widening) { widening == total_width(self) - total_width(before) }

  if @cracks.size != before.cracks.size { return none }
  for at, crack in @cracks {
    if crack.course != before.cracks[at].course or crack.width < before.cracks[at].width {
      return none
    }
  }

  @cracks.sum(crack => crack.width) - before.cracks.sum(crack => crack.width)
}

pub fn Rock.widen(edit self, at: Size) {
  require at < @cracks.size, @cracks[at].width < full_width

  claim total_width(self) == total_width(old self) + 1
  claim every other in 0..@cracks.size {
    @cracks[other].width == (old @cracks)[other].width + (if other == at { 1 } else { 0 })
  }

  @cracks[at].width += 1
}
