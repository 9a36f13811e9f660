// One raindrop on its way down. The player's drop and its rivals follow the same rules.
import json { Json }
import ./lattice { Junction, Sinkhole, Spring, Turn, sinkhole_count }
import ./rock { Rock, Width, full_width, never_narrows, total_width }

pub const crack_length = 1_000

// The most that a drop is ever given.
pub const max_acid = 7

pub type Acid = Int where 0 <= it <= max_acid
pub type Progress = Int where 0 <= it <= crack_length
pub type Percent = Int where 0 <= it <= 100

pub type Drop {
  // The spring that it wants to make run.
  pub readonly goal: Spring,
  pub readonly acid: Acid,
  // The junction that it's at, or is falling toward.
  pub readonly junction: Junction,
  // The crack that it's in, which is none until it leaves the sinkhole.
  pub readonly crack: Size? = none,
  pub readonly progress: Progress = crack_length,
  // The turn that it will take at `junction`, if that was chosen on the way there.
  pub readonly next_turn: Turn? = none,
}

pub Drop is Json

pub type Refusal = no_acid | not_in_a_crack | wide_open

pub fn Drop.new(goal: Spring, sinkhole: Sinkhole, acid: Acid) -> Drop {
  Drop { goal, acid, junction: sinkhole }
}

// Returns whether a drop that was read from a file is somewhere in this rock.
pub fn Drop.fits(self, rock: Rock) -> Bool {
  if @next_turn is some(turn) and rock.exit(@junction, turn) is none { return false }
  at = @crack else return @is_at_junction() and @junction < sinkhole_count
  rock.cracks.get(at) is some(crack) and crack.course.to == @junction
}

pub fn Drop.is_at_junction(self) -> Bool { @progress == crack_length }

// Returns whether it has stopped at a sinkhole or a junction, for want of a turn.
pub fn Drop.is_waiting(self) -> Bool {
  @is_at_junction() and @next_turn is none and @outlet() is none
}

// Returns the spring that it has come out of, if its descent is over.
pub fn Drop.outlet(self) -> Spring? {
  if @is_at_junction() { lattice.spring_at(@junction) } else { none }
}

// Returns whether it has come out of its own spring.
pub fn Drop.is_home(self) -> Bool {
  claim result == (@outlet() == some(@goal))

  @is_at_junction() and @junction == @goal.junction
}

// Chooses the turn to take at `junction`. Returns false if no crack leads that way.
pub fn Drop.steer(edit self, rock: Rock, turn: Turn) -> Bool {
  claim result == (rock.exit(old @junction, turn) is not none)
  claim result or self == old self

  // **A waiting drop is in the chosen crack at once,** at its top, with its next turn still to
  // choose. Any other stays where it is, and only its choice changes.
  claim if rock.exit(old @junction, turn) is some(chosen) {
    if (old self).is_at_junction() and old @next_turn is none {
      below = rock.cracks[chosen].course.to
      self == Drop { ..old self, crack: chosen, junction: below, progress: 0 }
    } else {
      self == Drop { ..old self, next_turn: turn }
    }
  }

  at = rock.exit(@junction, turn) else return false
  if @is_waiting() { @enter(rock, at) } else { @next_turn = turn }
  true
}

fn Drop.enter(edit self, rock: Rock, at: Size) {
  @crack = at
  @junction = rock.cracks[at].course.to
  @progress = 0
  @next_turn = none
}

// Spends a unit of acid on the crack that it's in.
pub fn Drop.dissolve(edit self, edit rock: Rock) {
  // **Each unit of width costs a whole unit of acid,** which can't go below 0.
  claim total_width(rock) - total_width(old rock) == old @acid - @acid
  claim @acid == old @acid - (if succeeds { 1 } else { 0 })
  claim never_narrows(old rock, rock)

  // It touches no crack but its own.
  claim every at in 0..rock.cracks.size {
    @crack == some(at) or rock.cracks[at].width == (old rock).cracks[at].width
  }

  // Acid always works on a tight place underground.
  claim if old @acid > 0 and @outlet() is none and @crack is some(at) {
    succeeds == ((old rock).cracks[at].width < full_width)
  }

  at = @crack else fail Refusal.not_in_a_crack
  if @outlet() is not none { fail Refusal.not_in_a_crack }
  if @acid == 0 { fail Refusal.no_acid }
  if rock.cracks[at].width == full_width { fail Refusal.wide_open }
  rock.widen(at)
  @acid -= 1
}

// Moves on for one tick. At a junction it waits until it has been steered. `currents` has each
// crack's part of the hill's water.
pub fn Drop.fall(edit self, rock: Rock, currents: [Percent]) {
  if @is_at_junction() {
    turn = @next_turn else return
    entered = rock.exit(@junction, turn) else panic("a drop is only steered into a crack")
    @enter(rock, entered)
  }

  at = @crack else panic("a drop that's between junctions is in a crack")
  @progress = min(@progress + speed(rock.cracks[at].width, currents[at]), crack_length)
}

fn speed(width: Width, current: Percent) -> Int { 20 + 8 * width + current / 2 }
