// One round: the player's drop and its rivals fall through the same rock at the same time.
import json { Json }
import ./drop { Acid, Drop, Percent }
import ./flow
import ./lattice { Sinkhole, Spring, Turn }
import ./rival
import ./rock { Rock, never_narrows, total_width }

// A rival at a junction looks for its turn only this often, which is the player's chance to pass.
const rival_reaction_ticks = 10

pub type Race {
  pub readonly rock: Rock,
  // The flow as the round began. Widening changes it only for later rounds.
  currents: List<Percent>,
  // The player's is first.
  pub readonly drops: List<Drop>,
  // The springs whose own drops have reached them, earliest first.
  pub readonly finishers: List<Spring> = [],
  beat: Size = 0,
}
  // There's one drop for each spring.
  claim @drops.size == 3
  claim every later in 0..3 {
    every earlier in 0..later { @drops[earlier].goal != @drops[later].goal }
  }

  // A spring is among the finishers once if its own drop has come out of it, and otherwise never.
  // allow(slow-guard): there are three drops.
  claim every drop in @drops {
    @finishers.count(spring => spring == drop.goal) == (if drop.is_home() { 1 } else { 0 })
  }

  claim every method { never_narrows((old self).rock, @rock) }

  // All the widening in a round is paid for with acid, and no drop gains any on the way down.
  claim every method {
    total_width(@rock) - total_width((old self).rock) == acid_left(old self) - acid_left(self)
  }

  claim every method {
    every at in 0..@drops.size {
      @drops[at].goal == (old self).drops[at].goal and @drops[at].acid <= (old self).drops[at].acid
    }
  }

  // The currents that carry the drops stay as they were, however much is widened.
  claim every method { @currents == (old self).currents }

  // A place is never taken away, and **the player wins a dead heat.**
  claim every method { (old self).finishers.is_prefix_of(@finishers) }
  claim every method {
    if @player().is_home() and not (old self).player().is_home() {
      @finishers.get((old self).finishers.size) == some(@player().goal)
    }
  }

pub Race is Json

pub spec fn acid_left(race: Race) -> Int { race.drops.sum(drop => drop.acid) }

// **The acid that a drop starts a round with,** in the words of the rules. It checks `acid_for`.
pub spec fn ration(is_player: Bool, spring: Spring, last_finishers: [Spring]) -> Int {
  usual = if is_player { 5 } else { 3 }
  if last_finishers.size > 0 and last_finishers[0] == spring { return usual + 2 }
  if last_finishers.size > 1 and last_finishers[1] == spring { return usual + 1 }
  usual
}

pub spec fn all_rations(goal: Spring, last_finishers: [Spring]) -> Int {
  Spring.all.sum(spring => ration(spring == goal, spring, last_finishers))
}

// `place` is where the drop came in the last round, counting from 0. It's none in the first round,
// or if it came out of the wrong spring.
pub table acid_for(is_player: Bool, place: Size?) -> Acid {
  true  | some(0) => 7
  true  | some(1) => 6
  true  | _       => 5
  false | some(0) => 5
  false | some(1) => 4
  false | _       => 3
}

pub fn Race.new(
  take rock: Rock,
  goal: Spring,
  sinkhole: Sinkhole,
  last_finishers: [Spring],
) -> Race {
  claim result.rock == old rock
  claim result.player().goal == goal and result.player().junction == sinkhole
  claim every drop in result.drops {
    drop.acid == ration(drop.goal == goal, drop.goal, last_finishers)
  }

  claim acid_left(result) == all_rations(goal, last_finishers)

  var drops: List<Drop> = [Drop(goal, sinkhole, acid_for(true, last_finishers.find(goal)))]
  for spring in Spring.all {
    if spring == goal { continue }
    acid = acid_for(false, last_finishers.find(spring))
    drops.push(Drop(spring, rival.choose_sinkhole(rock, spring), acid))
  }

  currents = currents_in(rock)
  Race { rock, currents, drops }
}

fn currents_in(rock: Rock) -> List<Percent> {
  flow.through(rock).streams.map(stream => Percent(stream.water * 100 / flow.all_rain))
}

// Returns whether a race that was read from a file can be played on. `start` is the rock as the
// round began.
pub fn Race.is_consistent(self, start: Rock) -> Bool {
  @currents == currents_in(start) and @drops.all(drop => drop.fits(@rock))
}

pub fn Race.player(self) -> read Drop { @drops[0] }

pub fn Race.is_over(self) -> Bool { @drops.all(drop => drop.outlet() is not none) }

pub fn Race.steer(edit self, turn: Turn) -> Bool { @drops[0].steer(@rock, turn) }

pub fn Race.dissolve(edit self) { @drops[0].dissolve(edit @rock) }

// The player moves first, and so wins a dead heat.
pub fn Race.tick(edit self) {
  @beat = (@beat + 1) % rival_reaction_ticks
  for at in 0..@drops.size {
    if at > 0 { @play_rival(at) }
    @move_drop(at)
  }
}

// A claim can't call `tick`, since that edits the race.
pub fn Race.after_tick(take self) -> Race {
  @tick()
  self
}

fn Race.play_rival(edit self, at: Size) {
  edit drop = @drops[at]

  // A rival does one thing in a tick, so it spends no acid as it enters a crack.
  if @beat == 0 and drop.is_at_junction() and rival.choose_turn(@rock, drop) is some(turn) {
    _ = drop.steer(@rock, turn)
  } else if rival.wants_to_dissolve(@rock, drop) {
    drop.dissolve(edit @rock) catch _ { panic("a rival only dissolves where it can") }
  }
}

fn Race.move_drop(edit self, at: Size) {
  edit drop = @drops[at]
  if drop.outlet() is not none { return }
  drop.fall(@rock, @currents)
  if drop.is_home() { @finishers.push(drop.goal) }
}
