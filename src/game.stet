// A season of rounds on one hill, and how it ends.
import json { Json }
import ./drop { Acid }
import ./flow { Flow, all_rain }
import ./gauge { percent_shown }
import ./geology { HillNumber }
import ./lattice { Sinkhole, Spring, Turn }
import ./plan { Plan }
import ./race { Race, acid_left, all_rations, ration }
import ./rock { Rock, never_narrows, total_width }
import ./survey { Survey, cave_reaches }

pub const season_rounds = 16

type Rounds = Int where 0 <= it <= season_rounds

type Water = Int where 0 <= it <= all_rain

// Each spring's water, from west to east.
type Outflow = List<Water> where it.size == 3 and it[0] + it[1] + it[2] == all_rain

pub type Game {
  pub readonly hill: HillNumber,
  pub readonly spring: Spring,
  pub readonly rounds_played: Rounds = 0,
  // The rock as the last round left it.
  settled: Rock,
  pub readonly last_finishers: List<Spring> = [],
  pub readonly race: Race? = none,
  pub readonly plan: Plan = :cave,
  // The springs as the last round began. Early releases didn't save it.
  earlier_outflow: Outflow? = none,
}
  claim @race is none or @rounds_played < season_rounds
  claim @rounds_played > 0 or @last_finishers.is_empty()
  claim @rounds_played > 0 or @earlier_outflow is none
  claim every spring in Spring.all { @last_finishers.count(other => other == spring) <= 1 }
  claim if @race is some(current) { current.player().goal == @spring }
  claim if @race is some(current) { never_narrows(@settled, current.rock) }

  // **A round widens the rock by just the acid that its drops were given, and no longer have.**
  claim if @race is some(current) {
    total_width(current.rock) - total_width(@settled)
      == all_rations(@spring, @last_finishers) - acid_left(current)
  }

  claim if @race is some(current) {
    every drop in current.drops {
      drop.acid <= ration(drop.goal == @spring, drop.goal, @last_finishers)
    }
  }

  claim every method { never_narrows((old self).rock(), @rock()) }

  // A round is counted just when it ends.
  claim every method {
    @rounds_played
      == (old self).rounds_played + (if has_ended_round(old self, self) { 1 } else { 0 })
  }

  // **The flow stays as it was until the round ends.**
  claim every method {
    has_ended_round(old self, self) or @flow() == (old self).flow()
  }

  // So do the rock that it comes from, and the order that earns acid.
  claim every method {
    has_ended_round(old self, self)
      or (@settled == (old self).settled and @last_finishers == (old self).last_finishers)
  }

  // A round that ends leaves no more widening than its drops were given acid for.
  claim every method {
    total_width(@settled) - total_width((old self).settled)
      <= all_rations(@spring, (old self).last_finishers)
  }

  claim every method { @hill == (old self).hill and @spring == (old self).spring }

  // **A whole game widens the rock by no more than the acid that its rounds can hand out.**
  claim every method {
    every fresh: Rock {
      if is_worn_from(old self, fresh) { is_worn_from(self, fresh) }
    }
  }

  // **A finished game never changes,** so neither does its final cave.
  claim every method {
    if (old self).outcome() is not none { self == old self }
  }

pub Game is Json { is_saved = true }

spec fn has_ended_round(before: Game, after: Game) -> Bool {
  before.race is not none and after.race is none
}

pub spec fn is_same_but_for_plan(before: Game, after: Game) -> Bool {
  after == Game { ..before, plan: after.plan }
}

pub type Outcome = won | lost_to(Spring) | rains_ended

pub fn Game.new(hill: HillNumber, spring: Spring) -> Game {
  claim is_worn_from(result, geology.fresh_rock(hill))

  Game { hill, spring, settled: geology.fresh_rock(hill) }
}

// Returns whether a game that was read from a file can be played on.
pub fn Game.is_consistent(self) -> Bool {
  claim if result { is_worn_from(self, geology.fresh_rock(@hill)) }

  widening = @settled.widening_since(geology.fresh_rock(@hill)) else return false
  if widening > most_acid(@rounds_played) { return false }
  current = @race else return true
  current.is_consistent(@settled)
}

// Whether the rounds that have ended could have turned `fresh` into the game's rock, with 11 acid
// in the first and 14 in each of the others.
spec fn is_worn_from(game: Game, fresh: Rock) -> Bool {
  never_narrows(fresh, game.settled)
    and total_width(game.settled) - total_width(fresh) <= max(14 * game.rounds_played - 3, 0)
}

// The first round hands out 5 + 3 + 3, and each later one up to 2 + 1 more for the places.
fn most_acid(rounds: Rounds) -> Int {
  if rounds == 0 { 0 } else { 11 + 14 * (rounds - 1) }
}

// Returns the rock as it is now, even partway through a round.
pub fn Game.rock(self) -> read Rock {
  if @race is some(current) { current.rock } else { @settled }
}

pub fn Game.flow(self) -> Flow {
  // Between rounds, it counts all the widening so far.
  claim if @race is none { result == flow.through(@rock()) }

  flow.through(@settled)
}

// Returns how the last round changed a spring's shown percentage, or none if that isn't known.
pub fn Game.last_change(self, spring: Spring) -> Int? {
  earlier = try @earlier_outflow
  percent_shown(@flow().at_spring(spring)) - percent_shown(earlier[Int(spring)])
}

pub fn Game.next_acid(self) -> Acid {
  claim result == ration(true, @spring, @last_finishers)

  race.acid_for(true, @last_finishers.find(@spring))
}

// Returns none while there's more to play.
pub fn Game.outcome(self) -> Outcome? {
  // The player wins just when their spring has most of the water, and a cave.
  claim (result == some(:won))
    == (@race is none and @flow().gives_most_to(@spring) and cave_reaches(@settled, @spring))

  // A rival wins on just the same terms.
  claim every winner: Spring {
    (result == some(:lost_to(winner)))
      == (@race is none
        and winner != @spring
        and @flow().gives_most_to(winner)
        and cave_reaches(@settled, winner))
  }

  // The rains never end early, and no game outlasts them.
  claim if result == some(:rains_ended) { @rounds_played == 16 }
  claim if @rounds_played >= 16 { result is not none }

  if @race is not none { return none }
  if @flow().captor() is some(captor) and Survey(@settled, captor).has_cave() {
    return if captor == @spring { :won } else { :lost_to(captor) }
  }

  if @rounds_played == season_rounds { :rains_ended } else { none }
}

pub fn Game.start_round(edit self, sinkhole: Sinkhole) {
  require @race is none, @outcome() is none

  claim @race is some(current) and current.rock == @settled and every drop in current.drops {
    drop.acid == ration(drop.goal == @spring, drop.goal, @last_finishers)
  }

  @race = Race(@settled, @spring, sinkhole, @last_finishers)
}

pub fn Game.switch_plan(edit self) {
  // **Only the plan changes,** and only while there's more to play.
  claim is_same_but_for_plan(old self, self)
  claim (@plan != old @plan) == ((old self).outcome() is none)

  if @outcome() is not none { return }
  @plan = if @plan is :cave { :water } else { :cave }
}

// Returns false if there's no such turn to take.
pub fn Game.steer(edit self, turn: Turn) -> Bool {
  edit current = @race else return false
  current.steer(turn)
}

pub fn Game.dissolve(edit self) {
  edit current = @race else fail drop.Refusal.not_in_a_crack
  current.dissolve()
}

pub fn Game.tick(edit self) {
  // A round ends when all its drops are out, and hands on its rock and its finishers as they are.
  claim if old @race is some(before) {
    spec after = before.after_tick()
    if after.is_over() {
      @race is none and @settled == after.rock and @last_finishers == after.finishers
    } else {
      @race == some(after)
    }
  }

  // It keeps the springs' water as it began, to show what it changed.
  claim if has_ended_round(old self, self) {
    @earlier_outflow is some(earlier)
      and every spring: Spring { earlier[Int(spring)] == (old self).flow().at_spring(spring) }
  }

  edit current = @race else return
  current.tick()
  if current.is_over() {
    water = flow.through(@settled)
    @earlier_outflow = Spring.all.map(spring => Water(water.at_spring(spring)))
    @settled = current.rock
    @last_finishers = current.finishers
    @rounds_played += 1
    @race = none
  }
}
