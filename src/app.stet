// The state of the interface, and what each key does to it.
import ./drop { Refusal }
import ./flow
import ./game { Game, Outcome, is_same_but_for_plan }
import ./gauge { Gauge }
import ./geology { HillNumber }
import ./guide { Guide, forecasts_in }
import ./lattice { Sinkhole, Spring, Turn }
import ./plan { Plan, is_dug }
import ./rock { Rock, never_narrows }
import ./survey { Survey }

// Once the player is out, the rivals finish this many times as fast.
const fast_forward = 4

pub type App {
  pub readonly game: Game,
  pub readonly sinkhole: Sinkhole = 2,
  // Each method that changes the game, other than by widening, then calls `Guide.update`.
  pub readonly guide: Guide,
  // Why the last key did nothing.
  pub readonly notice: Text = "",
  pub readonly is_paused: Bool = false,
  pub readonly restart: Restart = :not_asked,
  // Why the next hill wouldn't open.
  pub readonly move_problem: Text? = none,
  // It goes up at each such failure. view.stet names the message's timer after it, so that a
  // failure that's repeated starts the timer again.
  pub readonly move_problem_id: Int = 0,
  is_choosing_spring: Bool = false,
}
  // The forecasts are never out of date.
  claim @guide.forecasts == forecasts_in(@game)

  // Once the spring is chosen, no key resets this game, narrows a crack or alters an ending.
  // Starting the hill again takes a new App.
  claim every method {
    if not (old self).is_choosing_spring {
      not @is_choosing_spring
        and @game.hill == (old self).game.hill
        and @game.spring == (old self).game.spring
        and never_narrows((old self).game.rock(), @game.rock())
    }
  }

  claim every method {
    if (old self).stage() is :over(_) { @game == (old self).game }
  }

  claim @restart is :not_asked or not @is_choosing_spring

  // There's no yes without the question, and neither of them changes the game.
  claim every method {
    if (old self).restart is :not_asked { @restart is not :agreed }
  }

  claim every method {
    if @restart != (old self).restart { self == App { ..old self, restart: @restart } }
  }

pub type Stage = choosing_spring | choosing_sinkhole | racing | over(Outcome)

// How far the question "Start this hill again?" has got.
pub type Restart = not_asked | asking | agreed

pub fn App.new(hill: HillNumber, spring: Spring = :middle) -> App {
  App { ..App.resume(Game(hill, spring)), is_choosing_spring: true }
}

pub fn App.resume(take game: Game) -> App {
  guide = Guide(game)
  App { game, guide }
}

pub fn App.stage(self) -> Stage {
  if @is_choosing_spring { return :choosing_spring }
  if @game.race is not none { return :racing }
  if @game.outcome() is some(outcome) { :over(outcome) } else { :choosing_sinkhole }
}

// Returns the suggested route. In a race, it starts with the crack that the player is in.
pub fn App.route(self) -> List<Size> {
  if @game.race is some(race) {
    return match @game.plan {
      :cave => Plan.cave.route(race.rock, race.player())
      :water => @guide.water_route else []
    }
  }

  if @stage() is not :choosing_sinkhole { return [] }
  @guide.forecasts[@sinkhole]?.route else []
}

// Returns the part of the route that the player hasn't entered, which is drawn in white.
pub fn App.cracks_ahead(self) -> List<Size> {
  @route().filter(at => @game.race?.player().crack != some(at))
}

pub fn App.marks(self) -> List<Size> {
  // **The marks never add up to more acid than the player has.**
  claim result.size
    <= (if @game.race is some(race) { race.player().acid } else { @game.next_acid() })

  // Between rounds, they're the marks that the chosen sinkhole's forecast is for.
  claim if @stage() is :choosing_sinkhole and @guide.forecasts[@sinkhole] is some(forecast) {
    every after: Rock {
      if is_dug(@game.rock(), result, after) {
        forecast.gauge == Gauge(after, flow.through(after), @game.spring)
      }
    }
  }

  plan.marks_for(@game.rock(), @route(), @game.race?.player().acid else @game.next_acid())
}

pub fn App.turn(edit self, turn: Turn) {
  match @stage() {
    :choosing_spring => {
      spring = Spring.all.get(Int(@game.spring) + turn.columns) else return
      @game = Game(@game.hill, spring)
      @guide.update(@game)
    }
    :choosing_sinkhole => @sinkhole = Sinkhole.of(@sinkhole + turn.columns) else @sinkhole
    :racing => {
      @notice = if @game.steer(turn) { "" } else { "No crack leads that way." }
      @guide.update(@game)
    }
    :over(_) => {}
  }
}

pub fn App.confirm(edit self) {
  match @stage() {
    :choosing_spring => {
      @is_choosing_spring = false
      if Survey(@game.rock(), @game.spring).best_entrance() is some(entrance) {
        @sinkhole = entrance.sinkhole
      }
    }
    :choosing_sinkhole => {
      @notice.clear()

      // allow(slow-guard): it runs once in a round.
      @game.start_round(@sinkhole)
      @guide.update(@game)
    }
    :racing | :over(_) => {}
  }
}

pub fn App.switch_plan(edit self) {
  // **Switching plans never changes the rock, the player's acid or the race.**
  claim is_same_but_for_plan(old @game, @game)

  if @is_choosing_spring { return }
  @game.switch_plan()
  @guide.update(@game)
}

// The guide stays as it is: a race has no forecasts, and widening doesn't move the water plan.
pub fn App.dissolve(edit self) {
  @notice.clear()
  @game.dissolve() catch refusal { @notice = explanation(refusal) }
}

table explanation(refusal: Refusal) -> Str {
  :no_acid        => "Your acid is spent."
  :not_in_a_crack => "Acid only works inside a crack."
  :wide_open      => "This passage is wide open. Save your acid."
}

pub fn App.tick(edit self) {
  // **The race doesn't speed up while the player is still in it.**
  claim if old @game.race is some(before) and before.player().outlet() is none {
    spec after = before.after_tick()
    if after.is_over() { @game.race is none } else { @game.race == some(after) }
  }

  is_out = @game.race is some(race) and race.player().outlet() is not none
  for _ in 0..(if is_out { fast_forward } else { 1 }) { @game.tick() }
  @guide.update(@game)
}

pub fn App.ask_to_restart(edit self) {
  claim @restart
    == if @is_choosing_spring or @game.race is not none { old @restart } else { :asking }

  if @stage() is :choosing_sinkhole | :over(_) { @restart = :asking }
}

pub fn App.agree_to_restart(edit self) {
  if @restart is :asking { @restart = :agreed }
}

pub fn App.cancel_restart(edit self) { @restart = :not_asked }

pub fn App.mark_failed_move(edit self, take reason: Text) {
  (@move_problem, @move_problem_id) = (reason, @move_problem_id + 1)
}

pub fn App.clear_move_problem(edit self) { @move_problem = none }

pub fn App.dismiss_notice(edit self) { @notice.clear() }

pub fn App.toggle_pause(edit self) { @is_paused = not @is_paused }
