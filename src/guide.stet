// The parts of a game's plan that are kept from one frame to the next.
import ./drop { Drop }
import ./game { Game }
import ./lattice { sinkhole_count }
import ./plan { Forecast, Plan }

pub type Guide {
  // One for each sinkhole, between rounds. They're too slow to work out for every frame.
  pub readonly forecasts: List<Forecast?> = [],
  // What's left of the water plan's route. It's none unless the player is falling on that plan, so
  // each race, and each switch to that plan, works it out afresh.
  pub readonly water_route: List<Size>? = none,
}

pub fn Guide.new(game: Game) -> Guide {
  var guide = Guide {}
  guide.update(game)
  guide
}

// Catches up with a change to the game.
pub fn Guide.update(edit self, game: Game) {
  @forecasts = forecasts_in(game)
  @water_route = @water_route_in(game)
}

pub fn forecasts_in(game: Game) -> List<Forecast?> {
  if game.race is not none or game.outcome() is not none { return [] }
  List.filled_by(sinkhole_count, sinkhole => {
    game.plan.forecast(game.rock(), Drop(game.spring, sinkhole, game.next_acid()))
  })
}

// The route stays put while the player follows it, since they've learned its turns.
fn Guide.water_route_in(self, game: Game) -> List<Size>? {
  race = try game.race
  player = race.player()
  if game.plan is not :water or player.outlet() is not none { return none }
  if @water_route is some(followed) {
    at = player.crack else return followed
    if followed.find(at) is some(here) { return copy followed[here..] }
  }

  Plan.water.route(race.rock, player)
}
