// What a spring shows of its water and its cave. Forecasts use the same gauge as the springs do.
import ./flow { Flow, all_rain }
import ./lattice { Spring }
import ./rock { Rock }
import ./survey { Survey }

// `to_dig` is none if no route reaches the spring.
pub data Gauge { percent: Int, to_dig: Int? }

pub fn Gauge.new(rock: Rock, water: Flow, spring: Spring) -> Gauge {
  Gauge {
    percent: percent_shown(water.at_spring(spring)),
    to_dig: Survey(rock, spring).best_entrance()?.acid_needed,
  }
}

pub fn Gauge.cave_text(self) -> Text {
  match @to_dig {
    some(0) => "cave open"
    some(acid) => "{acid} to dig"
    none => "cut off"
  }
}

pub fn percent_shown(water: Int) -> Int {
  // It's rounded up, so **it reads 51% or more just when a spring has over half.**
  claim (result - 1) * all_rain < water * 100 <= result * all_rain
  claim (result >= 51) == (2 * water > all_rain)

  (water * 100).ceil_div(all_rain)
}
