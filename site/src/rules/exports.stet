// The files that she has loaded, and whether the page can trust them enough to answer for her.
import json { Json }
import ./bands { Microhertz }
import ./chart { Chart, Point, tidied }
import ./gearbox { Gearbox }
import ./growth { Comparison }
import ./measurement { Measurement, Rpm }
import ./true_speed

const most_median_ratio = 2.0

pub table Role | title: Str {
  first        | "First chart"
  second       | "Second chart"
  healthy      | "Healthy chart"
}

pub fn Role.speed(self, on: Measurement) -> Rpm? {
  match self {
    :first => on.speed
    :second => on.second_speed
    :healthy => on.healthy_speed
  }
}

pub data Exports is Json {
  first: Frozen<Chart>? = none,
  second: Frozen<Chart>? = none,
  healthy: Frozen<Chart>? = none,
}

pub fn Exports.get(self, role: Role) -> Frozen<Chart>? {
  match role {
    :first => @first
    :second => @second
    :healthy => @healthy
  }
}

pub fn Exports.replacing(self, role: Role, chart: Frozen<Chart>?) -> Exports {
  match role {
    :first => Exports { ..self, first: chart }
    :second => Exports { ..self, second: chart }
    :healthy => Exports { ..self, healthy: chart }
  }
}

pub fn Exports.charts(self) -> List<Frozen<Chart>> { Role.all.filter_map(role => @get(role)) }

// The healthy chart, scaled to the speed of another.
pub fn Exports.healthy_at(self, role: Role, on: Measurement) -> List<Point>? {
  (try @healthy).value.scaled(try on.healthy_speed, try role.speed(on))
}

// Whether this sets one of her files beside the healthy one, scaled to its speed.
spec fn is_comparison_of(it: Comparison, files: Exports, role: Role, on: Measurement) -> Bool {
  (some(chart), some(healthy), some(to), some(from)) =
    (files.get(role), files.healthy, role.speed(on), on.healthy_speed) else return false
  identical(it.points, chart.points)
    and it.resolution == on.resolution.units
    and it.healthy.size == healthy.points.size
    and every n, base in it.healthy {
      base.frequency == healthy.points[n].frequency * to.units / from.units
        and identical(base.height, healthy.points[n].height)
    }
}

pub fn Exports.compare(self, role: Role, on: Measurement) -> Comparison? {
  claim if result is some(it) { is_comparison_of(it, self, role, on) }

  chart = try @get(role)
  Comparison(chart.points, try @healthy_at(role, on), on.resolution.units)
}

// A reason why the page won't answer.
pub type Obstacle =
  | missing(Role)
  | no_speed(file: Text)
  | misfit(file: Text, typed: Rpm)
  | wrong_speed(file: Text, typed: Rpm, true_speed: Rpm)
  | unlike_medians
  | too_coarse(file: Text, finest: Microhertz)

// This names the coarsest file, so that what would do for it does for them all.
pub fn Exports.resolution_obstacle(self, resolution: Microhertz) -> Obstacle? {
  charts = @charts()
  coarsest = try charts.max_by(chart => chart.finest)
  if resolution < coarsest.finest { :too_coarse(coarsest.name, coarsest.finest) } else { none }
}

pub fn speed_obstacle(chart: Chart, gearbox: Gearbox, speed: Rpm?) -> Obstacle? {
  typed = speed else return :no_speed(chart.name)
  found = true_speed.find(chart, gearbox, typed) else return :misfit(chart.name, typed)
  if found == typed { none } else { :wrong_speed(chart.name, typed, found) }
}

// With no files there's nothing to explain, so there are none.
pub fn Exports.obstacles(self, gearbox: Gearbox, on: Measurement) -> List<Obstacle> {
  var found = List<Obstacle>()
  medians = @charts().map(chart => chart.value.median())
  (some(lowest), some(highest)) = (medians.min(), medians.max()) else return found
  for role in Role.all {
    if @get(role) is some(chart) {
      if speed_obstacle(chart.value, gearbox, role.speed(on)) is some(it) { found.push(it) }
    } else if role != :second {
      found.push(:missing(role))
    }
  }

  if tidied(highest / lowest) > most_median_ratio { found.push(:unlike_medians) }
  if @resolution_obstacle(on.resolution.units) is some(it) { found.push(it) }
  found
}
