// Which charts it takes to see whether some raised peaks follow the shaft.
import ./bands { Band }
import ./finer { round_resolutions }
import ./measurement { Measurement, Resolution }

// A turbine's speed can only be changed so far. Past that, the charts have to be finer instead.
const least_percent = 10
const most_percent = 30

// Two charts with this resolution, whose speeds differ by this much of the first's.
pub data Request { percent: Int, resolution: Resolution }

pub data Plan {
  request: Request,
  peaks: List<Band>,
  // The peaks that are left out, since no round resolution would do for them.
  too_low: List<Band>,
}

spec fn shows_a_move(percent: Int, resolution: Resolution, peak: Band) -> Bool {
  peak.low * percent >= resolution.units * 100
}

// `resolution` is that of the charts that she'd otherwise take.
pub fn plan(unchecked: [Band], resolution: Resolution) -> Plan {
  claim 10 <= result.request.percent <= 30 and result.request.resolution <= resolution
  claim every peak in result.peaks {
    shows_a_move(result.request.percent, result.request.resolution, peak)
  }

  claim every peak in unchecked {
    result.peaks.has(peak) or (result.too_low.has(peak) and not shows_a_move(10, 0.001, peak))
  }

  peaks = unchecked.filter(peak => request_for(peak, resolution) is not none)
  too_low = unchecked.filter(peak => not peaks.has(peak))

  // The lowest peak moves least, so what does for it does for the rest.
  request = match peaks.min_by(peak => peak.low) {
    some(lowest) => request_for(lowest, resolution) else panic("it isn't too low")
    none => Request { percent: least_percent, resolution }
  }

  Plan { request, peaks, too_low }
}

fn request_for(peak: Band, resolution: Resolution) -> Request? {
  if peak.low == 0 { return none }
  percent = max(least_percent, percent_to_show(peak, resolution))
  if percent <= most_percent { return Request { percent, resolution } }
  coarsest = try round_resolutions.first_where(it => percent_to_show(peak, it) <= least_percent)
  Request { percent: least_percent, resolution: coarsest }
}

fn percent_to_show(peak: Band, resolution: Resolution) -> Int {
  (100 * resolution.units).ceil_div(peak.low)
}

// Any charts that are as fine and as far apart as a plan asks can check each peak that it lists,
// and any piece that they split from one.
pub proof fn charts_as_asked_will_do(
  unchecked: [Band],
  resolution: Resolution,
  charts: Measurement,
  peak: Band,
  piece: Band,
) {
  spec asked = plan(unchecked, resolution)

  require asked.peaks.has(peak) and peak.holds(piece)
  require charts.resolution <= asked.request.resolution
  require charts.second_speed is some(second)
    and (second.units - charts.speed.units).abs() * 100
      >= charts.speed.units * asked.request.percent

  claim charts.can_follow(piece)
}
