// The charts that the analyst has in front of her, and where a rate falls on them.
import json { Json }
import ./bands { Band, Microhertz }
import ./ratio { Ratio }

pub type Tenths = Decimal(1)
pub type Millionths = Decimal(6)
pub type Rpm = Tenths where 10.0 <= it <= 6000.0, "A speed is from 10 to 6,000 rpm."
pub type Resolution = Millionths where 0.001 <= it <= 50.0, "A resolution is from 0.001 to 50 Hz."

pub data Measurement is Json {
  // The generator's speed while the chart was taken.
  speed: Rpm,
  // Its speed for a second chart, if there is one, which shows whether a peak follows the shaft.
  second_speed: Rpm? = none,
  // The smallest gap, in hertz, at which two peaks show as two.
  resolution: Resolution,
  // The speed of a healthy chart, if she has loaded one.
  healthy_speed: Rpm? = none,
}

// Whether a band is no wider than a microhertz, and has in it the exact frequency of something that
// happens `top / bottom` times for each turn of the generator. That's the rate × rpm / 60, and the
// speed's units are tenths of an rpm.
pub spec fn Measurement.places(self, band: Band, top: Int, bottom: Int) -> Bool {
  exact = top * @speed.units * 1_000_000
  scale = bottom * 600
  band.low * scale <= exact <= band.high * scale and band.high - band.low <= 1
}

// It doesn't matter how the fraction is written.
pub proof fn equal_rates_land_alike(
  on: Measurement,
  band: Band,
  top: Int,
  bottom: Int,
  other_top: Int,
  other_bottom: Int,
) {
  require on.places(band, top, bottom)
  require bottom > 0 and other_bottom > 0 and top * other_bottom == other_top * bottom
  claim on.places(band, other_top, other_bottom)
}

// Where something that happens `rate` times for each turn of the generator falls on the chart.
pub fn Measurement.band_of(self, rate: Ratio) -> Band {
  claim @places(result, rate.top, rate.bottom)

  band_at(rate, @speed)
}

pub fn band_at(rate: Ratio, speed: Rpm) -> Band {
  top = i128(rate.top) * i128(speed.units) * 1_000_000
  bottom = i128(rate.bottom) * 600
  low = Int(top / bottom)
  Band { low, high: if top % bottom == 0 { low } else { low + 1 } }
}

pub fn Measurement.hertz(self, rate: Ratio) -> F64 { bands.in_hertz(@band_of(rate).middle()) }

// Whether the second chart can show if this peak follows the shaft. It can't if the peak would move
// by less than the instrument resolves.
pub fn Measurement.can_follow(self, peak: Band) -> Bool {
  claim result
    == (@second_speed is some(second)
      and peak.low * (second.units - @speed.units).abs() >= @resolution.units * @speed.units)

  second = @second_speed else return false
  change = (second.units - @speed.units).abs()
  i128(peak.low) * i128(change) >= i128(@resolution.units) * i128(@speed.units)
}

// Where a peak that follows the shaft is on the second chart.
pub fn Measurement.moved(self, peak: Band) -> Band? {
  claim (result is none) == (@second_speed is none)
  claim if result is some(there) and @second_speed is some(second) {
    there.low == peak.low * second.units / @speed.units
      and there.high == peak.high * second.units / @speed.units
  }

  @at_speed(peak, try @second_speed)
}

// Where a peak that follows the shaft would be at another speed.
pub fn Measurement.at_speed(self, peak: Band, speed: Rpm) -> Band {
  Band { low: @scaled(peak.low, speed), high: @scaled(peak.high, speed) }
}

fn Measurement.scaled(self, frequency: Microhertz, speed: Rpm) -> Microhertz {
  Int(i128(frequency) * i128(speed.units) / i128(@speed.units))
}
