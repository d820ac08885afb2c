// The charts that the analyst has in front of her, and where a rate falls on them.
import json { Json }
import ./bands { Band, Microhertz }
import ./ratio { Ratio }

pub type Tenths = Decimal(1)
pub type Millionths = Decimal(6)
pub type Rpm = Tenths where 10.0 <= it <= 6000.0, "A speed is from 10 to 6,000 rpm."
pub type Resolution = Millionths where 0.001 <= it <= 50.0, "A resolution is from 0.001 to 50 Hz."

pub data Measurement is Json {
  // The generator's speed while the chart was taken.
  speed: Rpm,
  // Its speed for a second chart, if there is one, which shows whether a peak follows the shaft.
  second_speed: Rpm? = none,
  // The smallest gap, in hertz, at which two peaks show as two.
  resolution: Resolution,
}

// Where something that happens `rate` times for each turn of the generator falls on the chart.
pub fn Measurement.band_of(self, rate: Ratio) -> Band {
  // The exact frequency is rate × rpm / 60, and the speed's units are tenths of an rpm.
  spec exact = rate.top * @speed.units * 1_000_000
  spec scale = rate.bottom * 600
  claim result.low * scale <= exact <= result.high * scale
  claim result.high - result.low <= 1

  top = i128(rate.top) * i128(@speed.units) * 1_000_000
  bottom = i128(rate.bottom) * 600
  low = Int(top / bottom)
  Band { low, high: if top % bottom == 0 { low } else { low + 1 } }
}

pub fn Measurement.hertz(self, rate: Ratio) -> F64 { bands.in_hertz(@band_of(rate).middle()) }

// Whether the second chart can show if this peak follows the shaft. It can't if the peak would move
// by less than the instrument resolves.
pub fn Measurement.can_follow(self, peak: Band) -> Bool {
  claim result
    == (@second_speed is some(second)
      and peak.low * (second.units - @speed.units).abs() >= @resolution.units * @speed.units)

  second = @second_speed else return false
  change = (second.units - @speed.units).abs()
  i128(peak.low) * i128(change) >= i128(@resolution.units) * i128(@speed.units)
}

// Where a peak that follows the shaft is on the second chart.
pub fn Measurement.moved(self, peak: Band) -> Band? {
  second = try @second_speed
  Band { low: @at_speed(peak.low, second), high: @at_speed(peak.high, second) }
}

pub fn Measurement.at_speed(self, frequency: Microhertz, speed: Rpm) -> Microhertz {
  Int(i128(frequency) * i128(speed.units) / i128(@speed.units))
}
