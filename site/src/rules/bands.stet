// Stretches of the frequency axis, and how an instrument blurs neighbors into one peak.
import json { Json }

// Frequencies are whole millionths of a hertz, so that comparing two of them is exact.
pub type Microhertz = Int where it >= 0

pub const microhertz_per_hertz = 1_000_000

pub data Band is Json { low: Microhertz, high: Microhertz } where low <= high

pub fn in_hertz(frequency: Microhertz) -> F64 { F64(frequency) / F64(microhertz_per_hertz) }

pub fn Band.middle(self) -> Microhertz { @low + (@high - @low) / 2 }

pub fn Band.holds(self, other: Band) -> Bool { @low <= other.low and other.high <= @high }

// How far a frequency is from this band, which is 0 if it's inside.
pub fn Band.distance_to(self, frequency: Microhertz) -> Int {
  max(0, max(@low - frequency, frequency - @high))
}

// The shaded zone round a peak, which is half a resolution wider on each side.
pub fn Band.zone(self, resolution: Microhertz) -> Band {
  Band { low: max(0, @low - resolution / 2), high: @high + resolution / 2 }
}

// How far apart two bands are, which is 0 if they overlap.
pub fn Band.gap_to(self, other: Band) -> Int { max(0, max(@low - other.high, other.low - @high)) }

// Whether some frequency in one is less than `resolution` from some frequency in the other.
pub spec fn are_too_close(a: Band, b: Band, resolution: Int) -> Bool {
  a.low - b.high < resolution and b.low - a.high < resolution
}

// Whether the peaks go up the axis, with room for the instrument to see between any two.
pub spec fn are_resolved(peaks: [Band], resolution: Int) -> Bool {
  every later in 0..peaks.size {
    every earlier in 0..later { peaks[later].low - peaks[earlier].high >= resolution }
  }
}

pub spec fn is_covered(line: Band, peaks: [Band]) -> Bool {
  any peak in peaks { peak.holds(line) }
}

// Whether a peak runs from one line's edge to another's, with no gap in it that the instrument
// could see: after any line that ends short of the peak's top, another comes too soon.
pub spec fn is_made_of(peak: Band, lines: [Band], resolution: Int) -> Bool {
  (any line in lines { line.low == peak.low })
    and (any line in lines { line.high == peak.high })
    and every point: Int {
      if peak.low <= point < peak.high {
        any line in lines { line.low - point < resolution and point < line.high }
      }
    }
}

// The peaks that these lines make on a chart. A chain of close lines is one peak even if its ends
// are far apart, since wherever it was cut, the cut would fall between two lines that are too
// close.
pub fn blur(lines: [Band], resolution: Microhertz) -> List<Band> {
  require resolution > 0
  claim are_resolved(result, resolution)
  claim every line in lines { is_covered(line, result) }
  claim every peak in result { is_made_of(peak, lines, resolution) }

  sorted = lines.sorted_by(line => line.low)
  var peaks = List<Band>()
  for at, line in sorted {
    invariant every done in sorted[..at] { is_covered(done, peaks) }
    invariant if peaks.last() is some(last) {
      every next in sorted[at..] { last.low <= next.low }
    }

    if peaks.last() is some(last) and line.low - last.high < resolution {
      peaks[peaks.size - 1] = Band { low: last.low, high: max(last.high, line.high) }
    } else {
      peaks.push(line)
    }
  }

  peaks
}
