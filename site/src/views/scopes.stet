// Close-ups of where to look: on the first chart, and at the two places where the peak could be on
// the second.
import ../rules/bands { Band }
import ../rules/chart
import ../rules/close_up { Traces }
import ../rules/evidence { Evidence }
import ../rules/exports { Exports }
import ../rules/measurement { Measurement, Rpm }
import ../rules/practice { Practice }
import ../rules/spectrum { Tone, Zoom }
import ../rules/words
import ../session

const width = 1000.0
const height = 100.0
const practice_noise = 0.03

type Look = first | moved | stayed

pub view Scopes(evidence: Evidence, practice: Practice?, peak: Band) {
  live measurement = evidence.measurement
  live files = if practice is none { session.files } else { Exports {} }
  live first = close_up.traces(@files, :first, @measurement)
  live second = close_up.traces(@files, :second, @measurement)
  live moved = if @measurement.can_follow(peak) { @measurement.moved(peak) } else { none }
  live has_own = @files.first is not none or (@moved is not none and @files.second is not none)
  live has_sketch = @files.first is none or (@moved is not none and @files.second is none)

  // The close-ups share one scale, so that she can compare heights between them.
  live tallest = {
    resolution = @measurement.resolution.units
    zone = peak.zone(resolution)
    on_second = @moved.map(it => max(@second.tallest(zone), @second.tallest(it.zone(resolution))))
    max(@first.tallest(zone), on_second else 0.0)
  }

  <div class="scopes">
    <div class="row-of-scopes">
      <Scope
        evidence={evidence}
        practice={practice}
        peak={peak}
        look={:first}
        speed={@measurement.speed}
        zone={peak}
        own={@first}
        tallest={@tallest}
      />
      if @measurement.second_speed is some(second_speed) and @moved is some(moved) {
        <Scope
          evidence={evidence}
          practice={practice}
          peak={peak}
          look={:moved}
          speed={second_speed}
          zone={moved}
          own={@second}
          tallest={@tallest}
        />
        <Scope
          evidence={evidence}
          practice={practice}
          peak={peak}
          look={:stayed}
          speed={second_speed}
          zone={peak}
          own={@second}
          tallest={@tallest}
        />
      }
    </div>
    <p class="key">
      if @has_own { <span>"Your data"</span> }
      if practice is not none {
        <span>"The simulated turbine today"</span>
      } else if @has_sketch {
        <span class="sketched">"A sketch of what to look for, not your data"</span>
      }
      if @first.healthy is not none {
        <span class="healthy">"Your healthy chart, scaled for speed"</span>
      } else if @has_sketch {
        <span class="healthy">"Healthy"</span>
      }
    </p>
  </div>
}

table caption(look: Look) -> Str {
  :first  => "look here"
  :moved  => "if it moves"
  :stayed => "if it stays put"
}

view Scope(
  evidence: Evidence,
  practice: Practice?,
  peak: Band,
  look: Look,
  speed: Rpm,
  zone: Band,
  own: Traces,
  tallest: F64,
) {
  live zoom = spectrum.zoom_on(zone, evidence.measurement)
  live factor = F64(speed.units) / F64(evidence.measurement.speed.units)
  live healthy = spectrum.sped_up(spectrum.healthy(evidence.suspects), @factor)
  live sketched =
    spectrum.sped_up(expected(evidence, peak), if look == :moved { @factor } else { 1.0 })

  <figure class="scope {look.name}">
    <figcaption><strong>{words.rpm(speed)}</strong>" {caption(look)}"</figcaption>
    <svg
      viewBox="0 0 {width} {height}"
      preserveAspectRatio="none"
      role="img"
      aria-label="The chart at {words.rpm(speed)}, round {words.hertz(zone, evidence.measurement)}"
    >
      <rect
        class="zone"
        x={width * @zoom.across(@zoom.zone_from)}
        width={width * (@zoom.across(@zoom.zone_to) - @zoom.across(@zoom.zone_from))}
        height={height}
      />
      <path class="grid" d="M0 25H{width}M0 50H{width}M0 75H{width}"/>

      // A made-up healthy curve would be no guide to a real chart.
      if own.healthy is some(loaded) {
        <polyline
          class="healthy"
          points={points(@zoom, grounded(close_up.curve(loaded, @zoom, tallest)))}
        />
      } else if own.today is none {
        <polyline class="healthy" points={points(@zoom, grounded(@zoom.trace(@healthy, 0.0)))}/>
      }
      if own.today is some(loaded) {
        <polyline class="trace" points={points(@zoom, close_up.curve(loaded, @zoom, tallest))}/>
      } else if practice is some(turbine) {
        <polyline
          class="trace"
          points={points(@zoom, @zoom.trace(turbine.tones(evidence, @factor), practice_noise))}
        />
      } else {
        <polyline class="trace sketched" points={points(@zoom, @zoom.trace(@sketched, 0.0))}/>
      }
    </svg>
    <p class="where">{words.hertz(zone, evidence.measurement)}</p>
    if own.today is some(loaded)
        and not chart.covers(loaded, zone.zone(evidence.measurement.resolution.units)) {
      <p class="cut-off">"Your file doesn't cover all of this."</p>
    }
  </figure>
}

// Every line that could be part of this peak. The gears of a stage share some, which come once.
fn expected(evidence: Evidence, peak: Band) -> List<Tone> {
  lines = evidence.suspects.flat_map(suspect => suspect.lines.filter(line => peak.holds(line.band)))
  Map.of(lines, line => (line.band, spectrum.raised(line))).values()
}

// A curve that's brought down to the axis at both ends, so that it can be filled.
fn grounded(curve: [(F64, F64)]) -> List<(F64, F64)> {
  (some(first), some(last)) = (curve.first(), curve.last()) else return []
  [(first.0, 0.0)] + curve + [(last.0, 0.0)]
}

fn points(zoom: Zoom, curve: [(F64, F64)]) -> Text {
  curve
    .map(
      ((
        hertz,
        level,
      )) => "{(width * zoom.across(hertz)).to_fixed(1)},{(height * (1.0 - level)).to_fixed(1)}"
    )
    .join(" ")
}
