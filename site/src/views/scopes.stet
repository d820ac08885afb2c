// Close-ups of where to look: on the first chart, and at the two places where the peak could be on
// the second.
import ../rules/bands { Band }
import ../rules/evidence { Evidence }
import ../rules/measurement { Measurement, Rpm }
import ../rules/practice { Practice }
import ../rules/spectrum { Tone, Zoom }
import ../rules/words

const width = 1000.0
const height = 100.0
const practice_noise = 0.03

type Look = first | moved | stayed

pub view Scopes(evidence: Evidence, practice: Practice?, peak: Band) {
  live measurement = evidence.measurement

  <div class="scopes">
    <div class="row-of-scopes">
      <Scope
        evidence={evidence}
        practice={practice}
        peak={peak}
        look={:first}
        speed={@measurement.speed}
        zone={peak}
      />
      if @measurement.can_follow(peak)
          and @measurement.second_speed is some(second)
          and @measurement.moved(peak) is some(moved) {
        <Scope
          evidence={evidence}
          practice={practice}
          peak={peak}
          look={:moved}
          speed={second}
          zone={moved}
        />
        <Scope
          evidence={evidence}
          practice={practice}
          peak={peak}
          look={:stayed}
          speed={second}
          zone={peak}
        />
      }
    </div>
    <p class="key">
      if practice is none {
        <span class="sketched">"A sketch of what to look for, not your data"</span>
      } else {
        <span>"The simulated turbine today"</span>
      }
      <span class="healthy">"Healthy"</span>
    </p>
  </div>
}

table caption(look: Look) -> Str {
  :first  => "look here"
  :moved  => "if it moves"
  :stayed => "if it stays put"
}

view Scope(
  evidence: Evidence,
  practice: Practice?,
  peak: Band,
  look: Look,
  speed: Rpm,
  zone: Band,
) {
  live zoom = spectrum.zoom_on(zone, evidence.measurement)
  live factor = F64(speed.units) / F64(evidence.measurement.speed.units)
  live healthy = spectrum.sped_up(spectrum.healthy(evidence.suspects), @factor)
  live sketched =
    spectrum.sped_up(expected(evidence, peak), if look == :moved { @factor } else { 1.0 })

  <figure class="scope {look.name}">
    <figcaption><strong>{words.rpm(speed)}</strong>" {caption(look)}"</figcaption>
    <svg
      viewBox="0 0 {width} {height}"
      preserveAspectRatio="none"
      role="img"
      aria-label="The chart at {words.rpm(speed)}, round {words.hertz(zone, evidence.measurement)}"
    >
      <rect
        class="zone"
        x={width * @zoom.across(@zoom.zone_from)}
        width={width * (@zoom.across(@zoom.zone_to) - @zoom.across(@zoom.zone_from))}
        height={height}
      />
      <path class="grid" d="M0 25H{width}M0 50H{width}M0 75H{width}"/>
      <polyline
        class="healthy"
        points="0,{height} {points(@zoom, @healthy, 0.0)} {width},{height}"
      />
      if practice is some(turbine) {
        <polyline
          class="trace"
          points={points(@zoom, turbine.tones(evidence, @factor), practice_noise)}
        />
      } else {
        <polyline class="trace sketched" points={points(@zoom, @sketched, 0.0)}/>
      }
    </svg>
    <p class="where">{words.hertz(zone, evidence.measurement)}</p>
  </figure>
}

// Every line that could be part of this peak. The gears of a stage share some, which come once.
fn expected(evidence: Evidence, peak: Band) -> List<Tone> {
  lines = evidence.suspects.flat_map(suspect => suspect.lines.filter(line => peak.holds(line.band)))
  Map.of(lines, line => (line.band, spectrum.raised(line))).values()
}

fn points(zoom: Zoom, tones: [Tone], noise: F64) -> Text {
  zoom.trace(tones, noise)
    .map(
      ((
        hertz,
        level,
      )) => "{(width * zoom.across(hertz)).to_fixed(1)},{(height * (1.0 - level)).to_fixed(1)}"
    )
    .join(" ")
}
