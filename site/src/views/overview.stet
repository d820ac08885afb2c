// The whole frequency axis, with a stem for each peak that shows what was said about it.
import ../rules/bands { Band, Microhertz }
import ../rules/evidence { Answer, Evidence }

// The axis is logarithmic, and its ends are given as exponents of ten.
data Axis { from: F64, to: F64 }

fn decade(frequency: Microhertz) -> F64 { bands.in_hertz(max(frequency, 1)).log10() }

fn axis_for(peaks: [Band]) -> Axis {
  lowest = peaks.first()?.low else 0
  highest = peaks.last()?.high else 0
  Axis { from: decade(lowest) - 0.12, to: decade(highest) + 0.12 }
}

fn Axis.percent(self, frequency: Microhertz) -> F64 {
  (100.0 * (decade(frequency) - @from) / (@to - @from)).round_to(2)
}

// Each 1, 2 and 5 would crowd a phone, so the labels are at each 1 and 3.
fn Axis.ticks(self) -> List<Int> {
  round = List.filled_by(24, n => 10.pow(n / 2) * (if n % 2 == 0 { 1 } else { 3 }))
  round.filter(frequency => 3.0 <= @percent(frequency) <= 96.0)
}

fn stem_height(answer: Answer?) -> Int {
  if answer is some(:moves | :unchecked | :stays) { 44 } else { 12 }
}

pub view Overview(evidence: Evidence, question: Band?) {
  live axis = axis_for(evidence.peaks)

  // Those with answers are drawn last, so that they're on top.
  live peaks = evidence.peaks.sorted_by(peak => evidence.answer_at(peak) is not none)

  <svg
    class="overview"
    role="img"
    aria-label="All {evidence.peaks.size} peaks that the gearbox could raise"
  >
    for peak in @peaks key peak {
      x = @axis.percent(peak.middle())
      answer = evidence.answer_at(peak)
      <line
        class="stem"
        data-answer={answer?.name else "open"}
        x1="{x}%"
        x2="{x}%"
        y1="52"
        y2={52 - stem_height(answer)}
      />
    }
    if question is some(peak) {
      x = @axis.percent(peak.middle())
      <line class="cursor" x1="{x}%" x2="{x}%" y1="6" y2="52"/>
      <circle class="cursor" cx="{x}%" cy="6" r="4"/>
    }
    <line class="axis" x2="100%" y1="52.5" y2="52.5"/>
    for tick in @axis.ticks() {
      <text x="{@axis.percent(tick)}%" y="67">
        "{"{bands.in_hertz(tick)} Hz".replace(".0 ", " ")}"
      </text>
    }
  </svg>
}
