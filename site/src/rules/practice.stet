// A simulated turbine, for trying the interview with no chart of one's own.
import json { Json }
import random
import ./bands { Microhertz }
import ./evidence { Evidence }
import ./measurement { Measurement }
import ./spectrum { Tone }
import ./suspects { Suspect }

pub const charts = Measurement { speed: 1800.0, second_speed: 1530.0, resolution: 0.5 }

const hum_height = 0.8

pub data Practice is Json {
  // The damaged part's place among the suspects.
  fault: Size,
  // A decoy, which stays at this frequency whatever the speed.
  hum: Microhertz? = none,
}

// Half the faults are in gears, though most suspects are bearings, and half come with a decoy.
pub fn surprise(evidence: Evidence, seed: u64) -> Practice {
  var dice = random.new(seed)
  wants_bearing = dice.below(2) == 0 and evidence.suspects.any(is_bearing)
  places = List.filled_by(evidence.suspects.size, place => place)
  faults = places.filter(place => is_bearing(evidence.suspects[place]) == wants_bearing)
  fault = faults[dice.below(faults.size)]

  // The decoy sits on the tooth rate of a sound stage, where it's asked about early.
  meshes = evidence.suspects.filter(suspect => suspect.part is :mesh(_))
  spots = meshes
    .map(mesh => mesh.lines[0])
    .filter(line => not evidence.suspects[fault].rings_in(evidence.peak_of(line)))
  has_hum = dice.below(2) == 0 and not spots.is_empty()
  Practice { fault, hum: if has_hum { spots[dice.below(spots.size)].band.low } else { none } }
}

fn is_bearing(suspect: Suspect) -> Bool { suspect.part is :bearing(_, _) }

pub fn Practice.culprit(self, evidence: Evidence) -> Suspect? { evidence.suspects.get(@fault) }

// What its chart shows at `factor` times the first chart's speed.
pub fn Practice.tones(self, evidence: Evidence, factor: F64) -> List<Tone> {
  damage = @culprit(evidence).map(suspect => suspect.lines.map(spectrum.raised)) else []
  var tones = spectrum.sped_up(spectrum.healthy(evidence.suspects) + damage, factor)
  if @hum is some(hum) {
    tones.push(Tone { hertz: bands.in_hertz(hum), height: hum_height })
  }

  tones
}
