// What to look at, and how. Any advice to inspect a part has to go through this file, whose callers
// have to prove that it's no hum.
import ./evidence { Evidence }
import ./gearbox { Gearbox }
import ./suspects { Suspect }
import ./verdict { moving_peaks }
import ./words

// What's left to do about peaks that are too few to send her to any part.
pub const keep_watching: Text =
  "Watch the raised peaks for a few weeks. Damage grows, and brings its multiples with it."

pub fn steps(evidence: Evidence, suspect: Suspect) -> List<Text> {
  proved require moving_peaks(evidence, suspect) >= 2

  look: Text = match suspect.part {
    :gear(_, :sun) => "Borescope the sun between the planets, for pitted flanks and cracks at the roots. Check its spline for fretting."
    :gear(_, :planet) => "Turn the rotor slowly and borescope every planet, on both flanks. The chart can't say which planet it is."
    :gear(_, :ring) => "Borescope the ring all the way round. Look hardest at the bottom, where debris settles and is rolled into the teeth."
    :gear(_, :wheel | :pinion) => "Open the inspection cover and turn the gear through a full turn, looking for one cracked, chipped or pitted tooth."
    :mesh(_) => "Check the contact pattern across the teeth, and look for scuffing or gray micropitting all the way round. Then check the alignment and the oil jets."
    :bearing(_, :outer_race) => "Borescope the outer raceway for spalling where it's loaded, and check that the ring hasn't crept in its seat."
    :bearing(_, :inner_race) =>
      "Turn the bearing and borescope the whole inner raceway, for spalling and for axial cracks."
    :bearing(_, :rollers) =>
      "Borescope each roller for dents and spalling, and the cage for wear or cracks."
  }

  [look, "Look for steel in the filter, on the magnets and in a sample of the oil or grease."]
}

// For an overlap, if she can't take the finer chart. She has already been sent to those in `plain`.
pub fn last_resort(
  evidence: Evidence,
  front: [Suspect],
  plain: [Suspect],
  layout: Gearbox,
) -> Text {
  proved require every suspect in front { moving_peaks(evidence, suspect) >= 2 }

  if plain.is_empty() {
    return "If no finer chart can be had, inspect each of these parts."
  }

  rest = front.filter(suspect => not plain.has(suspect))
  "If no finer chart can be had, inspect each of these too: {words.titles(rest, layout, between: "; ")}."
}
