// Where new files put her earlier "No peak" in doubt.
import ./bands { Band }
import ./evidence
import ./exports { Exports, Role }
import ./gearbox { Gearbox }
import ./measurement { Measurement }
import ./suspects

// If any file is new, these are the peaks with growth. That's a reason to doubt an earlier "No
// peak" even if part of the zone is unseen, or if the files aren't good enough to answer from. At
// another speed the healthy file gives other growths, so then it counts as new.
pub fn peaks(
  old_files: Exports,
  was: Measurement,
  files: Exports,
  on: Measurement,
  gearbox: Gearbox,
) -> List<Band> {
  has_new_file = Role.all.any(role => files.get(role) is some(it) and old_files.get(role) != it)
  if not has_new_file and on.healthy_speed == was.healthy_speed { return [] }
  first = files.compare(:first, on) else return []
  all = evidence.peaks_of(suspects.line_up(gearbox, on), on.resolution)
  all.filter(peak => first.grown_top(peak.zone(first.resolution)) is not none)
}
