// A layout while it's being typed, when any number may be missing.
import json { Json }
import math
import ./gearbox {
  Bearing, Degrees, Gearbox, Gears, Millimeters, Parallel, PlanetCount, Planetary, RollerCount,
  Stage, Teeth,
}
import ./parts { shaft_title }

pub data BearingDraft is Json {
  key id: Int,
  rollers: RollerCount? = none,
  roller_diameter: Millimeters? = none,
  pitch_diameter: Millimeters? = none,
  contact_angle: Degrees? = 0.0,
}

pub table Kind | title: Str {
  planetary    | "Planetary"
  parallel     | "Parallel"
}

pub Kind is Json

// It has the numbers of both kinds, so that switching back and forth loses nothing.
pub data StageDraft is Json {
  key id: Int,
  kind: Kind = :parallel,
  sun: Teeth? = none,
  planet: Teeth? = none,
  ring: Teeth? = none,
  planet_count: PlanetCount? = 3,
  wheel: Teeth? = none,
  pinion: Teeth? = none,
  planet_bearings: List<BearingDraft> = [],
  output_bearings: List<BearingDraft> = [],
}

pub data Draft is Json { main_bearings: List<BearingDraft>, stages: List<StageDraft> }

pub data Problem { text: Text }

// Whether a draft has just this layout's numbers, each in its own field.
spec fn spells(draft: Draft, layout: Gearbox) -> Bool {
  spells_bearings(draft.main_bearings, layout.main_bearings)
    and draft.stages.size == layout.stages.size
    and every n, stage in layout.stages { spells_stage(draft.stages[n], stage) }
}

spec fn spells_stage(draft: StageDraft, stage: Stage) -> Bool {
  spells_gears(draft, stage.gears) and spells_bearings(draft.output_bearings, stage.output_bearings)
}

spec fn spells_gears(draft: StageDraft, gears: Gears) -> Bool {
  match gears {
    :parallel(pair) =>
      draft.kind == :parallel and draft.wheel == pair.wheel and draft.pinion == pair.pinion
    :planetary(set) => draft.kind == :planetary
      and draft.sun == set.sun
      and draft.planet == set.planet
      and draft.ring == set.ring
      and draft.planet_count == set.planet_count
      and spells_bearings(draft.planet_bearings, set.planet_bearings)
  }
}

spec fn spells_bearings(drafts: [BearingDraft], bearings: [Bearing]) -> Bool {
  drafts.size == bearings.size
    and every n, bearing in bearings { spells_bearing(drafts[n], bearing) }
}

spec fn spells_bearing(draft: BearingDraft, bearing: Bearing) -> Bool {
  draft.rollers == bearing.rollers
    and identical(draft.roller_diameter, some(bearing.roller_diameter))
    and identical(draft.pitch_diameter, some(bearing.pitch_diameter))
    and identical(draft.contact_angle, some(bearing.contact_angle))
}

pub fn of(layout: Gearbox) -> Draft {
  claim spells(result, layout)

  Draft {
    main_bearings: bearing_drafts(layout.main_bearings),
    stages: List.filled_by(layout.stages.size, id => stage_draft(id, layout.stages[id])),
  }
}

fn stage_draft(id: Int, stage: Stage) -> StageDraft {
  blank = StageDraft { id, output_bearings: bearing_drafts(stage.output_bearings) }
  match stage.gears {
    :parallel(pair) => StageDraft { ..blank, wheel: pair.wheel, pinion: pair.pinion }
    :planetary(set) => StageDraft {
      ..blank,
      kind: :planetary,
      sun: set.sun,
      planet: set.planet,
      ring: set.ring,
      planet_count: set.planet_count,
      planet_bearings: bearing_drafts(set.planet_bearings),
    }
  }
}

fn bearing_drafts(bearings: [Bearing]) -> List<BearingDraft> {
  List.filled_by(bearings.size, id => {
    Bearing { rollers, roller_diameter, pitch_diameter, contact_angle } = bearings[id]
    BearingDraft { id, rollers, roller_diameter, pitch_diameter, contact_angle }
  })
}

pub fn unused_id(ids: [Int]) -> Int { (ids.max() else 0) + 1 }

// This fails with the first thing that's wrong, going from the rotor to the generator.
pub fn Draft.finished(self) -> Gearbox fails Problem {
  claim if succeeds { spells(self, result) }

  count = @stages.size
  if not 1 <= count <= gearbox.max_stages {
    fail Problem { text: "A gearbox has from 1 to {gearbox.max_stages} stages." }
  }

  main_bearings = finished_bearings(@main_bearings, shaft_title(0, count))
  var stages = List<Stage>()
  for n, stage in @stages {
    gears = stage.gears("Stage {n + 1}")
    stages.push(Stage {
      gears,
      output_bearings: finished_bearings(stage.output_bearings, shaft_title(n + 1, count)),
    })
  }

  Gearbox { main_bearings, stages }
}

fn StageDraft.gears(self, title: Str) -> Gears {
  claim if succeeds { spells_gears(self, result) }

  if @kind == :parallel {
    (wheel, pinion) = (teeth(@wheel, title, "wheel"), teeth(@pinion, title, "pinion"))
    if wheel < pinion {
      fail Problem { text: "{title}: the wheel is the larger gear. Are the two swapped?" }
    }

    return :parallel(Parallel { wheel, pinion })
  }

  (sun, planet, ring) =
    (teeth(@sun, title, "sun"), teeth(@planet, title, "planet"), teeth(@ring, title, "ring"))
  planet_count = @planet_count else fail Problem { text: "{title} needs from 2 to 9 planets." }
  if ring <= sun + planet {
    fail Problem { text: "{title}: the ring is too small to hold that sun and those planets." }
  }

  planet_bearings = finished_bearings(@planet_bearings, "{title} planet")
  :planetary(Planetary { sun, planet, ring, planet_count, planet_bearings })
}

fn teeth(count: Teeth?, title: Str, gear: Str) -> Teeth {
  count else fail Problem { text: "{title}: the {gear} needs from 8 to 300 teeth." }
}

fn finished_bearings(drafts: [BearingDraft], place: Str) -> List<Bearing> {
  claim if succeeds { spells_bearings(drafts, result) }

  var bearings = List<Bearing>()
  for n, draft in drafts {
    bearings.push(
      draft.finished(if drafts.size == 1 { "{place} bearing" } else { "{place} bearing {n + 1}" })
    )
  }

  bearings
}

fn BearingDraft.finished(self, title: Str) -> Bearing {
  (some(rollers), some(roller_diameter), some(pitch_diameter), some(contact_angle)) = (
    @rollers,
    @roller_diameter,
    @pitch_diameter,
    @contact_angle,
  ) else fail Problem { text: "{title} needs all four of its numbers." }

  if roller_diameter >= pitch_diameter
      or F64(rollers) * roller_diameter > math.pi * pitch_diameter {
    fail Problem {
      text: "{title}: that many rollers of that size don't fit round the pitch circle.",
    }
  }

  Bearing { rollers, roller_diameter, pitch_diameter, contact_angle }
}

// Designers shift a gear's profile, which lets a ring differ by a few teeth from the textbook's.
const profile_shift_teeth = 4

// Tooth counts that are possible, but more likely to be a slip of the finger.
pub fn StageDraft.doubt(self) -> Text? {
  if @kind != :planetary { return none }
  (sun, planet, ring, count) = (try @sun, try @planet, try @ring, try @planet_count)
  usual = sun + 2 * planet
  if (ring - usual).abs() > profile_shift_teeth {
    return "A ring round these gears usually has about {usual} teeth."
  }

  if (sun + ring) % count != 0 {
    return "{count} planets can't be evenly spaced with this sun and ring, and the neighbors that I ask about assume that they are."
  }

  none
}
