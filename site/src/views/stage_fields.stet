// The fields for a stage's gears, and for the bearings in one place.
import icons { Icon }
import ../rules/draft { BearingDraft, Kind, StageDraft }
import ../rules/gearbox { Teeth }

pub view GearFields(title: Str, edit stage: StageDraft) {
  <select aria-label="{title} kind" value={edit @stage.kind}>
    for kind in Kind.all { <option value={kind.name}>{kind.title}</option> }
  </select>
  if @stage.kind == :parallel {
    <div class="numbers">
      <TeethField title={title} gear="Wheel" teeth={edit @stage.wheel}/>
      <TeethField title={title} gear="Pinion" teeth={edit @stage.pinion}/>
    </div>
  } else {
    <div class="numbers">
      <TeethField title={title} gear="Sun" teeth={edit @stage.sun}/>
      <TeethField title={title} gear="Planet" teeth={edit @stage.planet}/>
      <TeethField title={title} gear="Ring" teeth={edit @stage.ring}/>
      <label>
        "Planets"
        <input aria-label="{title} Planets" inputmode="numeric" value={edit @stage.planet_count}/>
      </label>
    </div>
    if @stage.doubt() is some(doubt) { <p class="doubt" role="status">{doubt}</p> }
    <BearingFields place="{title} planet" bearings={edit @stage.planet_bearings}/>
  }
}

view TeethField(title: Str, gear: Str, edit teeth: Teeth?) {
  <label>
    "{gear} teeth"
    <input aria-label="{title} {gear} teeth" inputmode="numeric" value={edit @teeth}/>
  </label>
}

pub view BearingFields(place: Str, edit bearings: List<BearingDraft>) {
  fn add() {
    @bearings.push(BearingDraft { id: draft.unused_id(@bearings.map(bearing => bearing.id)) })
  }

  <div class="bearings" tabindex="-1">
    <div class="row">
      <h3>"{place} bearings"</h3>
      <button
        type="button"
        class="ghost icon small end"
        aria-label="Add: {place} bearing"
        data-tip="Add a bearing"
        on.click={add()}
      >
        <Icon name={icons.plus}/>
      </button>
    </div>
    if @bearings.is_empty() { <p class="muted">"None entered."</p> }
    for n, bearing in @bearings {
      title = "{place} bearing {n + 1}"
      <div class="bearing-fields">
        <div class="numbers">
          <label>
            "Rollers"
            <input
              aria-label="{title} Rollers"
              inputmode="numeric"
              value={edit @bearings[n].rollers}
            />
          </label>
          <label>
            "Contact angle, °"
            <input
              aria-label="{title} Contact angle"
              inputmode="decimal"
              value={edit @bearings[n].contact_angle}
            />
          </label>
          <label>
            "Roller Ø, mm"
            <input
              aria-label="{title} Roller diameter"
              inputmode="decimal"
              value={edit @bearings[n].roller_diameter}
            />
          </label>
          <label>
            "Pitch Ø, mm"
            <input
              aria-label="{title} Pitch diameter"
              inputmode="decimal"
              value={edit @bearings[n].pitch_diameter}
            />
          </label>
        </div>
        <button
          type="button"
          class="ghost icon small"
          aria-label="Remove: {title}"
          on.click={@bearings.retain(other => other.id != bearing.id)}
        >
          <Icon name={icons.x}/>
        </button>
      </div>
    }
  </div>
}
