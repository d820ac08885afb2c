// The screen where the analyst enters her gearbox.
import icons { Icon }
import ../rules/draft { Draft, StageDraft }
import ../rules/examples
import ../rules/gearbox { Gearbox }
import ../rules/parts { shaft_title }
import ../rules/rates
import ../session
import ./drawing { Drawing }
import ./stage_fields { BearingFields, GearFields }

// These outlast the screen, so that a look at another tab doesn't lose what's been typed.
var typed = draft.of(session.layout)
var times_replaced = 0

type Checked = sound(Gearbox) | flawed(Text)

live checked = check(@typed)
pub live has_changes = @checked != :sound(session.layout)

fn check(entered: Draft) -> Checked {
  :sound(entered.finished() catch problem { return :flawed(problem.text) })
}

// The layout in use can also change by Undo, or in another window.
task follow_layout {
  restart on session.layout

  replace_with(session.layout)
}

fn replace_with(layout: Gearbox) {
  @typed = draft.of(layout)
  @times_replaced += 1
}

pub view Editor(on.done) {
  live shown = if @checked is :sound(layout) { layout } else { session.layout }

  fn save() {
    :sound(layout) = @checked else return
    session.use_layout(layout)
    on.done()
  }

  <Drawing layout={@shown}>
    if @checked is :sound(_) {
      "The generator turns {rates.step_up(@shown).to_float().to_fixed(3)} times for each turn of the rotor"
    } else {
      "This is the gearbox in use, until the one below is complete"
    }
  </Drawing>
  <div class="row examples">
    <span class="muted">"Start from an example:"</span>
    <button class="small" on.click={replace_with(examples.three_stage)}>
      "750 kW, one planetary stage"
    </button>
    <button class="small" on.click={replace_with(examples.twin_planetary)}>
      "5 MW, two planetary stages"
    </button>
  </div>

  // A new key also clears any text that didn't read as a number.
  <form class="editor" key={@times_replaced} on.submit={save()}>
    <div class="stages">
      <section class="panel">
        <h2>"Rotor"</h2>
        <p class="muted">
          "List the stages from here to the generator. Bearings are optional, but only those that you "
          "enter can be named. Their numbers are in the maker's catalog, and the rollers are counted in one row."
        </p>
        <BearingFields
          place={shaft_title(0, @typed.stages.size)}
          bearings={edit @typed.main_bearings}
        />
      </section>
      for n, stage in @typed.stages { <StageFields number={n} id={stage.id}/> }
    </div>
    <Actions/>
  </form>
}

view StageFields(number: Size, id: Int) {
  live title = "Stage {number + 1}"

  <section class="panel">
    <header class="row">
      <h2>{@title}</h2>
      <button
        type="button"
        class="ghost icon small end"
        aria-label="Remove stage {number + 1}"
        disabled={@typed.stages.size == 1}
        on.click={@typed.stages.retain(stage => stage.id != id)}
      >
        <Icon name={icons.trash_2}/>
      </button>
    </header>
    <GearFields title={@title} stage={edit @typed.stages[number]}/>
    <BearingFields
      place={shaft_title(number + 1, @typed.stages.size)}
      bearings={edit @typed.stages[number].output_bearings}
    />
  </section>
}

view Actions() {
  fn add_stage() {
    @typed.stages.push(StageDraft { id: draft.unused_id(@typed.stages.map(stage => stage.id)) })
  }

  <div class="actions row">
    <button
      type="button"
      disabled={@typed.stages.size >= gearbox.max_stages}
      on.click={add_stage()}
    >
      <Icon name={icons.plus}/>"Add a stage"
    </button>
    <span class="problem" role="status">
      if @checked is :flawed(text) { {text} }
    </span>
    <button
      type="button"
      class="ghost"
      disabled={not @has_changes}
      on.click={replace_with(session.layout)}
    >
      "Discard changes"
    </button>
    <button class="primary" disabled={@checked is :flawed(_)}>"Use this gearbox"</button>
  </div>
}
