// The screen where the analyst enters her gearbox.
import icons { Icon }
import json { Json }
import storage
import widgets/toasts
import ../rules/draft { Draft, StageDraft }
import ../rules/examples
import ../rules/gearbox { Gearbox }
import ../rules/parts { shaft_title }
import ../rules/rates
import ../session
import ./drawing { Drawing }
import ./stage_fields { BearingFields, GearFields }

// The draft is none while it's no different from the layout in use.
data Unfinished is Json { draft: Draft? = none }

// What's been typed is saved apart from the session, so that the session's Undo leaves it alone.
live unfinished =
  storage.slot("which-gear-draft", Unfinished {}, on.outside_change: follow_other_window())

var typed = @unfinished.value.draft else draft.of(session.layout)
var times_replaced = 0

type Checked = sound(Gearbox) | flawed(Text)

live checked = check(@typed)
pub live has_changes = @checked != :sound(session.layout)

fn check(entered: Draft) -> Checked {
  :sound(entered.finished() catch problem { return :flawed(problem.text) })
}

// The layout in use can also change by Undo, or in another window.
task follow_layout {
  restart on session.layout

  if @unfinished.value.draft is none { replace_with(draft.of(session.layout)) }
}

fn follow_other_window() {
  offer_undo.stop()
  replace_with(@unfinished.value.draft else draft.of(session.layout))
}

task save_draft {
  restart on @typed

  keep(if @has_changes { @typed } else { none })
}

fn keep(entered: Draft?) {
  if entered != @unfinished.value.draft { @unfinished.set(Unfinished { draft: entered }) }
}

fn replace_with(entered: Draft) {
  @typed = entered
  @times_replaced += 1
}

fn start_from(layout: Gearbox) {
  before = copy @unfinished.value.draft
  replace_with(draft.of(layout))
  if before is some(entered) { offer_undo(entered) }
}

// If she tries one example after another, it's still her own numbers that come back.
action offer_undo(before: Draft) {
  skip if running

  if await toasts.show_with_button("Your changes were replaced.", "Undo") { replace_with(before) }
}

pub view Editor(on.done) {
  live shown = if @checked is :sound(layout) { layout } else { session.layout }

  fn save() {
    :sound(layout) = @checked else return
    offer_undo.stop()
    session.use_layout(layout)
    keep(none)
    on.done()
  }

  <Drawing layout={@shown}>
    if @checked is :sound(_) {
      "The generator turns {rates.step_up(@shown).to_float().to_fixed(3)} times for each turn of the rotor"
    } else {
      "This is the gearbox in use, until the one below is complete"
    }
  </Drawing>
  <div class="row examples">
    <span class="muted">"Start from an example:"</span>
    <button class="small" on.click={start_from(examples.three_stage)}>
      "750 kW, one planetary stage"
    </button>
    <button class="small" on.click={start_from(examples.twin_planetary)}>
      "5 MW, two planetary stages"
    </button>
  </div>

  // A new key also clears any text that didn't read as a number.
  <form class="editor" key={@times_replaced} on.input={offer_undo.stop()} on.submit={save()}>
    <div class="stages">
      <section class="panel">
        <h2>"Rotor"</h2>
        <p class="muted">
          "List the stages from here to the generator. Bearings are optional, but only those that you "
          "enter can be named. Their numbers are in the maker's catalog, and the rollers are counted in one row."
        </p>
        <BearingFields
          place={shaft_title(0, @typed.stages.size)}
          bearings={edit @typed.main_bearings}
        />
      </section>
      for n, stage in @typed.stages { <StageFields number={n} id={stage.id}/> }
    </div>
    <Actions/>
  </form>
}

view StageFields(number: Size, id: Int) {
  live title = "Stage {number + 1}"

  <section class="panel">
    <header class="row">
      <h2>{@title}</h2>
      <button
        type="button"
        class="ghost icon small end"
        aria-label="Remove stage {number + 1}"
        disabled={@typed.stages.size == 1}
        on.click={@typed.stages.retain(stage => stage.id != id)}
      >
        <Icon name={icons.trash_2}/>
      </button>
    </header>
    <GearFields title={@title} stage={edit @typed.stages[number]}/>
    <BearingFields
      place={shaft_title(number + 1, @typed.stages.size)}
      bearings={edit @typed.stages[number].output_bearings}
    />
  </section>
}

view Actions() {
  fn add_stage() {
    @typed.stages.push(StageDraft { id: draft.unused_id(@typed.stages.map(stage => stage.id)) })
  }

  <div class="actions row">
    <button
      type="button"
      disabled={@typed.stages.size >= gearbox.max_stages}
      on.click={add_stage()}
    >
      <Icon name={icons.plus}/>"Add a stage"
    </button>
    <span class="problem" role="status">
      if @checked is :flawed(text) { {text} }
    </span>
    <button
      type="button"
      class="ghost"
      disabled={not @has_changes}
      on.click={start_from(session.layout)}
    >
      "Discard changes"
    </button>
    <button class="primary" disabled={@checked is :flawed(_)}>"Use this gearbox"</button>
  </div>
}
