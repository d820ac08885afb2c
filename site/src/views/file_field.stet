// One of the files that a form for charts takes.
import icons { Icon }
import uploads
import ../rules/chart { Chart }
import ../rules/exports { Role }
import ../rules/measurement { Rpm }
import ../rules/words
import ../session

pub view FileField(
  role: Role,
  loaded: Frozen<Chart>?,
  speed: Rpm?,
  on.replace: Frozen<Chart>?,
  on.use_speed: Rpm,
  children: view(),
) {
  var refusal: Text? = none
  live obstacle = if loaded is some(it) {
    exports.speed_obstacle(it.value, session.layout, speed)
  } else {
    none
  }

  live noun = "the {role.title.lower_ascii()}'s file"

  action load(chosen: List<File>) {
    restart if running

    file = chosen.first() else return
    name = Files.name(file)

    // An analyzer's headings are often not UTF-8, and are skipped anyway.
    bytes = await Files.read_bytes(file) else {
      @refusal = "{name} couldn't be opened."
      return
    }

    parsed = chart.parse(name, bytes.utf8_lossy()) catch e {
      @refusal = words.refusal(name, e)
      return
    }

    @refusal = none
    await on.replace(Frozen.of(parsed))
  }

  fn remove() {
    load.stop()
    @refusal = none
    on.replace(none)
  }

  <uploads.DropZone class="file-field {role.name}" on.files={load(value)}>
    <p class="file">
      <strong>{role.title}</strong>
      <span class="name muted">
        if loaded is some(it) {
          "{it.name}, {it.points.size.with_commas()} points"
        } else {
          "No file"
        }
      </span>
    </p>
    children()
    <uploads.FileButton
      class="small"
      aria-label="{if loaded is none { "Load" } else { "Replace" }} {@noun}"
      multiple={false}
      on.files={load(value)}
    >
      <Icon name={icons.file_up}/>
      if loaded is none { "Load" } else { "Replace" }
    </uploads.FileButton>
    if loaded is not none {
      <button type="button" class="ghost small" aria-label="Remove {@noun}" on.click={remove()}>
        "Remove"
      </button>
    }
    if @refusal is some(why) { <p class="alert danger" role="alert">{why}</p> }
    if @obstacle is some(it) {
      <p class="alert warning" role="status">
        <span>{words.obstacle(it)}</span>
        if it is :wrong_speed(_, _, true_speed) {
          <button type="button" class="small" on.click={on.use_speed(true_speed)}>
            "Use {words.rpm(true_speed)}"
          </button>
        }
      </p>
    }
  </uploads.DropZone>
}
