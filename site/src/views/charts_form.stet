// The form that asks how the charts were taken.
import ../rules/bands
import ../rules/chart { Chart }
import ../rules/exports { Exports, Role }
import ../rules/measurement { Measurement, Millionths, Resolution, Rpm }
import ../rules/words
import ./file_field { FileField }

// A Resolution would be shown with all six of its decimals.
type TypedResolution = F64 where 0.001 <= it <= 50.0, "A resolution is from 0.001 to 50 Hz."

fn exactly(typed: TypedResolution?) -> Millionths? { Millionths.from_float(try typed, :half_up) }

// A file that was loaded, or with no chart, one that was removed.
pub data FileChange { role: Role, chart: Frozen<Chart>? }

// If `files` is none, the form takes no files.
pub view ChartsForm(
  initial: Measurement,
  files: Exports?,
  on.change_file: FileChange,
  on.enter: Measurement,
  on.revise: Measurement,
  children: view(),
) {
  var speed: Rpm? = initial.speed
  var second_speed: Rpm? = initial.second_speed
  var resolution: TypedResolution? = bands.in_hertz(initial.resolution.units)
  var healthy_speed: Rpm? = initial.healthy_speed
  live is_one_speed = @speed is not none and @speed == @second_speed
  live too_fine = if exactly(@resolution) is some(it) {
    files?.resolution_obstacle(it.units)
  } else {
    none
  }

  fn enter() {
    if @is_one_speed { return Window.focus("second-speed") }
    if @too_fine is not none { return Window.focus("resolution") }
    on.enter(Measurement {
      speed: @speed else return,
      second_speed: @second_speed,
      resolution: exactly(@resolution) else return,
      healthy_speed: @healthy_speed,
    })
  }

  // A field that's been left blank doesn't hold up the others.
  fn revise() {
    on.revise(Measurement {
      speed: @speed else initial.speed,
      second_speed: @second_speed,
      resolution: exactly(@resolution) else initial.resolution,
      healthy_speed: @healthy_speed,
    })
  }

  fn use_speed(role: Role, true_speed: Rpm) {
    match role {
      :first => @speed = true_speed
      :second => @second_speed = true_speed
      :healthy => @healthy_speed = true_speed
    }

    revise()
  }

  <form class="charts-form" on.change={revise()} on.submit={enter()}>
    <div class="fields">
      <label>
        "Generator speed"
        <span class="input">
          <input aria-label="Generator speed" inputmode="decimal" required value={edit @speed}/>
          <span>"rpm"</span>
        </span>
        <small>"As measured. An error of 0.1% shifts every peak by 0.1%."</small>
      </label>
      <label>
        "Second chart's speed"
        <span class="input">
          <input
            id="second-speed"
            aria-label="Second chart's speed"
            inputmode="decimal"
            placeholder="None yet"
            value={edit @second_speed}
          />
          <span>"rpm"</span>
        </span>
        <small>"Best 10% or more away. No part is named without one."</small>
      </label>
      <label>
        "Resolution"
        <span class="input">
          <input
            id="resolution"
            aria-label="Resolution"
            inputmode="decimal"
            required
            value={edit @resolution}
          />
          <span>"Hz"</span>
        </span>
        <small>"The least gap that shows two peaks: about twice the line spacing."</small>
      </label>
    </div>
    if @is_one_speed {
      <p class="alert danger" role="alert">
        "The second chart needs a different speed, or no peak can move."
      </p>
    }
    if @too_fine is some(obstacle) {
      <p class="alert danger" role="alert">{words.obstacle(obstacle)}</p>
    }
    if files is some(loaded) {
      <div class="files" role="group" aria-label="Your analyzer's exports">
        <small class="muted">
          "Load your analyzer's exports, if you have them: a frequency in Hz and a linear height on each line. "
          "Given a first and a healthy chart, I'll only ask what they leave open."
        </small>
        for role in Role.all {
          <FileField
            role={role}
            loaded={loaded.get(role)}
            speed={match role {
              :first => @speed
              :second => @second_speed
              :healthy => @healthy_speed
            }}
            on.replace={on.change_file(FileChange { role, chart: value })}
            on.use_speed={use_speed(role, value)}
          >
            if role == :healthy {
              <span class="input healthy-speed">
                <input
                  aria-label="Healthy chart's speed"
                  inputmode="decimal"
                  placeholder="Its speed"
                  value={edit @healthy_speed}
                />
                <span>"rpm"</span>
              </span>
            }
          </FileField>
        }
      </div>
    }
    <footer>children()</footer>
  </form>
}
