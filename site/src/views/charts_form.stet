// The form that asks how the charts were taken.
import ../rules/bands
import ../rules/measurement { Measurement, Millionths, Resolution, Rpm }

// A Resolution would be shown with all six of its decimals.
type TypedResolution = F64 where 0.001 <= it <= 50.0, "A resolution is from 0.001 to 50 Hz."

fn exactly(typed: TypedResolution?) -> Millionths? { Millionths.from_float(try typed, :half_up) }

pub view ChartsForm(
  initial: Measurement,
  on.enter: Measurement,
  on.revise: Measurement,
  children: view(),
) {
  var speed: Rpm? = initial.speed
  var second_speed: Rpm? = initial.second_speed
  var resolution: TypedResolution? = bands.in_hertz(initial.resolution.units)
  live is_one_speed = @speed is not none and @speed == @second_speed

  fn enter() {
    if @is_one_speed { return Window.focus("second-speed") }
    on.enter(Measurement {
      speed: @speed else return,
      second_speed: @second_speed,
      resolution: exactly(@resolution) else return,
    })
  }

  // A field that's been left blank doesn't hold up the others.
  fn revise() {
    on.revise(Measurement {
      speed: @speed else initial.speed,
      second_speed: @second_speed,
      resolution: exactly(@resolution) else initial.resolution,
    })
  }

  <form class="charts-form" on.change={revise()} on.submit={enter()}>
    <div class="fields">
      <label>
        "Generator speed"
        <span class="input">
          <input aria-label="Generator speed" inputmode="decimal" required value={edit @speed}/>
          <span>"rpm"</span>
        </span>
        <small>"As measured. An error of 0.1% shifts every peak by 0.1%."</small>
      </label>
      <label>
        "Second chart's speed"
        <span class="input">
          <input
            id="second-speed"
            aria-label="Second chart's speed"
            inputmode="decimal"
            placeholder="None yet"
            value={edit @second_speed}
          />
          <span>"rpm"</span>
        </span>
        <small>"Best 10% or more away. No part is named without one."</small>
      </label>
      <label>
        "Resolution"
        <span class="input">
          <input aria-label="Resolution" inputmode="decimal" required value={edit @resolution}/>
          <span>"Hz"</span>
        </span>
        <small>"The least gap that shows two peaks: about twice the line spacing."</small>
      </label>
    </div>
    if @is_one_speed {
      <p class="alert danger" role="alert">
        "The second chart needs a different speed, or no peak can move."
      </p>
    }
    <footer>children()</footer>
  </form>
}
