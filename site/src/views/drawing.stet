// The drivetrain, turning, with each part colored by how things stand with it.
import icons { Icon }
import json
import ../rules/gearbox { Gearbox }
import ../rules/parts { Cog, Part, Seat }
import ../rules/standings { Mark, Marked }
import ../rules/words
import ./sketch { Gear, Point, Shaft, StageSketch }

var is_paused = false

fn strongest(marks: [Marked], is_meant: fn(Part) -> Bool) -> Mark {
  marks.filter(it => is_meant(it.part)).max_by(it => Int(it.mark))?.mark else :plain
}

fn gear_mark(marks: [Marked], stage: Size, cog: Cog) -> Mark {
  strongest(marks, part => part == :gear(stage, cog) or part == :mesh(stage))
}

fn bearing_mark(marks: [Marked], seat: Seat) -> Mark {
  strongest(marks, part => part is :bearing(mount, _) and mount.seat == seat)
}

pub view Drawing(layout: Gearbox, marks: List<Marked> = [], children: view()) {
  live drawn = sketch.of(layout)

  <figure class="drawing" class.paused={@is_paused}>
    // A new layout starts every gear's turn again, which keeps their teeth in step.
    <svg
      key={json.encode(layout)}
      viewBox="0 0 {@drawn.width} {sketch.height}"
      role="img"
      aria-label="The drivetrain, from the rotor to the generator"
    >
      for n, shaft in @drawn.shafts key n {
        <line class="shaft" x1={shaft.from.x} y1={shaft.from.y} x2={shaft.to.x} y2={shaft.to.y}/>
        if not layout.bearings_on(n).is_empty() {
          <ShaftBearing shaft={shaft} mark={bearing_mark(marks, :shaft(n))}/>
        }
      }
      <Rotor center={@drawn.rotor} period={@drawn.stages[0].input_period}/>
      for n, stage in @drawn.stages key n {
        <StageGears layout={layout} number={n} stage={stage} marks={marks}/>
      }
      <Generator at={@drawn.generator}/>
    </svg>
    <figcaption>
      children()
      <button
        class="ghost icon small"
        aria-label="Pause the gears"
        aria-pressed={@is_paused}
        on.click={@is_paused = not @is_paused}
      >
        <Icon name={if @is_paused { icons.play } else { icons.pause }}/>
      </button>
    </figcaption>
  </figure>
}

pub view Legend() {
  <span class="legend" data-legend="asked">"Asked about"</span>
  <span class="legend" data-legend="clear">"Clear"</span>
  <span class="legend" data-legend="suspected">"Leading"</span>
  <span class="legend" data-legend="blamed">"Named"</span>
}

view StageGears(layout: Gearbox, number: Size, stage: StageSketch, marks: List<Marked>) {
  for gear in stage.gears key gear.cog {
    <Toothed gear={gear} mark={gear_mark(marks, number, gear.cog)}/>
  }

  <Spinning center={stage.input} period={stage.input_period}>
    for n, planet in stage.planets key n {
      <Toothed gear={planet} mark={gear_mark(marks, number, :planet)}/>
      if not Seat.planets(number).bearings(layout).is_empty() {
        <circle
          class="planet-bearing"
          data-mark={bearing_mark(marks, :planets(number)).name}
          cx={planet.center.x}
          cy={planet.center.y}
          r={planet.radius * 0.42}
        />
      }
    }
  </Spinning>
  <Caption
    x={(stage.left + stage.right) / 2.0}
    title="Stage {number + 1}"
    detail={words.tooth_counts(layout.stages[number].gears)}
  />
}

view Toothed(gear: Gear, mark: Mark) {
  <Spinning center={gear.center} period={gear.period}>
    <path class="gear {gear.cog.name}" data-mark={mark.name} d={gear.outline()}/>
    if gear.cog != :ring { <circle class="hub" r={min(7.0, gear.radius * 0.3)}/> }
  </Spinning>
}

view Spinning(center: Point, period: F64, children: view()) {
  <g transform="translate({center.x} {center.y})">
    <g
      class.spinning={period != 0.0}
      class.backward={period < 0.0}
      style.animation-duration="{period.abs()}s"
    >
      children()
    </g>
  </g>
}

view ShaftBearing(shaft: Shaft, mark: Mark) {
  <g class="bearing" data-mark={mark.name} transform="translate({shaft.bearing_x} {shaft.from.y})">
    <rect x="-11" y="-26" width="22" height="20" rx="3"/>
    <rect x="-11" y="6" width="22" height="20" rx="3"/>
    <circle cy="-16" r="5.5"/>
    <circle cy="16" r="5.5"/>
  </g>
}

view Rotor(center: Point, period: F64) {
  <path class="tower" d="M{center.x - 5.0} {center.y}h10l4 112h-18Z"/>
  <Spinning center={center} period={period}>
    for degrees in [20, 140, 260] {
      <path
        class="blade"
        transform="rotate({degrees})"
        d="M-4 0V-14L-3 -108Q0 -115 2 -108L13 -32Q13 -20 4 -13V0Z"
      />
    }
    <circle class="blade" r="11"/>
  </Spinning>
  <Caption x={center.x} title="Rotor"/>
}

view Generator(at: Point) {
  <g class="generator" transform="translate({at.x} {at.y})">
    <rect y="-38" width={sketch.generator_width} height="76" rx="10"/>
    <path d="M14 -22h68M14 -11h68M14 0h68M14 11h68M14 22h68"/>
  </g>
  <Caption x={at.x + sketch.generator_width / 2.0} title="Generator"/>
}

view Caption(x: F64, title: Str, detail: Str = "") {
  <text class="title" x={x} y={sketch.height - 25.0}>{title}</text>
  if not detail.is_empty() {
    <text class="detail" x={x} y={sketch.height - 5.0}>{detail}</text>
  }
}
