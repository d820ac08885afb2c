// Every rate that the interview goes by, as tables to sort and search.
import extra/data_table { column }
import ../rules/listing
import ../rules/measurement { Measurement, Rpm }
import ../rules/words
import ../session

pub view Frequencies() {
  live charts = session.progress?.evidence.measurement else session.last_measurement
  var speed: Rpm? = @charts.speed
  live measurement = Measurement { ..@charts, speed: @speed else @charts.speed }

  <section class="panel">
    <header class="row">
      <h2>"Shafts and teeth at {words.rpm(@measurement.speed)}"</h2>
      <label class="end speed">
        "Generator speed"
        <span class="input">
          <input aria-label="Generator speed" inputmode="decimal" value={edit @speed}/>
          <span>"rpm"</span>
        </span>
      </label>
    </header>
    <Rates measurement={@measurement}/>
  </section>
  <Parts measurement={@measurement}/>
}

view Rates(measurement: Measurement) {
  live columns = [
    column("name", "What"),
    column("exact", "For each generator turn, exactly", sortable: false, numeric: true),
    column("per_minute", "A minute", numeric: true),
    column("hertz", "Hz", numeric: true),
  ]
  live table =
    data_table.table(listing.rate_rows(session.layout, measurement), row => row.name, @columns)

  <data_table.Table table={@table} label="Shafts and teeth" class="rates">
    view cell(row, field) {
      match field {
        "per_minute" => "{row.per_minute.to_fixed(2).with_commas()}"
        "hertz" => "{row.hertz.to_fixed(4)}"
        else => "{@table.cell_text(row, field)}"
      }
    }
  </data_table.Table>
}

view Parts(measurement: Measurement) {
  live columns = [
    column("name", "Suspect"),
    column("base", "Rate, Hz", numeric: true),
    column("double", "2 ×", numeric: true),
    column("triple", "3 ×", numeric: true),
    column("spacing", "Neighbors every", numeric: true),
    column(
      "overlaps",
      "At {words.resolution(measurement.resolution)}, looks just like",
      searchable: false,
    ),
  ]
  live table =
    data_table.table(listing.part_rows(session.layout, measurement), row => row.name, @columns)

  <section class="panel">
    <header class="row">
      <h2>"Each suspect's signature"</h2>
      <div class="end"><data_table.Search table={@table} label="Search the suspects"/></div>
    </header>
    <p class="muted">
      "The gears of a stage share a tooth rate, and are told apart by the spacing of its neighbors, or "
      "sidebands. Rollers slip, so a bearing's peak may be up to 1% from its figure."
    </p>
    <data_table.Table table={@table} label="Signatures" class="signatures">
      view cell(row, field) {
        match field {
          "base" => "{row.base.to_fixed(3)}"
          "double" => "{row.double.to_fixed(3)}"
          "triple" => "{row.triple.to_fixed(3)}"
          "spacing" => "{row.spacing.map(hertz => hertz.to_fixed(3)) else ""}"
          else => "{@table.cell_text(row, field)}"
        }
      }
    </data_table.Table>
    <data_table.Footer table={@table}/>
  </section>
}
