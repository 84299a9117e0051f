// The pitching plan, which is what the crew takes to the lawn.
import extra/data_table { Query, column }
import ../pitch
import ../remedies
import ../report
import ../rules/verdict { Verdict }
import ../van
import ../words
import ../rules/lawn

// No list has more rows than the lawn has squares, so none needs a second page.
const whole_list = Query { page_size: lawn.rows * lawn.columns }

pub view Lists() {
  <div class="lists">
    <section class="panel list-of-tables">
      <h2>"Tables"</h2>
      if pitch.verdict is some(verdict) { <Tables verdict={verdict}/> } else { <Withheld/> }
      <p class="footnote">{words.conditions(pitch.plan)}</p>
    </section>
    <div class="rigging">
      <section class="panel list-of-sheet">
        <h2>"Sheet"</h2>
        <SheetFit/>
      </section>
      <section class="panel list-of-supports">
        <header>
          <h2>"Poles and tie-downs"</h2>
          // The banner has this button too, but only while there's a verdict.
          if not van.without_poles.is_empty() {
            <button class="small" on.click={remedies.use_my_poles()}>"Use my poles"</button>
          }
        </header>
        <Supports/>
        if not pitch.plan.walls.is_empty() { <p class="walls">{words.walls(pitch.plan)}</p> }
      </section>
      if not van.rows.is_empty() {
        <section class="panel list-of-loading">
          <h2>"Loading list"</h2>
          <Loading/>
        </section>
      }
    </div>
    <section class="panel list-of-rain">
      <h2>"Where the rain goes"</h2>
      if pitch.verdict is some(verdict) { <Rain verdict={verdict}/> } else { <Withheld/> }
    </section>
  </div>
}

view Withheld() {
  <p class="footnote">
    {pitch.obstacle.map(words.obstacle) else "There's no verdict until the fabric has settled."}
  </p>
}

view SheetFit() {
  <p>{words.pitch_size(van.pitch_size, van.sheet)}</p>
  if van.sheet is some(sheet) {
    <p>
      if van.misfit is none {
        <span class="badge success">"Fits"</span>
      } else {
        <span class="badge danger">"Doesn't fit"</span>
      }
    </p>
    <p class="footnote">"Your sheet is {words.sheet(sheet)}. This is only a rough guide."</p>
  } else {
    <p class="footnote">{words.no_sheet}</p>
  }
}

view Supports() {
  var query = whole_list
  live columns = [
    column("name", "Support"),
    column("height", "Height", numeric: true),
    column("across", "Across", numeric: true),
    column("down", "Down", numeric: true),
    column("note", "Note", sortable: false),
    column("supply", "From your kit", sortable: false),
  ].filter(it => it.field != "supply" or not van.rows.is_empty())
  live rows = report.supports(pitch.plan, pitch.verdict, van.rows)
  live table = data_table.table(@rows, row => row.name, @columns, @query, on.query: @query = value)

  <data_table.Table table={@table} label="Poles and tie-downs">
    view cell(row, field) {
      match field {
        "name" => <b>{row.name}</b>
        "height" => <b>{words.meters(row.height)}</b>
        "across" => "{words.meters(row.across)}"
        "down" => "{words.meters(row.down)}"
        "supply" if row.has_no_pole => <span class="badge danger">{row.supply}</span>
        "supply" => <span class="prose">{row.supply}</span>
        else => <span class="prose">{row.note}</span>
      }
    }
  </data_table.Table>
  <p class="footnote">
    "Heights are from the grass, and positions from the plan's top left corner."
  </p>
}

view Loading() {
  live columns = [
    column("number", "Row", sortable: false),
    column("heights", "Height", sortable: false),
    column("bring", "Bring", sortable: false, numeric: true),
    column("owned", "You own", sortable: false, numeric: true),
  ]
  live rows = report.loading(pitch.plan, van.rows)
  live table = data_table.table(@rows, row => "{row.number}", @columns)

  <data_table.Table table={@table} label="Loading list" cards={false}>
    view cell(row, field) {
      if field == "bring" { <b>"{row.bring}"</b> } else { "{@table.cell_text(row, field)}" }
    }
  </data_table.Table>
}

view Tables(verdict: Verdict) {
  var query = whole_list
  live columns = [
    column("name", "Table"),
    column("status", "Verdict"),
    column("note", "Why", sortable: false),
    column("headroom", "Headroom", numeric: true),
  ]
  live rows = report.tables(pitch.plan, verdict)
  live table = data_table.table(
    @rows,
    row => "{row.number}",
    @columns,
    @query,
    default_sort: "-status",
    on.query: @query = value,
  )

  <data_table.Table table={@table} label="Tables" empty="Add a table to see whether it stays dry.">
    view cell(row, field) {
      match field {
        "name" => <b>{row.name}</b>
        "status" => match row.status {
          :threatened => <span class="badge danger">"Threatened"</span>
          :no_room => <span class="badge warning">"No room"</span>
          :dry => <span class="badge success">"Dry"</span>
        }
        "headroom" => if row.headroom is some(least) {
          "{words.headroom(least)}"
        } else {
          "Open sky"
        }
        else => <span class="prose">{row.note}</span>
      }
    }
  </data_table.Table>
}

view Rain(verdict: Verdict) {
  var query = whole_list
  live columns = [
    column("place", "Rain runs"),
    column("cells", "Cells", numeric: true),
    column("area", "Area", sortable: false, numeric: true, has_data: false),
    column("flow", "An hour", sortable: false, numeric: true, has_data: false),
  ]
  live rows = report.rain(verdict.survey)
  live table = data_table.table(
    @rows,
    row => row.place,
    @columns,
    @query,
    default_sort: "-cells",
    on.query: @query = value,
  )

  <data_table.Table table={@table} label="Where the rain goes">
    view cell(row, field) {
      match field {
        "place" => {
          <b>{row.place}</b>
          if not row.note.is_empty() { <small class="prose">{row.note}</small> }
        }
        "cells" => "{row.cells.with_commas()}"
        "area" => "{words.area(row.cells)}"
        else => "{words.liters(pitch.plan.rain.liters_per_hour(row.cells))}"
      }
    }
  </data_table.Table>

  counted = @rows.sum(row => row.cells)

  <p class="footnote">
    "That's {counted.with_commas()} of the mesh's {verdict.survey.fabric.mesh.cells.size.with_commas()} cells, "
    "and {words.liters(pitch.plan.rain.liters_per_hour(counted))} an hour in {pitch.plan.rain.mm_per_hour} mm of rain."
  </p>
}
