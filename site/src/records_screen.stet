// The list of firings.
import fields
import extra/data_table
import ../../share/kiln_time
import ../../src/firing { Stage }
import ../../src/records { Summary }
import ./layout { Shell }

data FiringRow { id: Text, name: Text, lit_at: Moment, outcome: Text, minutes: Int, burned: Int }

FiringRow is fields.Fields

table outcome(stage: Stage) -> Str {
  :planned  => "Not lit"
  :burning  => "Burning"
  :finished => "Reached the top"
  :stopped  => "Ended early"
}

fn row_for(firing: Summary) -> FiringRow {
  Summary { id, name, lit_at, stage, minutes, burned } = firing
  FiringRow { id, name, lit_at, outcome: outcome(stage), minutes, burned }
}

view RecordsScreen() at "/records" in Shell {
  live firings = await Server.records.list()
  live columns = [
    data_table.column("name", "Firing"),
    data_table.column("lit_at", "Lit"),
    data_table.column("outcome", "Outcome"),
    data_table.column("minutes", "Time", numeric: true),
    data_table.column("burned", "Bundles", numeric: true),
  ]
  live table =
    data_table.table(@firings.reversed().map(row_for), row => row.id, @columns, is_paged: false)

  <title>"Records"</title>
  <h1>"Records"</h1>
  <data_table.Table table={@table} label="Firings" empty="The kiln hasn't been lit yet.">
    view cell(row, field) {
      match field {
        "name" => <a class="row-link" href="/records/{row.id}">{row.name}</a>
        "lit_at" => "{kiln_time.date(row.lit_at)} {kiln_time.day(row.lit_at).year}"
        "minutes" => "{kiln_time.span(1m * row.minutes)}"
        else => "{@table.cell_text(row, field)}"
      }
    }
  </data_table.Table>
}
