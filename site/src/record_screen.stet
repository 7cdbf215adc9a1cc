// One firing's chambers against their plan, the turns that were worked, and its whole log.
import fields
import extra/data_table { DataTable }
import ../../share/kiln_time
import ../../src/board { ChamberRow }
import ../../src/log_lines { Line }
import ../../src/records { WorkedTurn }
import ./board_screen { progress }
import ./check_in_form { CheckInForm }
import ./kiln_picture { KilnPicture }
import ./layout { Shell }
import ./log_entries { Report, StrikeButton, summary }

view RecordScreen(id: Text) at "/records/{id}" in Shell {
  live record = await Server.records.one(id)

  <title>{@record.board.name}</title>
  <header><hgroup><h1>{@record.board.name}</h1><p>{progress(@record.board)}</p></hgroup></header>
  <KilnPicture board={@record.board}/>
  <section id="chambers">
    <h2>"Chambers, against their plan"</h2>
    <ChamberTable chambers={@record.board.chambers}/>
  </section>
  <section id="worked">
    <h2>"Turns worked"</h2>
    <dl class="stats" aria-label="Each crew's time in all">
      for total in @record.totals {
        <div><dt>{total.name}</dt><dd>{kiln_time.span(1m * total.minutes)}</dd></div>
      }
    </dl>
    <TurnTable turns={@record.turns}/>
  </section>
  <section id="log">
    <h2>"The log"</h2>
    <LogTable firing_id={id} log={@record.log}/>
  </section>

  // The board only has the latest firing, and wood may be logged late for any.
  if @record.board.stage is :finished | :stopped {
    <div class="card late-check-in"><CheckInForm board={@record.board}/></div>
  }
}

data ChamberCells { id: Text, name: Text, crew: Text, time: Text, wood: Text, finished: Text }

ChamberCells is fields.Fields

fn chamber_cells(chamber: ChamberRow) -> ChamberCells {
  ChamberCells {
    id: "{chamber.position}",
    name: chamber.name,
    crew: if chamber.rota.is_empty() { "No crew" } else { chamber.rota.join(", ") },
    time: "{kiln_time.span(chamber.time_taken)} of {kiln_time.span(chamber.planned_time)}",
    wood: "{chamber.burned} of {chamber.planned_bundles}",
    finished: finish_text(chamber),
  }
}

fn finish_text(chamber: ChamberRow) -> Text {
  (some(master), some(at)) = (chamber.finished_by, chamber.ends_at) else return "No"
  word = "{kiln_time.weekday_and_clock(at)}, by {master}"
  entered_at = chamber.entered_at else return word
  "{word} (entered {kiln_time.weekday_and_clock(entered_at)})"
}

view ChamberTable(chambers: [ChamberRow]) {
  live columns = [
    data_table.column("name", "Chamber", sortable: false),
    data_table.column("crew", "Rota", sortable: false),
    data_table.column("time", "Time", sortable: false),
    data_table.column("wood", "Bundles", sortable: false),
    data_table.column("finished", "Finished", sortable: false),
  ]
  live table =
    data_table.table(chambers.map(chamber_cells), row => row.id, @columns, is_paged: false)

  <data_table.Table table={@table} label="Chambers"/>
}

data TurnCells { id: Text, crew: Text, start: Text, end: Text }

TurnCells is fields.Fields

fn turn_cells(turn: WorkedTurn) -> TurnCells {
  TurnCells {
    id: "{turn.number}",
    crew: turn.crew else "No crew",
    start: kiln_time.date_and_clock(turn.starts_at),
    end: turn.ends_at.map(at => kiln_time.date_and_clock(at)) else "Under way",
  }
}

view TurnTable(turns: [WorkedTurn]) {
  live columns = [
    data_table.column("crew", "Crew", sortable: false),
    data_table.column("start", "From", sortable: false),
    data_table.column("end", "To", sortable: false),
  ]
  live table = data_table.table(turns.map(turn_cells), row => row.id, @columns, is_paged: false)

  <data_table.Table table={@table} label="Turns"/>
}

// `report` is what a search looks through.
data LogCells { line: Line, at: Moment, author: Text, chamber: Text, report: Text }

LogCells is fields.Fields

fn log_cells(line: Line) -> LogCells {
  LogCells {
    line,
    at: line.at,
    author: line.author,
    chamber: line.chamber else "Woodpile",
    report: "{summary(line)} {line.note}",
  }
}

view LogTable(firing_id: Text, log: [Line]) {
  live columns = [
    data_table.column("at", "When", searchable: false),
    data_table.column("author", "Stoker", filter: true),
    data_table.column("chamber", "Where", filter: true),
    data_table.column("report", "Report", sortable: false, cell_class: "report-cell"),
    data_table.actions_column("Strike out"),
  ]
  live table = data_table.table(log.map(log_cells), row => row.line.id, @columns)

  <DataTable table={@table} label="Entries" empty="Nobody has checked in yet.">
    view cell(row, field) {
      match field {
        "at" => "{kiln_time.date_and_clock(row.at)}"
        "report" => <Report line={row.line}/>
        "actions" => <StrikeButton firing_id={firing_id} line={row.line}/>
        else => "{@table.cell_text(row, field)}"
      }
    }
  </DataTable>
}
