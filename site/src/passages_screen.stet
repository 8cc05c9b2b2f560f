// All the passages in a table, where staff can shut one quickly.
import fields
import icons { Icon }
import extra/data_table { DataTable }
import ../../share/time_text { week_text }
import ../../src/junctions { Junction }
import ../../src/passages { Closed, Passage }
import ./junction_select { junction_name }
import ./office_layout { OfficeLayout }
import ./passage_status { ShutButton, StatusBadge, status_of }

data Row {
  id: Text,
  between: Text,
  signs: Text,
  minutes: Int,
  access: Text,
  hours: Text,
  status: Text,
}

Row is fields.Fields

view PassagesScreen() at "/passages" in OfficeLayout {
  live all_junctions = await Server.junctions.list()
  live all_passages = await Server.passages.list()
  live closed = await Server.passages.closed_now()
  live rows = @all_passages.map(passage => row_for(passage, @all_junctions, @closed))
  live columns = [
    data_table.column("between", "Between", also_shows: ["signs"]),
    data_table.column("minutes", "Minutes"),
    data_table.column("access", "Access", filter: true),
    data_table.column("hours", "Hours"),
    data_table.column("status", "Status", filter: true),
    data_table.actions_column("Shut or reopen", width: 104),
  ]
  live table = data_table.table(@rows, row => row.id, @columns, default_sort: "between")

  <title>"Passages"</title>
  <header>
    <hgroup>
      <h1>"Passages"</h1>
      <p>"Shut one, and visitors are sent round it within seconds."</p>
    </hgroup>
    <a class="button primary" href="/map/new-passage"><Icon name={icons.plus}/>"Add passage"</a>
  </header>
  <DataTable table={@table} label="Passages" empty="No passages have been entered yet.">
    view cell(row, field) {
      passage = @all_passages.first_where(it => it.id == row.id) else return
      match field {
        "between" => {
          <a class="cell-title" href="/map/passages/{row.id}">{row.between}</a>
          <small class="cell-detail">{row.signs}</small>
        }
        "hours" => {
          for i, days in row.hours.split_text(", ").list() key i { <div>{days}</div> }
        }
        "status" => <StatusBadge status={status_of(passage, @closed)}/>
        "actions" => <ShutButton key={row.id} passage={passage} class="small"/>
        else => "{@table.cell_text(row, field)}"
      }
    }
  </DataTable>
}

fn row_for(passage: Passage, all_junctions: [Junction], closed: Map<Text, Closed>) -> Row {
  details = passage.details
  first = junction_name(all_junctions, details.first.junction_id)
  second = junction_name(all_junctions, details.second.junction_id)
  Row {
    id: passage.id,
    between: "{first} – {second}",
    signs: "“{details.first.sign}”, and back “{details.second.sign}”",
    minutes: details.minutes,
    access: if details.has_stairs { "Stairs" } else { "Step-free" },
    hours: week_text(details.hours),
    status: status_of(passage, closed).label,
  }
}
