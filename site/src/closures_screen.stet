// The current and coming closures in a table, for staff.
import fields
import icons { Icon }
import extra/data_table { DataTable }
import ../../src/closures { Closure }
import ../../src/junctions
import ../../src/passages
import ./closure_dialogs { EditClosure, NewClosure }
import ./closure_labels { passage_labels, period_text }
import ./office_layout { OfficeLayout }

data Row { id: Text, period: Text, reason: Text, passages: Text }
Row is fields.Fields

view ClosuresScreen() at "/closures" in OfficeLayout {
  live all_closures = await Server.closures.list()
  live all_junctions = await Server.junctions.list()
  live all_passages = await Server.passages.list()
  live labels = passage_labels(@all_passages, @all_junctions)
  live rows = @all_closures.map(closure => row_for(closure, @labels))

  // The rows come with the earliest start first, which their text wouldn't sort into.
  live columns = [
    data_table.column("period", "When", sortable: false, width: 300),
    data_table.column("reason", "Reason", sortable: false, width: 220),
    data_table.column("passages", "Passages", sortable: false),
    data_table.actions_column("Edit", width: 80),
  ]
  live table = data_table.table(@rows, row => row.id, @columns)
  var is_adding = false
  var editing_id: Text? = none

  <title>"Closures"</title>
  <header>
    <hgroup>
      <h1>"Closures"</h1>
      <p>"Plan one for a holiday or for works, and visitors are warned before it begins."</p>
    </hgroup>
    <button class="primary" on.click={@is_adding = true}>
      <Icon name={icons.plus}/>
      "Plan a closure"
    </button>
  </header>
  <DataTable table={@table} label="Closures" empty="No closures are planned.">
    view cell(row, field) {
      match field {
        "period" => <span class="cell-title wraps">{row.period}</span>
        "actions" => {
          <button
            class="small"
            aria-label="Edit {row.reason}, {row.period}"
            on.click={@editing_id = row.id}
          >
            "Edit"
          </button>
        }
        else => <span class="wraps">{@table.cell_text(row, field)}</span>
      }
    }
  </DataTable>
  if @is_adding { <NewClosure on.close={@is_adding = false}/> }
  if @all_closures.first_where(it => it.id == @editing_id) is some(closure) {
    <EditClosure key={closure.id} closure={closure} on.close={@editing_id = none}/>
  }
}

fn row_for(closure: Closure, labels: Map<Text, Text>) -> Row {
  details = closure.details
  Row {
    id: closure.id,
    period: period_text(details),
    reason: details.reason,
    passages: details.passage_ids.filter_map(id => labels.get(id)).join(", "),
  }
}
