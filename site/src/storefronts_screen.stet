// All the storefronts in a table, for staff.
import fields
import icons { Icon }
import extra/data_table { DataTable }
import ../../src/junctions { Junction }
import ../../src/people { Person }
import ../../src/storefronts { Storefront }
import ./junction_select { junction_name }
import ./office_layout { OfficeLayout }
import ./storefront_dialogs { EditStorefront, NewStorefront }

data Row { id: Text, name: Text, looks: Text, kind: Text, junction: Text, keeper: Text }
Row is fields.Fields

view StorefrontsScreen() at "/storefronts" in OfficeLayout {
  live all_storefronts = await Server.storefronts.list()
  live all_junctions = await Server.junctions.list()
  live everyone = await Server.people.list()
  live rows = @all_storefronts.map(storefront => row_for(storefront, @all_junctions, @everyone))
  live columns = [
    data_table.column("name", "Name", also_shows: ["looks"]),
    data_table.column("kind", "Kind", filter: true),
    data_table.column("junction", "Junction", filter: true),
    data_table.column("keeper", "Shopkeeper"),
    data_table.actions_column("Edit", width: 80),
  ]
  live table = data_table.table(@rows, row => row.id, @columns, default_sort: "name")
  var is_adding = false
  var editing_id: Text? = none

  <title>"Storefronts"</title>
  <header>
    <hgroup>
      <h1>"Storefronts"</h1>
      <p>"Anything that a visitor can see or walk to, including exits and toilets."</p>
    </hgroup>
    <button class="primary" on.click={@is_adding = true}>
      <Icon name={icons.plus}/>
      "Add storefront"
    </button>
  </header>
  <DataTable table={@table} label="Storefronts" empty="No storefronts have been entered yet.">
    view cell(row, field) {
      match field {
        "name" => {
          <span class="cell-title">{row.name}</span>
          <small class="cell-detail">{row.looks}</small>
        }
        "actions" => {
          <button class="small" aria-label="Edit {row.name}" on.click={@editing_id = row.id}>
            "Edit"
          </button>
        }
        else => "{@table.cell_text(row, field)}"
      }
    }
  </DataTable>
  if @is_adding { <NewStorefront on.close={@is_adding = false}/> }
  if @all_storefronts.first_where(it => it.id == @editing_id) is some(storefront) {
    <EditStorefront key={storefront.id} storefront={storefront} on.close={@editing_id = none}/>
  }
}

fn row_for(storefront: Storefront, all_junctions: [Junction], everyone: [Person]) -> Row {
  details = storefront.details
  Row {
    id: storefront.id,
    name: details.name,
    looks: details.looks,
    kind: details.kind.label,
    junction: junction_name(all_junctions, details.junction_id),
    keeper: everyone.first_where(person => person.id == details.keeper_id)?.name else "Nobody",
  }
}
