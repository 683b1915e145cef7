import fields
import icons { Icon }
import extra/data_table { actions_column, column }
import ../club
import ../forms/paste_form { PasteForm }
import ../forms/waypoint_form { WaypointForm }
import ../rules/ridge { Waypoint, WaypointId }
import ../words

data Row { id: Int, name: Text, position: Int, height: Int, trails: Text }
Row is fields.Fields

fn row_for(id: WaypointId, waypoint: Waypoint) -> Row {
  Waypoint { name, position, height } = waypoint
  trails = club.ridge.trails_at(id).map(trail => club.ridge.trails[trail].name).join(", ")
  Row { id: Int(id), name, position, height, trails }
}

pub view WaypointTable() {
  var is_adding = false
  var is_pasting = false
  var editing: WaypointId? = none
  live columns = [
    column("name", "Waypoint"),
    column("trails", "Side trails"),
    column("position", "Along the ridge", searchable: false),
    column("height", "Height", searchable: false),
    actions_column("Edit"),
  ]
  live table = data_table.table(
    club.ridge.waypoints.map(row_for),
    row => "{row.id}",
    @columns,
    default_sort: "position",
  )

  <div class="row">
    <data_table.Search table={@table} label="Find a waypoint"/>
    <button class="end" on.click={@is_pasting = true}>"Paste a list"</button>
    <button class="primary" on.click={@is_adding = true}>
      <Icon name={icons.plus}/>"Add a waypoint"
    </button>
  </div>
  <data_table.Table
    table={@table}
    label="Waypoints"
    empty="Add the ridge's two ends, and the peaks and passes between them."
  >
    view cell(row, field) {
      match field {
        "name" => "{row.name}"
        "trails" => "{row.trails}"
        "position" => "{words.km(row.position)}"
        "height" => "{words.height(row.height)}"
        else => <button
          class="ghost icon"
          aria-label="Edit {row.name}"
          on.click={@editing = WaypointId(row.id)}
        >
          <Icon name={icons.pencil}/>
        </button>
      }
    }
  </data_table.Table>
  if @table.page_count > 1 { <data_table.Footer table={@table}/> }
  if @is_adding { <WaypointForm on.close={@is_adding = false}/> }
  if @is_pasting { <PasteForm on.close={@is_pasting = false}/> }
  if @editing is some(id) { <WaypointForm id={id} on.close={@editing = none}/> }
}
