import fields
import icons { Icon }
import extra/data_table { actions_column, column }
import ../club
import ../forms/trail_form { TrailForm }
import ../rules/ridge { Trail, TrailId }
import ../words

data Row {
  id: Int,
  name: Text,
  junction: Text,
  position: Int,
  length: Int,
  climb: Int,
  is_closed: Bool,
  seasons: Text,
}

Row is fields.Fields

fn row_for(id: TrailId, trail: Trail) -> Row {
  Trail { name, length, climb, is_closed, .. } = trail
  junction = club.ridge.waypoints[trail.junction]
  Row {
    id: Int(id),
    name,
    junction: junction.name,
    position: junction.position,
    length,
    climb,
    is_closed,
    seasons: words.seasons(trail.closed_seasons),
  }
}

pub view TrailTable() {
  var is_adding = false
  var editing: TrailId? = none
  live columns = [
    column("name", "Side trail"),
    column("position", "Joins the ridge at", also_shows: ["junction"]),
    column("length", "Length", searchable: false),
    column("climb", "Climb", searchable: false),
    actions_column("Edit"),
  ]
  live table = data_table.table(
    club.ridge.trails.map(row_for),
    row => "{row.id}",
    @columns,
    default_sort: "position",
  )

  <div class="row">
    <data_table.Search table={@table} label="Find a side trail"/>
    <button
      class="primary end"
      disabled={club.ridge.waypoints.is_empty()}
      on.click={@is_adding = true}
    >
      <Icon name={icons.plus}/>"Add a side trail"
    </button>
  </div>
  <data_table.Table
    table={@table}
    label="Side trails"
    empty="Once there are waypoints, add the trails and roads that reach them."
  >
    view cell(row, field) {
      match field {
        "name" => <span>
          "{row.name} " if row.is_closed { <span class="badge warning">"Closed"</span> }
          if not row.seasons.is_empty() { <small class="seasons">"Shut {row.seasons}"</small> }
        </span>
        "position" => "{row.junction}"
        "length" => "{words.km(row.length)}"
        "climb" => "{words.height(row.climb)}"
        else => <button
          class="ghost icon"
          aria-label="Edit {row.name}"
          on.click={@editing = TrailId(row.id)}
        >
          <Icon name={icons.pencil}/>
        </button>
      }
    }
  </data_table.Table>
  if @table.page_count > 1 { <data_table.Footer table={@table}/> }
  if @is_adding { <TrailForm on.close={@is_adding = false}/> }
  if @editing is some(id) { <TrailForm id={id} on.close={@editing = none}/> }
}
