// Where the secretary keeps the ridge itself.
import widgets/tabs
import ../charts/profile { Profile }
import ../club
import ../layout { Layout }
import ./trail_table { TrailTable }
import ./waypoint_table { WaypointTable }

table Part  | label: Str {
  waypoints | "Waypoints"
  trails    | "Side trails"
}

view RidgePage(edit show: Part = :waypoints) at "/ridge" in Layout {
  <title>"The ridge · {club.book.title}"</title>
  <header><h1>"The ridge"</h1></header>
  if club.extent is some(whole) {
    <div class="card"><Profile ridge={club.ridge} whole={whole} label="The ridge's profile"/></div>
  }
  <tabs.Tabs
    id="parts"
    aria-label="The ridge"
    items={Part.all}
    selected={@show}
    on.select={@show = value}
  >
    view label(part) { {part.label} }
  </tabs.Tabs>
  <tabs.Panel id="parts" class="stack">
    match @show {
      :waypoints => <WaypointTable/>
      :trails => <TrailTable/>
    }
  </tabs.Panel>
}
