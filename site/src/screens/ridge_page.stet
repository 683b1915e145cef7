// Where the secretary keeps the ridge itself.
import ../charts/profile { Profile }
import ../club
import ../layout { Layout }
import ./waypoint_table { WaypointTable }

view RidgePage() at "/ridge" in Layout {
  <title>"The ridge · {club.book.title}"</title>
  <h1>"The ridge"</h1>
  if club.extent is some(whole) {
    <div class="card"><Profile ridge={club.ridge} whole={whole} label="The ridge's profile"/></div>
  }
  <WaypointTable/>
}
