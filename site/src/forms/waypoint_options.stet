import ../club
import ../words

// Each has its distance, since two peaks on a ridge often share a name.
pub view WaypointOptions() {
  <option value="">"Choose a waypoint"</option>
  for (id, waypoint) in club.ridge.in_order() key id {
    <option value="{Int(id)}">"{waypoint.name} (km {words.km_number(waypoint.position)})"</option>
  }
}
