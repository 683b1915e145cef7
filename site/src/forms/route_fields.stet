// The fields for where an outing went, with a picture of it.
import ../charts/profile { DayProfile }
import ../club
import ../rules/ridge { TrailId, WaypointId }
import ../rules/trip { effort_of }
import ../words
import ./outing_draft { OutingDraft }
import ./waypoint_options { WaypointOptions }

pub view RouteFields(edit draft: OutingDraft) {
  <div class="pair">
    <label>
      "Came onto the ridge at"
      <select required value={@draft.from} on.change={@draft.start_at(value, club.ridge)}>
        <WaypointOptions/>
      </select>
    </label>
    <TrailChoice label="Way up" junction={@draft.from} trail={edit @draft.way_up}/>
  </div>
  <div class="pair">
    <label>
      "Left the ridge at"
      <select required value={@draft.to} on.change={@draft.finish_at(value, club.ridge)}>
        <WaypointOptions/>
      </select>
    </label>
    <TrailChoice label="Way down" junction={@draft.to} trail={edit @draft.way_down}/>
  </div>

  outing = @draft.outing() else return
  route = outing.route(club.ridge) else return
  effort = effort_of(club.ridge, outing.way_up, outing.from, outing.to, outing.way_down) else return

  <DayProfile ridge={club.ridge} from={outing.from} to={outing.to}/>
  <p role="status">
    <strong>"{words.km(route.length())} of ridge counts."</strong>
    " The whole day is {words.km(effort.distance)}, with {words.height(effort.climb)} of climb."
  </p>
}

view TrailChoice(label: Str, junction: WaypointId?, edit trail: TrailId?) {
  <label>
    {label}
    <select value={edit @trail}>
      <option value="">"No side trail"</option>
      for id, option in club.ridge.trails if option.junction == junction {
        <option value="{Int(id)}">"{option.name} ({words.km(option.length)})"</option>
      }
    </select>
  </label>
}
