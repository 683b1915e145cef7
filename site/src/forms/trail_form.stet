import unicode
import ../changes
import ../club
import ../rules/refusal { Refusal }
import ../rules/ridge { Trail, TrailId, WaypointId }
import ./entries { Climb, Km, in_km, in_meters }
import ./form_dialog { FormDialog }
import ./season_fields { SeasonDraft, SeasonFields }
import ./waypoint_options { WaypointOptions }

// Edits the trail with this id, or adds one if there's no id.
pub view TrailForm(on.close, id: TrailId? = none) {
  var before = if id is some(known) { club.ridge.trails.get(known) } else { none }

  var name = @before?.name else ""
  var junction: WaypointId? = @before?.junction
  var length: Km? = if @before is some(it) { Km.of(in_km(it.length)) } else { none }
  var climb: Climb? = if @before is some(it) { Climb.of(it.climb) } else { none }
  var is_closed = @before?.is_closed else false
  live saved_seasons = @before.map(it => it.closed_seasons.map(SeasonDraft.of)) else []
  var seasons = @saved_seasons
  var refusal: Refusal? = none

  fn save() {
    if @seasons.find_where(draft => draft.season() is none) is some(index) {
      @refusal = :impossible_season(index + 1)
      return
    }

    trail = Trail {
      name: unicode.trim(@name),
      junction: @junction else return,
      length: in_meters(@length else return),
      climb: @climb else return,
      is_closed: @is_closed,
      closed_seasons: @seasons.filter_map(draft => draft.season()),
    }

    save_trail(id, @before, trail) catch reason {
      @refusal = reason
      return
    }

    on.close()
  }

  fn remove() {
    remove_trail(id else return, @before else return) catch reason {
      @refusal = reason
      return
    }

    on.close()
  }

  <FormDialog
    title={if id is none { "New side trail" } else { "Edit side trail" }}
    refusal={@refusal}
    can_remove={id is not none}
    has_other_entries={@seasons != @saved_seasons}
    on.save={save()}
    on.remove={remove()}
    on.close={on.close()}
  >
    <label>
      "Name"
      <input
        required
        autocomplete="off"
        placeholder="The village or temple at its foot"
        name="name"
        value={edit @name}
      />
    </label>
    <label>
      "Joins the ridge at"
      <select required name="junction" value={edit @junction}><WaypointOptions/></select>
    </label>
    <div class="pair">
      <label>
        "Length (km)" <input required inputmode="decimal" name="km" value={edit @length}/>
      </label>
      <label>
        "Climb (m)" <input required inputmode="numeric" name="climb" value={edit @climb}/>
      </label>
    </div>
    <small>"From the road up to the ridge. Where a road crosses the ridge, both are 0."</small>
    <label>
      <input type="checkbox" name="is_closed" checked={edit @is_closed}/>
      "Closed, so don't plan trips on it"
    </label>
    <SeasonFields seasons={edit @seasons}/>
  </FormDialog>
}

fn save_trail(id: TrailId?, before: Trail?, trail: Trail) {
  if trail.name.is_empty() { fail Refusal.no_name }
  match id {
    some(known) => changes.make("Saved {trail.name}.", book => {
      changes.check_unchanged(before, book.ridge.trails.get(known))
      book.correct_trail(known, trail)
    })
    none => changes.make("Added {trail.name}.", book => book.add_trail(trail))
  }
}

fn remove_trail(id: TrailId, before: Trail) {
  changes.make("Removed {before.name}.", book => {
    changes.check_unchanged(before, book.ridge.trails.get(id))
    book.remove_trail(id)
  })
}
