import locale
import unicode
import widgets/dialog
import ../changes
import ../club
import ../rules/refusal { Refusal }
import ../rules/ridge { Ridge, Waypoint, WaypointId }
import ../rules/shortening { Shortening, remove_as_agreed }
import ../words
import ./entries { Altitude, RidgeKm, in_km, in_meters }
import ./form_dialog { FormDialog }

// Edits the waypoint with this id, or adds one if there's no id.
pub view WaypointForm(on.close, id: WaypointId? = none) {
  var before = if id is some(known) { club.ridge.waypoints.get(known) } else { none }

  var name = @before?.name else ""
  var km: RidgeKm? = if @before is some(it) { RidgeKm.of(in_km(it.position)) } else { none }
  var height: Altitude? = @before?.height
  var refusal: Refusal? = none

  fn save() {
    waypoint = Waypoint {
      name: unicode.trim(@name),
      position: in_meters(@km else return),
      height: @height else return,
    }

    save_waypoint(id, @before, waypoint) catch reason {
      @refusal = reason
      return
    }

    on.close()
  }

  action remove() {
    skip if running

    is_removed = await remove_waypoint(id else return, @before else return) catch reason {
      @refusal = reason
      return
    }

    if is_removed { await on.close() }
  }

  <FormDialog
    title={if id is none { "New waypoint" } else { "Edit waypoint" }}
    refusal={@refusal}
    can_remove={id is not none}
    on.save={save()}
    on.remove={remove()}
    on.close={on.close()}
  >
    <label>"Name" <input required autocomplete="off" name="name" value={edit @name}/></label>
    <div class="pair">
      <label>"Along the ridge (km)" <input required name="km" value={edit @km}/></label>
      <label>
        "Height (m)" <input required inputmode="numeric" name="height" value={edit @height}/>
      </label>
    </div>
    if id is none {
      <small role="status">
        if @km is some(typed) {
          {effect_of_adding(in_meters(typed), club.ridge)}
        } else {
          "Measure from the start of the ridge."
        }
      </small>
    }
  </FormDialog>
}

fn effect_of_adding(position: Int, ridge: Ridge) -> Text {
  whole = ridge.extent() else return "A ridge needs a waypoint at each end."
  (from, to) = ridge.stretches_in(whole)
      .first_where(((start, end)) => start.position <= position <= end.position)
    else return "This makes the ridge longer, so everyone will have more to walk."
  if position == from.position or position == to.position { return words.refusal(:position_taken) }
  "This splits {from.name} – {to.name}. Nobody's progress changes."
}

fn save_waypoint(id: WaypointId?, before: Waypoint?, waypoint: Waypoint) {
  if waypoint.name.is_empty() { fail Refusal.no_name }
  match id {
    some(known) => changes.make("Saved {waypoint.name}.", book => {
      changes.check_unchanged(before, book.ridge.waypoints.get(known))
      book.correct_waypoint(known, waypoint)
    })
    none => changes.make("Added {waypoint.name}.", book => book.add_waypoint(waypoint))
  }
}

// Returns false if the secretary declines. Another tab may change what the removal would do while
// the question is open, and then it's asked again.
fn remove_waypoint(id: WaypointId, before: Waypoint) -> Bool {
  var agreed: Shortening? = none
  loop {
    changes.make("Removed {before.name}.", book => {
      changes.check_unchanged(before, book.ridge.waypoints.get(id))
      remove_as_agreed(edit book, id, agreed)
    }) catch Shortening(shortening) {
      if not await ask_to_remove(before, shortening) { return false }
      agreed = shortening
      continue
    }

    return true
  }
}

fn ask_to_remove(waypoint: Waypoint, shortening: Shortening) -> Bool {
  Shortening { from, to, finishers } = shortening
  stretch = "{from.name} – {to.name}, {words.km(to.position - from.position)}"
  who = if finishers.is_empty() { "Nobody" } else { locale.list(finishers) }
  what = if finishers.size > 1 { "finishers" } else { "a finisher" }
  await dialog.confirm(
    "Remove {waypoint.name}?",
    detail: "This takes {stretch}, off the ridge. {who} would become {what}.",
    accept: "Remove",
    is_destructive: true,
  )
}
