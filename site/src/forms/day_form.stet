import time
import unicode
import ../calendar
import ../changes
import ../club
import ../rules/member { MemberId }
import ../rules/planned_day { PlannedDay }
import ../rules/refusal { Refusal }
import ../rules/ridge { TrailId }
import ../rules/trip { Trip }
import ../words
import ./form_dialog { FormDialog }
import ./member_picker { MemberPicker }

// Edits the day `before`, or else adds one, which may start out with a trip's trails.
pub view DayForm(on.close, before: PlannedDay? = none, trip: Trip? = none) {
  var date: time.Date? = before?.date
  var way_up: TrailId? = before?.way_up else trip?.way_up
  var way_down: TrailId? = before?.way_down else trip?.way_down
  var away: List<MemberId> = before?.away else []
  var unpicked = ""
  var refusal: Refusal? = none

  // Another tab may remove a member who's been chosen, and then there's no chip to take away.
  live away_members = @away.filter(id => club.book.members.has(id))

  fn save() {
    if not @unpicked.is_empty() {
      @refusal = :not_picked(@unpicked)
      return
    }

    day = PlannedDay {
      date: @date else return,
      way_up: @way_up else return,
      way_down: @way_down else return,
      away: @away_members,
    }

    save_day(before, day) catch reason {
      @refusal = reason
      return
    }

    on.close()
  }

  fn remove() {
    remove_day(before else return) catch reason {
      @refusal = reason
      return
    }

    on.close()
  }

  <FormDialog
    title={if before is none { "New day" } else { "Edit day" }}
    refusal={@refusal}
    can_remove={before is not none}
    has_other_entries={Set.of(@away) != Set.of(before?.away else []) or not @unpicked.is_empty()}
    on.save={save()}
    on.remove={remove()}
    on.close={on.close()}
  >
    <label>"Date" <input type="date" required name="date" value={edit @date}/></label>
    <label>
      "Way up" <select required name="way_up" value={edit @way_up}><TrailOptions/></select>
    </label>
    <label>
      "Way down" <select required name="way_down" value={edit @way_down}><TrailOptions/></select>
    </label>
    <MemberPicker
      id="away"
      label="Who'll be away"
      if_none="Nobody"
      chosen={@away_members}
      on.choose={@away = value}
      on.type={@unpicked = unicode.trim(value)}
    />
  </FormDialog>
}

view TrailOptions() {
  <option value="">"Choose a side trail"</option>
  for (junction, waypoint) in club.ridge.in_order() key junction {
    for id in club.ridge.trails_at(junction) {
      <option value="{Int(id)}">"{club.ridge.trails[id].name} (at {waypoint.name})"</option>
    }
  }
}

fn save_day(before: PlannedDay?, day: PlannedDay) {
  today = calendar.today()
  match before {
    some(was) => changes.make("Saved the day of {words.date(day.date)}.", book => {
      changes.check_unchanged(was, book.day_on(was.date))
      book.correct_day(was.date, day, today)
    })
    none => changes.make("Planned {words.date(day.date)}.", book => book.add_day(day, today))
  }
}

fn remove_day(before: PlannedDay) {
  changes.make("Removed the day of {words.date(before.date)}.", book => {
    changes.check_unchanged(before, book.day_on(before.date))
    book.remove_day(before.date)
  })
}
