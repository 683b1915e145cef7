// The fields for who came on an outing, and which part of it each of them walked.
import ../club
import ../rules/member { MemberId }
import ../rules/outing { Outing, OutingId }
import ../rules/progress { preview_of }
import ../rules/ridge { WaypointId }
import ../words
import ./outing_draft { OutingDraft }

// `outing_id` is none until the outing has been saved. `away` is from the day that it's recording.
pub view PartyFields(edit draft: OutingDraft, outing_id: OutingId?, away: [MemberId]) {
  live stops = @draft.stops(club.ridge)
  live has_resting = club.active_members.size < club.standings.size

  // Undo or another tab may remove a member who's ticked, and then there's no box to untick.
  task drop_removed_members {
    restart on club.book.members

    @draft.party.retain((member, _) => club.book.members.has(member))
  }

  fn tick_all() {
    for member in club.active_members {
      if not away.has(member) { @draft.set_came(member, true) }
    }
  }

  <div class="row">
    <h2>"Who came"</h2>
    <span class="muted">"{@draft.party.size} of {club.standings.size}"</span>
    <button type="button" class="end" on.click={tick_all()}>
      {tick_all_label(@has_resting, has_away: not away.is_empty())}
    </button>
  </div>
  <ul>
    for standing in club.standings {
      <PartyRow
        draft={edit @draft}
        member={standing.id}
        name={standing.member.name}
        is_away={away.has(standing.id)}
        outing_id={outing_id}
        stops={@stops}
      />
    }
  </ul>
}

table tick_all_label(has_resting: Bool, has_away: Bool) -> Str {
  false | false => "Tick everyone"
  true  | false => "Tick all who aren't resting"
  false | true  => "Tick all who aren't away"
  true  | true  => "Tick all who aren't resting or away"
}

view PartyRow(
  edit draft: OutingDraft,
  member: MemberId,
  name: Str,
  is_away: Bool,
  outing_id: OutingId?,
  stops: [WaypointId],
) {
  <li class.came={@draft.party.has(member)}>
    <div class="member">
      <label>
        <input
          type="checkbox"
          aria-describedby={if is_away { "away-{Int(member)}" }}
          checked={@draft.party.has(member)}
          on.change={@draft.set_came(member, checked)}
        />
        {name}
      </label>
      if is_away {
        <span class="badge warning" id="away-{Int(member)}">"Away"</span>
      }
    </div>
    if @draft.party.get(member) is some(attendance) {
      <StopChoice
        label="Where {name} joined"
        usual="From the start"
        verb="Joined at"
        stops={stops}
        chosen={attendance.joined_at}
        on.choose={@draft.party[member].joined_at = value}
      />
      <StopChoice
        label="Where {name} went down"
        usual="To the end"
        verb="Went down at"
        stops={stops}
        chosen={attendance.left_at}
        on.choose={@draft.party[member].left_at = value}
      />
      if @draft.outing() is some(outing) {
        <Credit member={member} outing={outing} outing_id={outing_id}/>
      }
    }
  </li>
}

// A choice that's no longer among the stops stays on offer, so the field shows what will be saved.
view StopChoice(
  label: Str,
  usual: Str,
  verb: Str,
  stops: [WaypointId],
  chosen: WaypointId?,
  on.choose: WaypointId?,
) {
  live offered = if chosen is some(stop) and not stops.has(stop) {
    stops.list() + [stop]
  } else {
    stops.list()
  }

  <select
    aria-label={label}
    class.usual={chosen is none}
    value={chosen}
    on.change={on.choose(value)}
  >
    <option value="">{usual}</option>
    for stop in @offered {
      <option value="{Int(stop)}">"{verb} {words.waypoint_name(club.ridge, stop)}"</option>
    }
  </select>
}

view Credit(member: MemberId, outing: Outing, outing_id: OutingId?) {
  if preview_of(club.book, member, outing, outing_id) is some(preview) {
    <span class="credit">
      "{words.km(preview.credit.length())} "
      if preview.is_finishing {
        <span class="badge success">"finishes the ridge"</span>
      } else if preview.new_meters == 0 {
        <span class="muted">"walked before"</span>
      } else {
        <span class="badge">"{words.km(preview.new_meters)} new"</span>
      }
    </span>
  } else {
    <span class="credit danger">"Doesn't fit the route"</span>
  }
}
