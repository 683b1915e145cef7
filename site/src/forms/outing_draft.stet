// An outing while it's being written down, when it may still be incomplete or wrong.
import time
import unicode
import ../rules/member { MemberId }
import ../rules/outing { Attendance, Outing }
import ../rules/ridge { Ridge, TrailId, WaypointId }

pub data OutingDraft {
  date: time.Date?,
  from: WaypointId? = none,
  to: WaypointId? = none,
  way_up: TrailId? = none,
  way_down: TrailId? = none,
  party: Map<MemberId, Attendance> = Map(),
  note: Text = "",
}

pub fn OutingDraft.of(outing: Outing) -> OutingDraft {
  Outing { date, from, to, way_up, way_down, party, note } = outing
  OutingDraft { date, from, to, way_up, way_down, party, note }
}

// A trail that isn't in the book leaves its end blank.
pub fn OutingDraft.between(
  way_up: TrailId?,
  way_down: TrailId?,
  date: time.Date,
  ridge: Ridge,
) -> OutingDraft {
  var draft = OutingDraft { date }
  for id, trail in ridge.trails {
    if id == way_up { (draft.way_up, draft.from) = (id, trail.junction) }
    if id == way_down { (draft.way_down, draft.to) = (id, trail.junction) }
  }

  draft
}

// It's none until the date and both ends have been given. The book decides whether it makes sense.
pub fn OutingDraft.outing(self) -> Outing? {
  Outing {
    date: try @date,
    from: try @from,
    to: try @to,
    way_up: @way_up,
    way_down: @way_down,
    party: @party,
    note: unicode.trim(@note),
  }
}

// Moving an end leaves each member's own ends alone, even if they're now off the route. Resetting
// them would quietly credit the whole way to someone who didn't walk it.
pub fn OutingDraft.start_at(edit self, waypoint: WaypointId?, ridge: Ridge) {
  (@from, @way_up) = (waypoint, usual_trail(waypoint, ridge))
}

pub fn OutingDraft.finish_at(edit self, waypoint: WaypointId?, ridge: Ridge) {
  (@to, @way_down) = (waypoint, usual_trail(waypoint, ridge))
}

fn usual_trail(junction: WaypointId?, ridge: Ridge) -> TrailId? {
  ridge.trails_at(try junction).first_where(id => not ridge.trails[id].is_closed)
}

// Someone who's already ticked keeps where they joined and went down.
pub fn OutingDraft.set_came(edit self, member: MemberId, came: Bool) {
  if not came {
    @party.swap_remove(member)
  } else if not @party.has(member) {
    @party[member] = Attendance {}
  }
}

// The waypoints between the two ends, in the order that the party reached them.
pub fn OutingDraft.stops(self, ridge: Ridge) -> List<WaypointId> {
  ids = ridge.in_order().map(((id, _)) => id)
  from = ids.find_where(id => id == @from) else return []
  to = ids.find_where(id => id == @to) else return []
  if from < to {
    ids[from + 1..to].list()
  } else if to < from {
    ids[to + 1..from].reversed()
  } else {
    []
  }
}
