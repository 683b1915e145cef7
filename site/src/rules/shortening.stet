// Removing an end of the ridge can make finishers, so the secretary has to agree to it first.
import ./book { Book, has_same_ridge }
import ./member { MemberId }
import ./progress { progress_of }
import ./ridge { Ridge, Waypoint, WaypointId }

// The stretch that would go, and the names of those who were missing nothing else.
pub data Shortening { from: Waypoint, to: Waypoint, finishers: List<Text> }

// progress_of claims that these are the people whom it calls finishers.
spec fn has_finished(book: Book, member: MemberId) -> Bool {
  book.ridge.extent() is not none and every meter: Int {
    if book.ridge.includes(meter) { book.has_walked(member, meter) }
  }
}

spec fn becomes_finisher(member: MemberId, before: Book, after: Book) -> Bool {
  has_finished(after, member) and not has_finished(before, member)
}

// If this would shorten the ridge, and not just as was agreed, it fails with what it would do.
pub fn remove_as_agreed(edit book: Book, id: WaypointId, agreed: Shortening?) {
  claim if fails { identical(book, old book) } else { not book.ridge.waypoints.has(id) }

  // Nobody becomes a finisher whom the secretary wasn't told about.
  claim every member, details in book.members {
    if becomes_finisher(member, old book, book) {
      agreed is some(told) and told.finishers.has(details.name)
    }
  }

  var after = copy book
  after.remove_waypoint(id)
  if end_stretch(book.ridge, id) is some((from, to)) {
    shortening = Shortening { from, to, finishers: new_finishers(book, after) }
    if shortening != agreed { fail shortening }
  } else {
    prove has_same_ridge(book, after)
    prove if after.ridge.extent() is some(whole) { book.ridge.includes(whole.start) }
  }

  book = after
}

// The stretch that would go with a waypoint. It's none for one in the middle, and for the only one.
fn end_stretch(ridge: Ridge, id: WaypointId) -> (Waypoint, Waypoint)? {
  (whole, position) = (try ridge.extent(), try ridge.position_of(id))
  if whole.start < position < whole.end { return none }
  stretches = ridge.stretches_in(whole)
  stretches[if position == whole.start { 0 } else { stretches.size - 1 }]
}

fn new_finishers(before: Book, after: Book) -> List<Text> {
  claim every id, member in after.members {
    if becomes_finisher(id, before, after) { result.has(member.name) }
  }

  claim every name in result {
    any id, member in after.members { member.name == name and becomes_finisher(id, before, after) }
  }

  after.members.filter_map((id, member) => {
    is_new = progress_of(after, id).is_finished() and not progress_of(before, id).is_finished()
    if is_new { member.name } else { none }
  })
}
