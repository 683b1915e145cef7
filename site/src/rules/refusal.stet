// Why the book turned a change down, in the words that the secretary sees.
pub table Refusal   | message: Str {
  gone              | "That's no longer in the book. It may have been removed in another tab."
  changed           | "That has changed since this form was opened, perhaps in another tab. Cancel, and open it again."
  no_name           | "The name can't be blank."
  position_taken    | "There's already a waypoint at that distance."
  passes_a_neighbor | "A waypoint has to stay between its neighbors. To put it elsewhere, remove it and add it again."
  has_trails        | "A side trail joins the ridge there. Move or remove the trail first."
  goes_nowhere      | "An outing has to start and finish at different waypoints."
  wrong_trail       | "That side trail doesn't join the ridge at that waypoint."
  nobody_came       | "Tick at least one member who came."
  off_the_route     | "Each member has to join and go down on the day's route, and in that order."
  not_yet_walked    | "That day hasn't come yet. Record an outing once it has been walked."
  named_by_outing   | "An outing in the book depends on that. Change the outing first."
  name_taken        | "Another member has that name. Add something that tells them apart."
  has_outings       | "They've been on outings, so they stay in the book. Mark them as resting instead."
}
