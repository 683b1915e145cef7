// Why a change was turned down. words.refusal says it to the secretary.
import time

pub type Refusal =
  // Any entry.
  | gone
  | changed
  | no_name
  // The ridge.
  | position_taken
  | passes_a_neighbor
  | has_trails
  | named_by_outing
  // An outing.
  | goes_nowhere
  | wrong_trail
  | nobody_came
  | off_the_route
  | not_yet_walked
  // A member.
  | name_taken
  | has_outings
  // The programme. `trails` has the names of those that are shut.
  | date_passed
  | date_taken
  | not_later(present: time.Date)
  | too_far_ahead
  | same_junction
  | shut(trails: List<Text>, date: time.Date)
  | would_be_shut(trails: List<Text>, from: time.Date, to: time.Date)
  | trail_in_use(earliest: time.Date)
  // Text or a file that a form was given.
  | not_picked(typed: Text)
  | impossible_season(number: Int)
  | unreadable_line(number: Int, line: Text)
  | line_taken(number: Int, line: Text)
  | damaged_backup(fault: Text)
  | not_a_backup
