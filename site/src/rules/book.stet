// All that the secretary keeps. Progress isn't stored, and is always worked out from the outings.
import json { Json }
import time
import unicode
import ./member { Member, MemberId }
import ./outing { Outing, OutingId }
import ./planned_day { PlannedDay, are_open }
import ./refusal { Refusal }
import ./ridge { Ridge, Trail, TrailId, Waypoint, WaypointId }
import ./span { Span }

pub type Book {
  pub readonly title: Text,
  pub readonly ridge: Ridge,
  pub readonly members: Map<MemberId, Member>,
  pub readonly outings: Map<OutingId, Outing>,
  pub readonly days: List<PlannedDay> = [],
  next_id: Int,
}
  claim every _, outing in @outings { outing.problem(@ridge) is none }
  claim every _, outing in @outings {
    every member, _ in outing.party { @members.has(member) }
  }
  // No two members share a name. Every read tests this, so it looks at each pair just once.
  // allow(slow-guard): Even a large club has only a hundred members or so.
  claim every a, first in @members {
    name = unicode.name_key(first.name)
    every b, second in @members { Int(b) <= Int(a) or unicode.name_key(second.name) != name }
  }
  claim every id, _ in @members { Int(id) < @next_id }
  claim every id, _ in @outings { Int(id) < @next_id }
  // A planned day may be past or shut, since time goes by and trails close.
  claim every day in @days {
    day.fits(@ridge) and every member in day.away { @members.has(member) }
  }
  // allow(slow-guard): Even years of weekly trips are only a few hundred days.
  claim every later in 0..@days.size {
    every earlier in 0..later { @days[earlier].date != @days[later].date }
  }
  // Side trails, planned days and members' details have no say in progress, and nor has any method
  // that's added later, unless it's listed here.
  claim every method except [add_outing, correct_outing, remove_outing, correct_waypoint] {
    has_same_walks(self, old self)
  }
  claim every method except [add_waypoint, correct_waypoint, remove_waypoint] {
    has_same_ridge(self, old self) and identical(@ridge.waypoints, (old self).ridge.waypoints)
  }
  claim every method except [add_outing, correct_outing, remove_outing] {
    identical(@outings, old @outings)
  }
  claim every method except [add_trail, correct_trail, remove_trail] {
    identical(@ridge.trails, (old self).ridge.trails)
  }
  claim every method except [add_member, correct_member, remove_member] {
    identical(@members, old @members)
  }
  claim every method except [add_day, correct_day, postpone_day, remove_day, remove_member] {
    identical(@days, old @days)
  }
  claim every method {
    if fails { identical(self, old self) }
  }

// A backup is a Book, and has to stay readable for years.
pub Book is Json { is_saved = true }

pub fn Book.new(title: Str) -> Book {
  Book { title, ridge: Ridge(), members: Map(), outings: Map(), next_id: 1 }
}

// Whether some outing took the member over this meter of the ridge, in either direction. Side
// trails play no part in it.
pub spec fn Book.has_walked(self, member: MemberId, meter: Int) -> Bool {
  any _, outing in @outings {
    outing.party.get(member) is some(attendance)
      and @ridge.position_of(attendance.joined_at else outing.from) is some(joined)
      and @ridge.position_of(attendance.left_at else outing.to) is some(left)
      and (joined <= meter < left or left <= meter < joined)
  }
}

// Once they've walked this span too, no gap remains.
pub spec fn Book.has_walked_all_but(self, member: MemberId, span: Span) -> Bool {
  every meter: Int {
    if @ridge.includes(meter) { @has_walked(member, meter) or span.covers(meter) }
  }
}

// Everyone has walked just the same meters in both books.
pub spec fn has_same_walks(a: Book, b: Book) -> Bool {
  every member: MemberId {
    every meter: Int { a.has_walked(member, meter) == b.has_walked(member, meter) }
  }
}

// Both books have just the same meters to walk.
pub spec fn has_same_ridge(a: Book, b: Book) -> Bool {
  every meter: Int { a.ridge.includes(meter) == b.ridge.includes(meter) }
}

pub fn Book.rename(edit self, title: Str) { @title = title }

pub fn Book.add_waypoint(edit self, waypoint: Waypoint) {
  claim fails == any _, other in (old self).ridge.waypoints { other.position == waypoint.position }
  claim if succeeds {
    any _, added in @ridge.waypoints { added == waypoint }
  }

  // A new waypoint changes nothing that anyone has walked.
  claim has_same_walks(self, old self)

  // If it's in the middle, it doesn't change what there is to walk either.
  claim if (old self).ridge.includes(waypoint.position) { has_same_ridge(self, old self) }

  @ridge.add_waypoint(waypoint)
}

pub fn Book.correct_waypoint(edit self, id: WaypointId, corrected: Waypoint) {
  claim succeeds == (old self).ridge.can_move(id, corrected.position)
  claim if succeeds { @ridge.waypoints.get(id) == corrected }
  claim has_same_waypoints_but(id, self, old self)

  // The kilometers may change, but not who has walked the stretch that starts at each waypoint.
  claim every member: MemberId {
    every start, was in (old self).ridge.waypoints {
      @has_walked(member, @ridge.waypoints[start].position)
        == (old self).has_walked(member, was.position)
    }
  }

  @ridge = @ridge_after(ridge => ridge.correct_waypoint(id, corrected))
}

pub fn Book.remove_waypoint(edit self, id: WaypointId) {
  spec was = (old self).ridge
  claim succeeds
    == (was.waypoints.has(id)
      and (every _, trail in was.trails { trail.junction != id })
      and every _, outing in old @outings { not outing.names_waypoint(id) })
  claim if succeeds { not @ridge.waypoints.has(id) }
  claim has_same_waypoints_but(id, self, old self)

  // If there's ridge on both sides of it, there's as much to walk as before.
  claim if was.position_of(id) is some(at) and was.includes(at - 1) and was.includes(at) {
    has_same_ridge(self, old self)
  }

  @ridge = @ridge_after(ridge => ridge.remove_waypoint(id))
}

pub fn Book.add_trail(edit self, trail: Trail) -> ignorable TrailId {
  claim succeeds == (old self).ridge.waypoints.has(trail.junction)
  claim if succeeds {
    @ridge.trails.get(result) == trail and not (old self).ridge.trails.has(result)
  }

  claim if succeeds { has_same_trails_but(result, self, old self) }

  @ridge.add_trail(trail)
}

pub fn Book.correct_trail(edit self, id: TrailId, corrected: Trail) {
  // A trail can always be closed, given seasons or measured again. It can be moved only if no
  // outing or planned day names it.
  claim succeeds
    == ((old self).ridge.trails.get(id) is some(was)
      and (old self).ridge.waypoints.has(corrected.junction)
      and (was.junction == corrected.junction or not (old self).names_trail(id)))
  claim if succeeds { @ridge.trails.get(id) == corrected }
  claim has_same_trails_but(id, self, old self)

  if @ridge.trails.get(id)?.junction != corrected.junction { @check_unplanned(id) }
  @ridge = @ridge_after(ridge => ridge.correct_trail(id, corrected))
}

pub fn Book.remove_trail(edit self, id: TrailId) {
  claim succeeds == ((old self).ridge.trails.has(id) and not (old self).names_trail(id))
  claim if succeeds { not @ridge.trails.has(id) }
  claim has_same_trails_but(id, self, old self)

  @check_unplanned(id)
  @ridge = @ridge_after(ridge => ridge.remove_trail(id))
}

spec fn has_same_waypoints_but(id: WaypointId, a: Book, b: Book) -> Bool {
  every other: WaypointId {
    other == id or a.ridge.waypoints.get(other) == b.ridge.waypoints.get(other)
  }
}

spec fn has_same_trails_but(id: TrailId, a: Book, b: Book) -> Bool {
  every other: TrailId {
    other == id or a.ridge.trails.get(other) == b.ridge.trails.get(other)
  }
}

spec fn Book.names_trail(self, trail: TrailId) -> Bool {
  (any _, outing in @outings { outing.way_up == trail or outing.way_down == trail })
    or any day in @days { day.way_up == trail or day.way_down == trail }
}

fn Book.check_unplanned(self, trail: TrailId) {
  if @days.filter(day => day.uses(trail)).min_by(day => day.date) is some(earliest) {
    fail Refusal.trail_in_use(earliest.date)
  }
}

// The ridge as a change would leave it, if every outing would still make sense there.
fn Book.ridge_after(self, change: fn(edit Ridge) fails Refusal) -> Ridge {
  var changed = copy @ridge
  change(edit changed)
  if @outings.any((_, outing) => outing.problem(changed) is not none) {
    fail Refusal.named_by_outing
  }

  changed
}

pub fn Book.add_member(edit self, member: Member) -> ignorable MemberId {
  claim fails == any _, other in old @members { is_same_name(other.name, member.name) }
  claim if succeeds { @members.get(result) == member }
  claim every id, other in old @members { @members.get(id) == other }

  // A new member doesn't inherit what anyone else has walked.
  claim if succeeds {
    every meter: Int { not @has_walked(result, meter) }
  }

  if @is_name_taken(member.name) { fail Refusal.name_taken }
  id = MemberId(@next_id)
  @members[id] = member
  @next_id += 1
  id
}

pub fn Book.correct_member(edit self, id: MemberId, corrected: Member) {
  claim succeeds
    == ((old @members).has(id) and every other_id, other in old @members {
      other_id == id or not is_same_name(other.name, corrected.name)
    })

  claim if succeeds { @members.get(id) == corrected }
  claim every other: MemberId {
    other == id or @members.get(other) == (old @members).get(other)
  }

  if not @members.has(id) { fail Refusal.gone }
  if @is_name_taken(corrected.name, ignoring: id) { fail Refusal.name_taken }
  @members[id] = corrected
}

pub fn Book.remove_member(edit self, id: MemberId) {
  claim succeeds
    == ((old @members).has(id) and every _, outing in old @outings { not outing.party.has(id) })
  claim if succeeds { not @members.has(id) }
  claim every other: MemberId {
    other == id or @members.get(other) == (old @members).get(other)
  }

  // The days stay, and just stop listing them as away.
  claim @days.size == (old @days).size
  claim every at, was in old @days {
    if succeeds {
      @days[at] == PlannedDay { ..was, away: was.away.filter(other => other != id) }
    }
  }

  if @outings.any((_, outing) => outing.party.has(id)) { fail Refusal.has_outings }
  _ = @members.swap_remove(id) else fail Refusal.gone
  @days = @days.map(day => PlannedDay { ..day, away: day.away.filter(other => other != id) })
}

// Names with the same words can't be told apart on a roll, whatever their case or their spaces.
spec fn is_same_name(a: Str, b: Str) -> Bool {
  unicode.words(unicode.name_key(a)) == unicode.words(unicode.name_key(b))
}

// This is stricter than the claim on Book, which every book that's already been saved has to pass.
fn Book.is_name_taken(self, name: Str, ignoring: MemberId? = none) -> Bool {
  wanted = unicode.name_key(name)
  @members.any((id, member) => {
    id != ignoring and unicode.words(unicode.name_key(member.name)) == unicode.words(wanted)
  })
}

// The outing fits the ridge, all of its party are members, and its day has come.
pub spec fn Book.can_record(self, outing: Outing, today: time.Date) -> Bool {
  outing.problem(@ridge) is none
    and (every member, _ in outing.party { @members.has(member) })
    and not today < outing.date
}

// Apart from this one, both books have the same outings.
pub spec fn has_same_outings_but(id: OutingId, a: Book, b: Book) -> Bool {
  every other: OutingId {
    other == id or identical(a.outings.get(other), b.outings.get(other))
  }
}

pub fn Book.add_outing(edit self, outing: Outing, today: time.Date) -> ignorable OutingId {
  claim succeeds == (old self).can_record(outing, today)
  claim if succeeds {
    identical(@outings[result], outing) and not (old @outings).has(result)
  }

  claim if succeeds { has_same_outings_but(result, self, old self) }

  // Those who came gain just their own part of it, and nobody loses anything.
  claim if succeeds {
    every member: MemberId {
      every meter: Int {
        @has_walked(member, meter)
          == ((old self).has_walked(member, meter)
            or (outing.credit(member, @ridge) is some(credit) and credit.covers(meter)))
      }
    }
  }

  @check_outing(outing, today)
  id = OutingId(@next_id)
  @outings[id] = outing
  @next_id += 1
  id
}

pub fn Book.correct_outing(edit self, id: OutingId, corrected: Outing, today: time.Date) {
  claim succeeds == ((old @outings).has(id) and (old self).can_record(corrected, today))
  claim if succeeds { identical(@outings[id], corrected) }
  claim has_same_outings_but(id, self, old self)

  // It can't affect someone who isn't in either version.
  claim every member: MemberId {
    if succeeds and not (old @outings)[id].party.has(member) and not corrected.party.has(member) {
      every meter: Int {
        @has_walked(member, meter) == (old self).has_walked(member, meter)
      }
    }
  }

  if not @outings.has(id) { fail Refusal.gone }
  @check_outing(corrected, today)
  @outings[id] = corrected
}

pub fn Book.remove_outing(edit self, id: OutingId) {
  claim succeeds == (old @outings).has(id)
  claim not @outings.has(id) and has_same_outings_but(id, self, old self)

  // It can't affect someone who didn't come.
  claim every member: MemberId {
    if succeeds and not (old @outings)[id].party.has(member) {
      every meter: Int {
        @has_walked(member, meter) == (old self).has_walked(member, meter)
      }
    }
  }

  _ = @outings.swap_remove(id) else fail Refusal.gone
}

fn Book.check_outing(self, outing: Outing, today: time.Date) {
  if outing.problem(@ridge) is some(problem) { fail problem }
  if not outing.party.all((member, _) => @members.has(member)) { fail Refusal.gone }
  if today < outing.date { fail Refusal.not_yet_walked }
}

pub fn Book.day_on(self, date: time.Date) -> PlannedDay? {
  @days.first_where(day => day.date == date)
}

// Its date hasn't passed, its trails are apart and open then, and only members are away.
pub spec fn Book.can_plan(self, day: PlannedDay, today: time.Date) -> Bool {
  not day.date < today
    and @ridge.trails.get(day.way_up) is some(up)
    and @ridge.trails.get(day.way_down) is some(down)
    and up.junction != down.junction
    and are_open(day.way_up, day.way_down, day.date, @ridge)
    and every member in day.away { @members.has(member) }
}

pub spec fn Book.is_free(self, date: time.Date) -> Bool {
  every day in @days { day.date != date }
}

pub fn Book.add_day(edit self, day: PlannedDay, today: time.Date) {
  claim succeeds == ((old self).can_plan(day, today) and (old self).is_free(day.date))
  claim if succeeds { @days == old @days + [day] }

  @check_day(day, today)
  @days.push(day)
}

// Puts `corrected` in place of the day that's on `date`, which needn't be its own date.
pub fn Book.correct_day(edit self, date: time.Date, corrected: PlannedDay, today: time.Date) {
  claim succeeds
    == (not (old self).is_free(date)
      and (old self).can_plan(corrected, today)
      and (corrected.date == date or (old self).is_free(corrected.date)))
  claim @days.size == (old @days).size
  claim every at, was in old @days {
    if succeeds {
      @days[at] == if was.date == date { corrected } else { was }
    }
  }

  at = @days.find_where(day => day.date == date) else fail Refusal.gone
  @check_day(corrected, today, replacing: date)
  @days[at] = corrected
}

// Moves the day that's on `date` to `new_date`, and every later day by as much.
pub fn Book.postpone_day(edit self, date: time.Date, new_date: time.Date, today: time.Date) {
  spec days_later = time.days_between(date, new_date)
  claim succeeds
    == (not (old self).is_free(date)
      and date < new_date
      and today <= new_date
      and every was in old @days {
        was.date < date or was.is_open_after(days_later, (old self).ridge)
      })

  claim every at, was in old @days {
    if succeeds and was.date >= date {
      @days[at] == PlannedDay { ..was, date: @days[at].date }
        and time.days_between(was.date, @days[at].date) == days_later
        and (was.date != date or @days[at].date == new_date)
    }
  }

  // No day is lost, none overtakes another, and the earlier ones stay exactly as they were.
  claim @days.size == (old @days).size
  claim every a, first in old @days {
    every b, second in old @days {
      (first.date < second.date) == (@days[a].date < @days[b].date)
    }
  }

  claim every at, was in old @days { was.date >= date or @days[at] == was }

  // No day ends up in the past or on a shut trail, unless it was left where it was.
  claim every at, day in @days { day == (old @days)[at] or @can_plan(day, today) }

  if @day_on(date) is none { fail Refusal.gone }
  if new_date <= date { fail Refusal.not_later(date) }
  if new_date < today { fail Refusal.date_passed }

  delay = time.days_between(date, new_date)
  moving = @days.filter(day => day.date >= date).sorted_by(day => day.date)
  for at, day in moving {
    invariant every done in moving[..at] { done.is_open_after(delay, @ridge) }

    moved = day.later_by(delay)
    shut = moved.shut_trails(@ridge)
    if not shut.is_empty() {
      fail Refusal.would_be_shut(trails: shut, from: day.date, to: moved.date)
    }
  }

  @days = @days.map(day => if day.date < date { day } else { day.later_by(delay) })
}

pub fn Book.remove_day(edit self, date: time.Date) {
  claim fails == (old self).is_free(date)
  claim if succeeds { @days == (old @days).filter(day => day.date != date) }

  if @day_on(date) is none { fail Refusal.gone }
  @days.retain(day => day.date != date)
}

fn Book.check_day(self, day: PlannedDay, today: time.Date, replacing: time.Date? = none) {
  if day.date < today { fail Refusal.date_passed }
  if day.date != replacing and @day_on(day.date) is not none { fail Refusal.date_taken }
  if not @ridge.trails.has(day.way_up) or not @ridge.trails.has(day.way_down) { fail Refusal.gone }
  if not day.away.all(member => @members.has(member)) { fail Refusal.gone }
  if not day.fits(@ridge) { fail Refusal.same_junction }
  shut = day.shut_trails(@ridge)
  if not shut.is_empty() { fail Refusal.shut(trails: shut, date: day.date) }
}
