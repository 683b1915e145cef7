// Checks forecasts, fills and postponements against a plain model, on generated programmes. The
// model ticks off stretches by number, as planner_model.tests does, and looks each date up in a
// list of the dates that are shut.
import time
import ./book { Book }
import ./book_helpers { walk }
import ./filling { Dates, fill }
import ./forecast { forecast_of }
import ./member { Member, MemberId }
import ./outing { Outing }
import ./planned_day { PlannedDay }
import ./planner { Aim }
import ./planner_model { Club, Day, stretches }
import ./progress { finished_on, progress_of }
import ./refusal { Refusal }
import ./ridge { Trail }
import ./season { MonthDay, Season }
import ./span { Span }

// Dates go by weeks, which run over New Year.
const weeks = 8

type Week = Int where 0 <= it < weeks
type TrailNumber = Int where 0 <= it < 6
type MemberNumber = Int where 0 <= it < 3
type Elapsed = Int where 0 <= it <= 2

data ModelDay { week: Week, up: TrailNumber, down: TrailNumber, away: MemberNumber? }
data ModelSeason { trail: TrailNumber, from: Week, to: Week }

data Year {
  club: Club,
  days: [ModelDay; 5],
  seasons: [ModelSeason; 2],
  resting: MemberNumber?,
  this_week: Elapsed,
}

fn date_of(week: Int) -> time.Date {
  time.Date { year: 2027, month: 12, day: 4 }.plus_days(week * 7) else panic("it's near 2027")
}

// A postponement can go past the last week. Only a season that ends before it starts, and so goes
// round the year, covers such a date.
fn ModelSeason.covers(self, week: Int) -> Bool {
  if week >= weeks { return @to < @from }
  var shut: List<Int> = [@from]
  while shut.last() != Int(@to) { shut.push((shut[shut.size - 1] + 1) % weeks) }
  shut.has(week)
}

fn Year.is_shut(self, trail: Int, week: Int) -> Bool {
  @club.trails[trail].is_closed or @seasons.any(it => it.trail == trail and it.covers(week))
}

// The days that the book takes, in the order that they're written down.
fn Year.planned(self) -> List<ModelDay> {
  var planned = List<ModelDay>()
  for day in @days {
    is_apart = @club.trails[day.up].stop != @club.trails[day.down].stop
    if is_apart and planned.all(other => other.week != day.week) { planned.push(day) }
  }

  planned
}

fn Year.counts(self, day: ModelDay) -> Bool {
  day.week >= @this_week and not @is_shut(day.up, day.week) and not @is_shut(day.down, day.week)
}

// Someone who isn't coming is like someone with nothing left to walk.
fn without(take club: Club, absent: [MemberNumber?]) -> Club {
  for i in 0..3 {
    if absent.any(it => it == i) { club.members[i].has_walked.fill(true) }
  }

  club
}

fn Year.walk(self, edit club: Club, day: ModelDay) -> Day {
  walked = without(club, [@resting, day.away]).day(day.up, day.down)
  for share in walked.shares {
    for stretch in share.new_stretches { club.members[share.member].has_walked[stretch] = true }
  }

  walked
}

fn month_day(week: Int) -> MonthDay {
  MonthDay { month: date_of(week).month, day: date_of(week).day }
}

// The days are planned before any trail is shut, and before any date has passed.
fn Year.book(self) -> Book {
  var book = @club.book()
  (trails, members) = (book.ridge.trails.keys(), book.members.keys())
  for id in trails {
    book.correct_trail(id, Trail { ..book.ridge.trails[id], is_closed: false })
  }

  for day in @planned() {
    away: List<MemberId> = if day.away is some(i) { [members[i]] } else { [] }
    book.add_day(
      PlannedDay {
        date: date_of(day.week),
        way_up: trails[day.up],
        way_down: trails[day.down],
        away,
      },
      date_of(0),
    )
  }

  for i, id in trails {
    closed_seasons = @seasons
      .filter(it => it.trail == i)
      .map(it => Season { from: month_day(it.from), to: month_day(it.to) })
    is_closed = @club.trails[i].is_closed
    book.correct_trail(id, Trail { ..book.ridge.trails[id], is_closed, closed_seasons })
  }

  if @resting is some(i) {
    book.correct_member(members[i], Member { ..book.members[members[i]], is_resting: true })
  }

  book
}

fn ticks(club: Club, gaps: [Span]) -> List<Bool> {
  List.filled_by(stretches, i => not gaps.any(gap => gap.covers(club.position(i))))
}

test "each day's forecast, and what's left after them all, agree with a plain model" (year: Year) {
  book = year.book()
  (trails, members) = (book.ridge.trails.keys(), book.members.keys())
  forecast = forecast_of(book, date_of(year.this_week))
  in_order = year.planned().sorted_by(day => day.week)
  expect forecast.days.map(it => it.day.date) == in_order.map(day => date_of(day.week))

  var club = copy year.club
  for i, day in in_order {
    match forecast.days[i].prospect {
      :not_recorded => expect day.week < year.this_week
      :shut(names) => {
        expect day.week >= year.this_week and not year.counts(day)
        expect names.size == [day.up, day.down].count(trail => year.is_shut(trail, day.week))
      }
      :counts(proposal) => {
        expect year.counts(day)
        expect year.club.read(proposal, trails, members) == year.walk(edit club, day)
      }
    }
  }

  active = [0, 1, 2].filter(i => year.resting != i)
  expect forecast.walkers.map(it => (it.id, ticks(club, it.gaps)))
    == active.map(i => (members[i], club.members[i].has_walked.list()))
}

test "recording the days as forecast leaves the gaps and the finishes that were forecast" (
  year: Year,
) {
  var book = year.book()
  forecast = forecast_of(book, date_of(year.this_week))
  unfinished = book.members.keys().filter(id => not progress_of(book, id).is_finished())
  for it in forecast.days {
    if it.prospect is :counts(proposal) and not proposal.gains.is_empty() {
      outing = walk(it.trip.from, it.trip.to, proposal.gains.map(gain => gain.member))
      book.add_outing(Outing { ..outing, date: it.day.date }, it.day.date)
    }
  }

  for walker in forecast.walkers { expect progress_of(book, walker.id).gaps == walker.gaps }
  for id in unfinished { expect finished_on(book, id) == forecast.finish_of(id) }
}

type FewWeeks = Int where 1 <= it <= 3

test "a fill adds the days that a plain model does, and changes nothing else" (
  year: Year,
  weeks_apart: FewWeeks,
) {
  var book = year.book()
  (before, trails) = (copy book, book.ridge.trails.keys())
  count = (weeks - 1 - year.this_week) / weeks_apart + 1
  today = date_of(year.this_week)
  fill(edit book, Dates { first: today, weeks_apart, count }, today)

  var club = copy year.club, days = copy before.days
  for day in year.planned() {
    if year.counts(day) { _ = year.walk(edit club, day) }
  }

  for i in 0..count {
    week = year.this_week + i * weeks_apart
    if year.planned().any(day => day.week == week) { continue }
    var that_week = without(club, [year.resting])
    for trail in 0..6 {
      that_week.trails[trail].is_closed = year.is_shut(trail, week)
    }

    if that_week.ranked_days(Aim.most_gaps).first() is some(best) {
      days.push(PlannedDay {
        date: date_of(week),
        way_up: trails[best.up],
        way_down: trails[best.down],
      })

      _ = year.walk(edit club, ModelDay { week, up: best.up, down: best.down, away: none })
    }
  }

  expect book.days == days
  for id, _ in book.members { expect progress_of(book, id) == progress_of(before, id) }
}

type Delay = Int where -1 <= it <= 3

test "a postponement moves the days that a plain model does, or says why not" (
  year: Year,
  delay: Delay,
) {
  planned = year.planned()
  for rained_off in planned {
    var book = year.book()
    before = copy book
    new_week = rained_off.week + delay
    var refusal: Refusal? = none
    book.postpone_day(
      date_of(rained_off.week),
      date_of(new_week),
      date_of(year.this_week),
    ) catch reason {
      refusal = reason
    }

    first_shut = planned
      .filter(day => day.week >= rained_off.week)
      .filter(day => [day.up, day.down].any(trail => year.is_shut(trail, day.week + delay)))
      .min_by(day => day.week)
    if delay <= 0 {
      expect refusal == Refusal.not_later(date_of(rained_off.week))
    } else if new_week < year.this_week {
      expect refusal == Refusal.date_passed
    } else if first_shut is some(day) {
      expect refusal is some(:would_be_shut(_, from, to))
        and (from, to) == (date_of(day.week), date_of(day.week + delay))
    } else {
      var days = copy before.days
      for i, day in planned {
        if day.week >= rained_off.week { days[i].date = date_of(day.week + delay) }
      }

      expect refusal is none and book.days == days
    }

    if refusal is not none { expect book == before }
  }
}
