// The book that's open, and what the screens derive from it. changes.stet changes it.
import locale
import time
import ./calendar
import ./rules/book { Book }
import ./rules/forecast { forecast_of }
import ./rules/member { Member, MemberId }
import ./rules/progress { Progress, finished_on, progress_of }
import ./store

pub data Standing { key id: MemberId, member: Member, progress: Progress, finished_on: time.Date? }

pub live book = store.saved.book
pub live is_sample = store.saved.is_sample
pub live ridge = @book.ridge
pub live extent = @ridge.extent()

pub live can_record = @extent is not none and not @book.members.is_empty()

// Every member, in the order of their names.
pub live standings = standings_in(@book)

pub live active_members = @standings.filter(it => not it.member.is_resting).map(it => it.id)

pub live forecast = forecast_of(@book, calendar.current_date)
pub live has_counting_day = not @book.days.is_empty() and not @forecast.counting_days().is_empty()

fn standings_in(club: Book) -> List<Standing> {
  var all = club.members.map((id, member) => Standing {
    id,
    member,
    progress: progress_of(club, id),
    finished_on: finished_on(club, id),
  })

  locale.sort_by(edit all, standing => standing.member.name)
  all
}

pub fn standing_of(id: MemberId) -> Standing? {
  @standings.first_where(standing => standing.id == id)
}
