// The book that's open, which is saved in the browser, and what the screens derive from it.
import json { Json }
import locale
import storage
import time
import widgets/toasts
import ./rules/book { Book }
import ./rules/member { Member, MemberId }
import ./rules/progress { Progress, finished_on, progress_of }
import ./rules/refusal { Refusal }
import ./sample { sample_book }

pub data Saved { book: Book, is_sample: Bool = false }
pub Saved is Json

pub data Standing { key id: MemberId, member: Member, progress: Progress, finished_on: time.Date? }

// The book holds years of work, so it's kept in the area that outlasts a browser's crash.
live store = storage.slot("book", Saved { book: sample_book(), is_sample: true }, area: :unsent)

pub live book = @store.value.book
pub live ridge = @book.ridge
pub live extent = @ridge.extent()

// Every member, in the order of their names.
pub live standings = standings_in(@book)

fn standings_in(club: Book) -> List<Standing> {
  var all = club.members.map((id, member) => Standing {
    id,
    member,
    progress: progress_of(club, id),
    finished_on: finished_on(club, id),
  })

  locale.sort_by(edit all, standing => standing.member.name)
  all
}

pub fn standing_of(id: MemberId) -> Standing? {
  @standings.first_where(standing => standing.id == id)
}

// Changes the book, saves it, and tells the secretary what was done. It's made to the newest saved
// book, so it can't erase what another tab has just written.
pub fn change(summary: Str, make_change: pure fn(edit Book) fails Refusal) {
  @store.change(saved => make_change(edit saved.book))
  toasts.show(summary, kind: :success)
}
