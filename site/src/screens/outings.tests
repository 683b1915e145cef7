import test_tabs { becomes_true, css }
import ../page_helpers { open_with }
import ../rules/book_helpers { today, walk }
import ../rules/club_ids { ann, bo, gate, pine, saddle, saddle_path, summit }
import ../rules/outing { Attendance }
import ../rules/small_club { small_club }

with test_tabs

test "the log has the newest outing first, with its ridge but not its side trails" {
  var book = small_club()
  var later = Outing { ..walk(saddle, gate, [ann], day: 9), way_up: saddle_path, note: "Fog" }
  later.party[bo] = Attendance { left_at: pine }
  book.add_outing(walk(pine, summit, [ann], day: 2), today)
  book.add_outing(later, today)
  tab = open_with(book, "/outings")
  expect tab.texts(css("tbody tr")) == [
    "May 9, 2026 Saddle → Gate Fog 12.0 km 2 1 part of the way",
    "May 2, 2026 Pine → Summit 3.0 km 1",
  ]
  tab.type("Find an outing", "fog")
  expect becomes_true(2s, () => tab.texts(css("tbody tr")).size == 1)
}
