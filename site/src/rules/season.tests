import ./book_helpers { season }

fn days_shut(closed: Season, year: time.Year) -> List<Text> {
  time.Date { year, month: 1, day: 1 }.through(time.Date { year, month: 12, day: 31 })
    .filter(date => closed.covers(date))
    .map(date => "{date.month}/{date.day}")
}

test "a season includes both its ends, and may cross New Year" {
  expect days_shut(season((4, 29), (5, 2)), 2027) == ["4/29", "4/30", "5/1", "5/2"]
  expect days_shut(season((12, 30), (1, 2)), 2027) == ["1/1", "1/2", "12/30", "12/31"]
  expect days_shut(season((7, 1), (7, 1)), 2027) == ["7/1"]
  expect days_shut(season((7, 2), (7, 1)), 2027).size == 365
}

test "February 29 doesn't stand for another day in a year that lacks it" {
  expect days_shut(season((2, 29), (2, 29)), 2028) == ["2/29"]
  expect days_shut(season((2, 29), (2, 29)), 2027) == []
  expect days_shut(season((2, 28), (2, 29)), 2027) == ["2/28"]
  expect days_shut(season((2, 29), (3, 1)), 2027) == ["3/1"]
}

test "a season's ends can be just the days of a leap year" {
  for month in 0..=13 {
    for day in 0..=32 {
      expect (MonthDay.of(month, day) is none) == (time.Date.of(2028, month, day) is none)
    }
  }
}
