fn span(start: Position, end: Position) -> Span { Span { start, end } }

const ridge = span(0, 100)

expect gaps_in(ridge, []) == [ridge]
expect gaps_in(ridge, [span(50, 100), span(0, 50)]) == []
expect gaps_in(ridge, [span(0, 50), span(51, 100)]) == [span(50, 51)]

test "a short walk inside a long one doesn't reopen what the long one covered" {
  expect gaps_in(ridge, [span(10, 80), span(20, 30), span(10, 80)]) == [span(0, 10), span(80, 100)]
}

test "a walk that runs off the ridge counts only for the part that's on it" {
  expect gaps_in(ridge, [span(-20, 10), span(90, 120), span(130, 140)]) == [span(10, 90)]
}
