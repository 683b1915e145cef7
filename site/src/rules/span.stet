// A piece of the ridge, measured in meters along it. Progress is kept in spans and not in lists of
// stretches, so it doesn't depend on where the waypoints in between happen to be.

// No walking route comes near 10,000 km.
pub const longest_ridge = 10_000_000

// It may be negative, so that a ridge can be extended back past the waypoint that it began at.
pub type Position = Int where -longest_ridge <= it <= longest_ridge

// A span has no direction.
pub data Span { start: Position, end: Position } where start < end

// Returns none if the two places are the same.
pub fn Span.between(a: Position, b: Position) -> Span? {
  claim (result is none) == (a == b)
  claim if result is some(span) { span.start == min(a, b) and span.end == max(a, b) }

  if a == b { none } else { Span { start: min(a, b), end: max(a, b) } }
}

pub fn Span.length(self) -> Int { @end - @start }

// Meter 0 is the one that runs from position 0 to position 1.
pub fn Span.covers(self, meter: Int) -> Bool { @start <= meter < @end }

pub fn Span.contains(self, other: Span) -> Bool { @start <= other.start and other.end <= @end }

// Whether some of `other` lies on each side of this span.
pub fn Span.splits(self, other: Span) -> Bool { other.start < @start and @end < other.end }

// The part that both have. Spans that only touch have none.
pub fn Span.overlap(self, other: Span) -> Span? {
  claim every meter: Int {
    (result is some(shared) and shared.covers(meter)) == (@covers(meter) and other.covers(meter))
  }

  (start, end) = (max(@start, other.start), min(@end, other.end))
  if start < end { Span { start, end } } else { none }
}

pub fn total_length(spans: [Span]) -> Int { spans.sum(span => span.length()) }

expect Span.between(700, 200) == Span { start: 200, end: 700 }
expect Span { start: 0, end: 5 }.overlap(Span { start: 3, end: 9 }) == Span { start: 3, end: 5 }
expect Span { start: 0, end: 5 }.overlap(Span { start: 5, end: 9 }) is none
