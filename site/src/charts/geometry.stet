// Where things go in a drawing of the ridge. Both directions run from 0 to 100, so the same numbers
// serve as an SVG's coordinates and as percentages in a style.
import ../rules/ridge { Waypoint }
import ../rules/span { Span }

pub fn across(position: Int, whole: Span) -> F64 {
  F64(position - whole.start) * 100.0 / F64(whole.length())
}

pub fn width_of(span: Span, whole: Span) -> F64 { F64(span.length()) * 100.0 / F64(whole.length()) }

// The part of the ridge that a profile shows, and the heights at its bottom and top edges. A
// reversed frame has the far end on the left.
pub data Frame { whole: Span, floor: Int, ceiling: Int, is_reversed: Bool } where floor < ceiling

// Some ground is left under the lowest pass, so that its color can be seen.
pub fn Frame.around(whole: Span, waypoints: [Waypoint], is_reversed: Bool = false) -> Frame {
  heights = waypoints.map(waypoint => waypoint.height)
  (lowest, highest) = (heights.min() else 0, heights.max() else 0)
  Frame { whole, floor: lowest - max((highest - lowest) / 4, 100), ceiling: highest, is_reversed }
}

pub fn Frame.x(self, waypoint: Waypoint) -> F64 {
  share = across(waypoint.position, @whole)
  if @is_reversed { 100.0 - share } else { share }
}

pub fn Frame.y(self, waypoint: Waypoint) -> F64 {
  F64(@ceiling - waypoint.height) * 100.0 / F64(@ceiling - @floor)
}

// The points of an SVG line over these waypoints.
pub fn Frame.skyline(self, waypoints: [Waypoint]) -> Text {
  waypoints.map(waypoint => "{@x(waypoint).to_fixed(2)},{@y(waypoint).to_fixed(2)}").join(" ")
}

// The points of the shape under that line.
pub fn Frame.ground(self, waypoints: [Waypoint]) -> Text {
  first = waypoints.first() else return ""
  last = waypoints.last() else return ""
  "{@x(first).to_fixed(2)},100 {@skyline(waypoints)} {@x(last).to_fixed(2)},100"
}

// Chooses waypoints whose names have room, if each is `spacing` wide. The ends come first, and then
// the highest.
pub fn Frame.landmarks(self, waypoints: [Waypoint], spacing: F64) -> List<Waypoint> {
  by_rank = waypoints.sorted_by(it => (@whole.start < it.position < @whole.end, -it.height))
  var chosen = List<Waypoint>()
  for waypoint in by_rank {
    middle = @middle_of_name(waypoint, spacing)
    if chosen.all(other => (@middle_of_name(other, spacing) - middle).abs() >= spacing) {
      chosen.push(waypoint)
    }
  }

  chosen.sorted_by(waypoint => waypoint.position)
}

// A name at either end is drawn inward from its waypoint.
fn Frame.middle_of_name(self, waypoint: Waypoint, width: F64) -> F64 {
  min(max(@x(waypoint), width / 2.0), 100.0 - width / 2.0)
}

test "the ends are named, and then the highest peaks that have room" {
  waypoints = [(0, 100), (20, 900), (40, 500), (50, 800), (75, 300), (100, 200)].map(
    ((position, height)) => Waypoint { name: "", position, height }
  )
  frame = Frame.around(Span { start: 0, end: 100 }, waypoints)
  expect frame.landmarks(waypoints, 14.0).map(waypoint => waypoint.position) == [0, 50, 75, 100]
  expect frame.ground(waypoints[..2]) == "0.00,100 0.00,80.00 20.00,0.00 20.00,100"
}
