// Reads a list of waypoints that was copied from a spreadsheet, or typed with commas.
import unicode
import ../rules/ridge { Waypoint }
import ./entries { Altitude, RidgeKm, in_meters }

pub data Line { number: Int, text: Text }

// Blank lines are skipped, but they count in the numbering.
pub fn filled_lines(text: Str) -> List<Line> {
  var lines = List<Line>()
  for index, line in text.lines() {
    if not unicode.trim(line).is_empty() { lines.push(Line { number: index + 1, text: line }) }
  }

  lines
}

// Each filled line has a name, a distance in km and a height in meters, or it fails with that line.
pub fn read_waypoints(text: Str) -> List<Waypoint> {
  var waypoints = List<Waypoint>()
  for line in filled_lines(text) { waypoints.push(read_line(line.text) else fail line) }
  waypoints
}

fn read_line(line: Str) -> Waypoint? {
  separator = if line.has('\t') { "\t" } else { "," }
  cells = line.trim().split_text(separator).list().map(cell => unicode.trim(cell))
  [name, km, height] = cells else return none
  if name.is_empty() { return none }

  // A comma in a distance could be a decimal mark, so it isn't taken.
  Waypoint {
    name,
    position: in_meters(try RidgeKm.of(try km.to_float())),
    height: try read_height(height),
  }
}

// A spreadsheet may write a height as 1,915. Anywhere else, a comma could be a decimal mark.
fn read_height(cell: Str) -> Altitude? {
  meters = try cell.replace(",", "").to_int()
  if cell.has(',') and cell != meters.with_commas() { return none }
  Altitude.of(meters)
}

test "cells may be separated by tabs or by commas" {
  expect read_waypoints("천왕봉\t0\t1,915\r\n\n Jangteomok , 1.7, 1653\n") == [
    Waypoint { name: "천왕봉", position: 0, height: 1915 },
    Waypoint { name: "Jangteomok", position: 1700, height: 1653 },
  ]
}

test "a line that could be misread is refused" {
  for line in ["A, 1", "A, 1, 1,915", "A\t1,5\t900", ", 1, 900", "A, nan, 900", "A, 1, 90000"] {
    expect read_waypoints("Gate, 0, 500\n{line}") fails Line { number: 2, .. }
  }
}

test "a height with a decimal comma isn't read as ten times as high" {
  expect read_waypoints("Spring\t5\t850,5") fails Line { number: 1, .. }
}

test "a comma is taken only where it marks a height's thousands" (height: Altitude) {
  digits = "{height}"
  expect read_waypoints("A\t1\t{digits}")[0].height == height
  for at in 0..=digits.size {
    line = "A\t1\t{digits.first_bytes(at)},{digits[at..]}"
    if height >= 1000 and at == 1 {
      expect read_waypoints(line)[0].height == height
    } else {
      expect read_waypoints(line) fails Line { .. }
    }
  }
}
