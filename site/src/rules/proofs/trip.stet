part of trip

// No two waypoints share a place, so there's only one order in which a walk can pass them.
proof fn passed_in_one_order(
  ridge: Ridge,
  start: Position,
  finish: Position,
  route: Span,
  passed: [Waypoint],
) {
  require route.start == min(start, finish) and route.end == max(start, finish)
  require every waypoint in passed {
    ridge.waypoints.values().has(waypoint) and route.start <= waypoint.position <= route.end
  }

  require every _, waypoint in ridge.waypoints {
    if route.start <= waypoint.position <= route.end { passed.has(waypoint) }
  }

  require every later in 0..passed.size {
    every earlier in 0..later {
      (passed[earlier].position - start).abs() < (passed[later].position - start).abs()
    }
  }

  claim identical(passed, passed_between(ridge, start, finish))

  between =
    ridge.waypoints.values().filter(it => min(start, finish) <= it.position <= max(start, finish))
  expected = passed_between(ridge, start, finish)
  prove every j in 0..between.size {
    every i in 0..j { between[i].position != between[j].position }
  }

  prove is_permutation(expected, between)
  prove every j in 0..expected.size {
    every i in 0..j { expected[i].position != expected[j].position }
  }

  prove every x in expected { route.start <= x.position <= route.end }
  prove every x in passed { expected.has(x) }
  prove every x in expected { passed.has(x) }
  same_members_sorted(
    passed,
    expected,
    (a, b) => (a.position - start).abs() < (b.position - start).abs(),
  )
}
