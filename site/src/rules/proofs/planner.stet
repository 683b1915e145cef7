part of planner

// The planner compares two proposals by their gains, and the spec does it by the members' gaps.
proof fn outdoes_means_gives_as_much(better: Proposal, worse: Proposal, walkers: [Walker]) {
  require same_id_means_same_member(walkers)
  require is_true_account(better, walkers) and is_true_account(worse, walkers)
  claim outdoes(better, worse) == gives_as_much(better.trip, worse.trip, walkers)

  gains_go_to_those_helped(worse, walkers)
  prove every walker in walkers {
    every gain in worse.gains {
      if helps(worse.trip, walker) and is_gain_of(gain, walker, worse.trip.route) {
        (gain.new_ridge.all(span => better.trip.route.contains(span))
            and better.gains.any(other => other.member == gain.member))
          == serves_as_well(better.trip, worse.trip, walker)
      }
    }
  } by {
    gain_is_kept(gain, walker, better, worse.trip, walkers)
  }
}

pub proof fn gains_go_to_those_helped(proposal: Proposal, walkers: [Walker]) {
  require is_true_account(proposal, walkers)
  claim every walker in walkers {
    if helps(proposal.trip, walker) {
      any gain in proposal.gains { is_gain_of(gain, walker, proposal.trip.route) }
    }
  }

  claim every gain in proposal.gains {
    any walker in walkers {
      helps(proposal.trip, walker) and is_gain_of(gain, walker, proposal.trip.route)
    }
  }
}

proof fn gain_is_kept(
  gain: Gain,
  walker: Walker,
  better: Proposal,
  worse: Trip,
  walkers: [Walker],
) {
  require same_id_means_same_member(walkers) and is_true_account(better, walkers)
  require any it in walkers { identical(it, walker) }
  require helps(worse, walker) and is_gain_of(gain, walker, worse.route)
  claim (gain.new_ridge.all(span => better.trip.route.contains(span))
      and better.gains.any(other => other.member == gain.member))
    == serves_as_well(better.trip, worse, walker)

  coverage.contains_each_meter(better.trip.route, gain.new_ridge)
  if walker.gaps.first_where(gap => gap.start < worse.route.end and worse.route.start < gap.end)
      is some(gap) {
    meter = max(gap.start, worse.route.start)
    prove is_covered(walker.gaps, meter) and worse.route.covers(meter)
  }
}

proof fn first_does_most(trip: Trip, proposals: [Proposal], walkers: [Walker], aim: Aim) {
  require is_best_first(proposals, walkers, aim)
  require every proposal in proposals { is_true_account(proposal, walkers) }
  require if helps_someone(trip, walkers) { is_offered(trip, proposals, walkers, aim) }
  claim match aim {
    :most_gaps => gaps_closed_by(trip, walkers) <= (proposals.first()?.gaps_closed else 0)
    :most_new_ridge => new_meters_on(trip, walkers) <= (proposals.first()?.new_meters else 0)
  }

  totals_come_from_those_helped(trip, walkers)
  if proposals.first() is some(first) { totals_come_from_those_helped(first.trip, walkers) }
}

proof fn totals_come_from_those_helped(trip: Trip, walkers: [Walker]) {
  claim gaps_closed_by(trip, walkers) >= 0 and new_meters_on(trip, walkers) >= 0
  claim helps_someone(trip, walkers)
    or (gaps_closed_by(trip, walkers) == 0 and new_meters_on(trip, walkers) == 0)
}

proof fn gains_agree_with_book(proposal: Proposal, walkers: [Walker], book: Book) {
  require is_day_trip(proposal.trip, book.ridge) and is_true_account(proposal, walkers)
  require every walker in walkers { is_as_in_book(walker, book) }
  claim every gain in proposal.gains {
    is_true_of_book(gain, proposal.trip, book)
      and any walker in walkers { walker.id == gain.member }
  }

  gains_go_to_those_helped(proposal, walkers)
}

// What's left of each gap before the route and after it.
spec fn gaps_left(route: Span, gaps: [Span]) -> [Span] {
  claim result.size == gaps.size - gaps_inside(route, gaps) + gaps_around(route, gaps)
  claim every meter: Int {
    is_covered(result, meter) == (is_covered(gaps, meter) and not route.covers(meter))
  }

  claim every part in result {
    any gap in gaps { part.end <= gap.end }
  }

  claim if are_apart(gaps) { are_apart(result) }

  Span { start, end } = gaps.last() else return []
  before: [Span] = if start < route.start {
    [Span { start, end: min(end, route.start) }]
  } else {
    []
  }

  after: [Span] = if route.end < end { [Span { start: max(start, route.end), end }] } else { [] }
  gaps_left(route, gaps[..gaps.size - 1]) + before + after
}
