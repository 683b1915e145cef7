// What the planner's answers have to be. None of this runs, and it calls none of the planner's
// code, so a slip there can't change both.
import ./coverage { is_covered }
import ./member { Member }
import ./planner { Gain, Proposal, Walker }
import ./span { Span }
import ./trip { Trip }

pub spec fn is_within_limits(trip: Trip, member: Member) -> Bool {
  trip.effort.distance <= member.longest_day and trip.effort.climb <= member.hardest_climb
}

pub spec fn needs_some_of(route: Span, walker: Walker) -> Bool {
  any gap in walker.gaps { gap.start < route.end and route.start < gap.end }
}

pub spec fn helps(trip: Trip, walker: Walker) -> Bool {
  is_within_limits(trip, walker.member) and needs_some_of(trip.route, walker)
}

pub spec fn is_too_hard(trip: Trip, walker: Walker) -> Bool {
  not is_within_limits(trip, walker.member) and needs_some_of(trip.route, walker)
}

pub spec fn gaps_inside(route: Span, gaps: [Span]) -> Int {
  gaps.count(gap => route.start <= gap.start and gap.end <= route.end)
}

pub spec fn meters_inside(route: Span, gaps: [Span]) -> Int {
  gaps.sum(gap => max(0, min(gap.end, route.end) - max(gap.start, route.start)))
}

pub spec fn gaps_closed_by(trip: Trip, walkers: [Walker]) -> Int {
  walkers.sum(it => if is_within_limits(trip, it.member) {
    gaps_inside(trip.route, it.gaps)
  } else {
    0
  })
}

pub spec fn new_meters_on(trip: Trip, walkers: [Walker]) -> Int {
  walkers.sum(it => if is_within_limits(trip, it.member) {
    meters_inside(trip.route, it.gaps)
  } else {
    0
  })
}

// The new ridge is just what they're missing on the route, and has each meter once.
pub spec fn is_gain_of(gain: Gain, walker: Walker, route: Span) -> Bool {
  gain.member == walker.id
    and gain.gaps_closed == gaps_inside(route, walker.gaps)
    and gain.new_ridge.sum(span => span.end - span.start) == meters_inside(route, walker.gaps)
    and every meter: Int {
      is_covered(gain.new_ridge, meter) == (is_covered(walker.gaps, meter) and route.covers(meter))
    }
}

// Everyone who needs some of the trip is listed once, either with their gain or as unable to come.
pub spec fn is_true_account(proposal: Proposal, walkers: [Walker]) -> Bool {
  trip = proposal.trip
  helped = walkers.filter(it => helps(trip, it))
  proposal.gains.size == helped.size
    and (every i, gain in proposal.gains { is_gain_of(gain, helped[i], trip.route) })
    and proposal.too_hard_for == walkers.filter(it => is_too_hard(trip, it)).map(it => it.id)
    and proposal.gaps_closed == gaps_closed_by(trip, walkers)
    and proposal.new_meters == new_meters_on(trip, walkers)
}
