// What the planner's answers have to be. None of this runs, and it calls none of the planner's
// code, so a slip there can't change both.
import ./book { Book }
import ./coverage { are_apart, is_covered, meters_inside }
import ./member { Member }
import ./planner { Aim, Gain, Proposal, Walker }
import ./span { Span }
import ./trip { Trip, is_day_trip }

// They have their limits from the book, and their gaps are the runs of ridge that they haven't
// walked.
pub spec fn is_as_in_book(walker: Walker, book: Book) -> Bool {
  book.members.get(walker.id) == walker.member and are_apart(walker.gaps) and every meter: Int {
    is_covered(walker.gaps, meter)
      == (book.ridge.includes(meter) and not book.has_walked(walker.id, meter))
  }
}

pub spec fn is_within_limits(trip: Trip, member: Member) -> Bool {
  trip.effort.distance <= member.longest_day and trip.effort.climb <= member.hardest_climb
}

pub spec fn needs_some_of(route: Span, walker: Walker) -> Bool {
  any gap in walker.gaps { gap.start < route.end and route.start < gap.end }
}

pub spec fn helps(trip: Trip, walker: Walker) -> Bool {
  is_within_limits(trip, walker.member) and needs_some_of(trip.route, walker)
}

pub spec fn is_too_hard(trip: Trip, walker: Walker) -> Bool {
  not is_within_limits(trip, walker.member) and needs_some_of(trip.route, walker)
}

pub spec fn gaps_inside(route: Span, gaps: [Span]) -> Int {
  gaps.count(gap => route.start <= gap.start and gap.end <= route.end)
}

pub spec fn gaps_around(route: Span, gaps: [Span]) -> Int {
  gaps.count(gap => gap.start < route.start and route.end < gap.end)
}

pub spec fn gaps_closed_by(trip: Trip, walkers: [Walker]) -> Int {
  walkers.sum(it => if is_within_limits(trip, it.member) {
    gaps_inside(trip.route, it.gaps)
  } else {
    0
  })
}

pub spec fn new_meters_on(trip: Trip, walkers: [Walker]) -> Int {
  walkers.sum(it => if is_within_limits(trip, it.member) {
    meters_inside(trip.route, it.gaps)
  } else {
    0
  })
}

// The new ridge is just what they're missing on the route, and has each meter once.
pub spec fn is_gain_of(gain: Gain, walker: Walker, route: Span) -> Bool {
  gain.member == walker.id
    and gain.gaps_closed == gaps_inside(route, walker.gaps)
    and gain.gaps_split == gaps_around(route, walker.gaps)
    and gain.is_finishing
      == (walker.gaps.size > 0 and every meter: Int {
        if is_covered(walker.gaps, meter) { route.covers(meter) }
      })
    and gain.new_ridge.sum(span => span.end - span.start) == meters_inside(route, walker.gaps)
    and every meter: Int {
      is_covered(gain.new_ridge, meter) == (is_covered(walker.gaps, meter) and route.covers(meter))
    }
}

// Everyone who needs some of the trip is listed once, either with their gain or as unable to come.
pub spec fn is_true_account(proposal: Proposal, walkers: [Walker]) -> Bool {
  trip = proposal.trip
  helped = walkers.filter(it => helps(trip, it))
  proposal.gains.size == helped.size
    and (every i, gain in proposal.gains { is_gain_of(gain, helped[i], trip.route) })
    and proposal.too_hard_for == walkers.filter(it => is_too_hard(trip, it)).map(it => it.id)
    and proposal.gaps_closed == gaps_closed_by(trip, walkers)
    and proposal.new_meters == new_meters_on(trip, walkers)
}

// The gain is true of the book itself, with no list of gaps in between.
pub spec fn is_true_of_book(gain: Gain, trip: Trip, book: Book) -> Bool {
  book.members.get(gain.member) is some(member)
    and is_within_limits(trip, member)
    and gain.is_finishing == book.has_walked_all_but(gain.member, trip.route)
    and every meter: Int {
      is_covered(gain.new_ridge, meter)
        == (trip.route.covers(meter) and not book.has_walked(gain.member, meter))
    }
}

// The aim decides first. Ties go to the other figure, then the shorter day, then the flatter one.
pub spec fn ranks_as_high(a: Trip, b: Trip, walkers: [Walker], aim: Aim) -> Bool {
  more_gaps = gaps_closed_by(a, walkers) - gaps_closed_by(b, walkers)
  more_ridge = new_meters_on(a, walkers) - new_meters_on(b, walkers)
  if aim == :most_new_ridge and more_ridge != 0 { return more_ridge > 0 }
  if more_gaps != 0 { return more_gaps > 0 }
  if more_ridge != 0 { return more_ridge > 0 }
  if a.effort.distance != b.effort.distance { return a.effort.distance < b.effort.distance }
  a.effort.climb <= b.effort.climb
}

// They can come on `trip`, and would get there all that they'd get on `other`.
pub spec fn serves_as_well(trip: Trip, other: Trip, walker: Walker) -> Bool {
  is_within_limits(trip, walker.member) and every meter: Int {
    if is_covered(walker.gaps, meter) and other.route.covers(meter) { trip.route.covers(meter) }
  }
}

// It's no longer than `other`, and nobody would lose by going on it instead.
pub spec fn gives_as_much(trip: Trip, other: Trip, walkers: [Walker]) -> Bool {
  trip.effort.distance <= other.effort.distance and every walker in walkers {
    if helps(other, walker) { serves_as_well(trip, other, walker) }
  }
}

pub spec fn helps_someone(trip: Trip, walkers: [Walker]) -> Bool {
  any walker in walkers { helps(trip, walker) }
}

pub spec fn is_best_first(proposals: [Proposal], walkers: [Walker], aim: Aim) -> Bool {
  every later in 0..proposals.size {
    every earlier in 0..later {
      ranks_as_high(proposals[earlier].trip, proposals[later].trip, walkers, aim)
    }
  }
}

pub spec fn has_none_outdone(proposals: [Proposal], walkers: [Walker]) -> Bool {
  every later in 0..proposals.size {
    every earlier in 0..later {
      not gives_as_much(proposals[earlier].trip, proposals[later].trip, walkers)
    }
  }
}

// The trip is proposed, or else one is that ranks as high and gives as much.
pub spec fn is_offered(trip: Trip, proposals: [Proposal], walkers: [Walker], aim: Aim) -> Bool {
  any it in proposals {
    ranks_as_high(it.trip, trip, walkers, aim) and gives_as_much(it.trip, trip, walkers)
  }
}

// Someone who's listed twice has the same limits both times.
pub spec fn same_id_means_same_member(walkers: [Walker]) -> Bool {
  every a in walkers {
    every b in walkers { a.id != b.id or a.member == b.member }
  }
}
