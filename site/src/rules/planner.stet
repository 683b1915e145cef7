// Ranks day trips by what they'd do for the members who can manage them.
import ./book { Book, has_same_ridge }
import ./coverage {
  are_apart, closes_every_gap, is_covered, meters_inside, parts_inside, shared_meters,
}
import ./member { Member, MemberId }
import ./planner_spec {
  gaps_around, gaps_closed_by, gaps_inside, gives_as_much, has_none_outdone, helps, helps_someone,
  is_as_in_book, is_best_first, is_gain_of, is_offered, is_true_account, is_true_of_book,
  is_within_limits, needs_some_of, new_meters_on, ranks_as_high, same_id_means_same_member,
  serves_as_well,
}
import ./progress { progress_of }
import ./span { Span, total_length }
import ./trip { Effort, Trip, is_day_trip, trips_on }

part proofs/planner

// Someone to plan for.
pub data Walker { id: MemberId, member: Member, gaps: List<Span> }

// What a trip would give one member. A gap is closed only if all of it is walked, and it's split if
// some is left on both sides.
pub data Gain {
  member: MemberId,
  gaps_closed: Int,
  gaps_split: Int,
  new_ridge: List<Span>,
  is_finishing: Bool,
}

// `gains` are for those who are comfortable with the trip, and the totals count only them.
// `too_hard_for` has the others who need some of its ridge.
pub data Proposal {
  trip: Trip,
  gains: List<Gain>,
  gaps_closed: Int,
  new_meters: Int,
  too_hard_for: List<MemberId>,
}

pub type Aim = most_gaps | most_new_ridge

// The trips that would help any of these members, best first.
pub fn propose(book: Book, members: [MemberId], aim: Aim = :most_gaps) -> List<Proposal> {
  spec planned_for = walkers_in(book, members)
  claim every proposal in result {
    is_day_trip(proposal.trip, book.ridge)
      and helps_someone(proposal.trip, planned_for)
      and is_true_account(proposal, planned_for)
  }

  claim is_best_first(result, planned_for, aim) and has_none_outdone(result, planned_for)

  // No trip that would help someone is missed, even if it only shortens a gap.
  claim every trip: Trip {
    if is_day_trip(trip, book.ridge) and helps_someone(trip, planned_for) {
      is_offered(trip, result, planned_for, aim)
    }
  }

  // No trip on the ridge does more for the aim than the first one that's proposed.
  claim every trip: Trip {
    if is_day_trip(trip, book.ridge) {
      match aim {
        :most_gaps => gaps_closed_by(trip, planned_for) <= (result.first()?.gaps_closed else 0)
        :most_new_ridge => new_meters_on(trip, planned_for) <= (result.first()?.new_meters else 0)
      }
    }
  } by {
    first_does_most(trip, result, planned_for, aim)
  }

  // Nobody is listed who wasn't asked for, or for a day that's beyond their limits. Nobody is told
  // that ridge is new if they've walked it, or that the day finishes the ridge if it would leave
  // them a gap.
  claim every proposal in result {
    every gain in proposal.gains {
      members.has(gain.member) and is_true_of_book(gain, proposal.trip, book)
    }
  } by {
    gains_agree_with_book(proposal, planned_for, book)
  }

  walkers = walkers_in(book, members)
  longest = walkers.map(walker => walker.member.longest_day).max() else return []
  rank(trips_on(book.ridge, longest), walkers, aim)
}

// An id that isn't a member's is left out.
pub fn walkers_in(book: Book, members: [MemberId]) -> List<Walker> {
  claim result.map(walker => walker.id) == members.filter(id => book.members.has(id))
  claim every walker in result { is_as_in_book(walker, book) }

  var walkers = List<Walker>()
  for id in members {
    member = book.members.get(id) else continue
    walkers.push(Walker { id, member, gaps: progress_of(book, id).gaps })
  }

  walkers
}

// The first proposal, and then the best ones on other parts of the ridge.
pub fn shortlist(proposals: [Proposal], size: Size) -> List<Proposal> {
  claim result.size <= size and if size > 0 { result.first() == proposals.first() }
  claim every pick in result { proposals.has(pick) }
  claim every later in 0..result.size {
    every earlier in 0..later {
      shared_meters(result[earlier].trip.route, result[later].trip.route) == 0
    }
  }

  // While there's room, a proposal is passed over only for one on the same part of the ridge.
  claim result.size == size or every proposal in proposals {
    any pick in result { shared_meters(pick.trip.route, proposal.trip.route) > 0 }
  }

  var picks = List<Proposal>()
  for proposal in proposals {
    is_elsewhere = picks.all(pick => pick.trip.route.overlap(proposal.trip.route) is none)
    if picks.size < size and is_elsewhere { picks.push(proposal) }
  }

  picks
}

// The proposed trip that covers the most of one gap, in the shortest day.
pub fn best_trip_for(gap: Span, proposals: [Proposal]) -> Trip? {
  claim (result is none) == every it in proposals { shared_meters(it.trip.route, gap) == 0 }
  claim if result is some(best) {
    (any it in proposals { it.trip == best }) and every it in proposals {
      more = shared_meters(best.route, gap) - shared_meters(it.trip.route, gap)
      more > 0 or (more == 0 and best.effort.distance <= it.trip.effort.distance)
    }
  }

  reaching = proposals.filter_map(it => (it.trip, try it.trip.route.overlap(gap)))
  reaching.min_by(((trip, covered)) => (-covered.length(), trip.effort.distance))?.0
}

// A member's page goes by the proposals, which leave some trips out. Even so, no day on the ridge
// that's within their limits would cover more of a gap than the one that it names.
pub proof fn no_trip_beats_the_advice(book: Book, member: MemberId, gap: Span, trip: Trip) {
  require every meter: Int {
    if gap.covers(meter) { not book.has_walked(member, meter) }
  }

  require is_day_trip(trip, book.ridge) and shared_meters(trip.route, gap) > 0
  require book.members.get(member) is some(limits) and is_within_limits(trip, limits)
  claim if propose(book, [member]) returns proposals {
    best_trip_for(gap, proposals) is some(best)
      and shared_meters(best.route, gap) >= shared_meters(trip.route, gap)
  }

  if propose(book, [member]) returns proposals {
    walkers = walkers_in(book, [member])
    (first, last) = (max(gap.start, trip.route.start), min(gap.end, trip.route.end) - 1)
    prove gap.covers(first)
      and gap.covers(last)
      and book.ridge.includes(first)
      and book.ridge.includes(last)
    prove is_covered(walkers[0].gaps, first) and is_covered(walkers[0].gaps, last)
    prove helps(trip, walkers[0])
    prove is_offered(trip, proposals, walkers, :most_gaps)
    prove any it in proposals { it.trip.route.covers(first) and it.trip.route.covers(last) }
  }
}

// After a trip, a member has the gaps that they had, less those that it was said to close, plus
// those that it was said to split. The condition is what the book claims when it adds the outing.
pub proof fn promised_gaps_are_real(
  before: Book,
  after: Book,
  walker: Walker,
  route: Span,
  gain: Gain,
) {
  require is_as_in_book(walker, before) and is_gain_of(gain, walker, route)
  require has_same_ridge(before, after) and every meter: Int {
    after.has_walked(walker.id, meter)
      == (before.has_walked(walker.id, meter) or route.covers(meter))
  }

  claim progress_of(after, walker.id).gaps.size
    == progress_of(before, walker.id).gaps.size - gain.gaps_closed + gain.gaps_split

  coverage.same_meters_make_same_spans(progress_of(before, walker.id).gaps, walker.gaps)
  coverage.same_meters_make_same_spans(
    progress_of(after, walker.id).gaps,
    gaps_left(route, walker.gaps),
  )
}

pub fn rank(trips: [Trip], walkers: [Walker], aim: Aim) -> List<Proposal> {
  proved require same_id_means_same_member(walkers)
  claim every proposal in result {
    trips.has(proposal.trip)
      and helps_someone(proposal.trip, walkers)
      and is_true_account(proposal, walkers)
  }

  claim is_best_first(result, walkers, aim) and has_none_outdone(result, walkers)
  claim every trip in trips {
    if helps_someone(trip, walkers) { is_offered(trip, result, walkers, aim) }
  }

  var proposals = trips.map(trip => assess(trip, walkers))
  proposals.retain(proposal => not proposal.gains.is_empty())
  proposals.sort_by(proposal => sort_key(proposal, aim))
  prove every proposal in proposals { is_true_account(proposal, walkers) }
  prove every proposal in proposals {
    trips.has(proposal.trip) and helps_someone(proposal.trip, walkers)
  }

  prove is_best_first(proposals, walkers, aim)
  prove every trip in trips {
    if helps_someone(trip, walkers) {
      any it in proposals { it.trip == trip }
    }
  }

  // Each trip that an earlier one outdoes is dropped, such as the same trip in its steeper
  // direction.
  var kept = List<Proposal>()
  for at, proposal in proposals {
    invariant every it in kept {
      any earlier in 0..at { identical(it, proposals[earlier]) }
    }

    invariant is_best_first(kept, walkers, aim)
    invariant has_none_outdone(kept, walkers)
    invariant every done in 0..at { is_offered(proposals[done].trip, kept, walkers, aim) }

    prove every it in kept { ranks_as_high(it.trip, proposal.trip, walkers, aim) }
    prove every it in kept {
      outdoes(it, proposal) == gives_as_much(it.trip, proposal.trip, walkers)
    } by {
      outdoes_means_gives_as_much(it, proposal, walkers)
    }

    if not kept.any(better => outdoes(better, proposal)) { kept.push(proposal) }
  }

  kept
}

// A tie goes to the shorter day, and then to the flatter one.
fn sort_key(proposal: Proposal, aim: Aim) -> (Int, Int, Int, Int) {
  Effort { distance, climb } = proposal.trip.effort
  match aim {
    :most_gaps => (-proposal.gaps_closed, -proposal.new_meters, distance, climb)
    :most_new_ridge => (-proposal.new_meters, -proposal.gaps_closed, distance, climb)
  }
}

pub fn assess(trip: Trip, walkers: [Walker]) -> Proposal {
  claim result.trip == trip and is_true_account(result, walkers)
  claim result.gains.is_empty() == not helps_someone(trip, walkers)

  var proposal = Proposal { trip, gains: [], gaps_closed: 0, new_meters: 0, too_hard_for: [] }
  for walker in walkers {
    gain = gain_of(walker, trip.route)
    if gain.new_ridge.is_empty() { continue }
    if is_comfortable(walker.member, trip.effort) {
      proposal.gaps_closed += gain.gaps_closed
      proposal.new_meters += total_length(gain.new_ridge)
      proposal.gains.push(gain)
    } else {
      proposal.too_hard_for.push(walker.id)
    }
  }

  proposal
}

fn gain_of(walker: Walker, route: Span) -> Gain {
  claim is_gain_of(result, walker, route)
  claim result.new_ridge.is_empty() == not needs_some_of(route, walker)
  claim if result.new_ridge.is_empty() { result.gaps_closed == 0 }

  Gain {
    member: walker.id,
    gaps_closed: walker.gaps.count(gap => route.contains(gap)),
    gaps_split: walker.gaps.count(gap => route.splits(gap)),
    new_ridge: parts_inside(route, walker.gaps),
    is_finishing: closes_every_gap(route, walker.gaps),
  }
}

pub fn is_comfortable(member: Member, effort: Effort) -> Bool {
  effort.distance <= member.longest_day and effort.climb <= member.hardest_climb
}

// Whether `better` gives everyone all that `worse` does, in a day that's no longer.
fn outdoes(better: Proposal, worse: Proposal) -> Bool {
  better.trip.effort.distance <= worse.trip.effort.distance and worse.gains.all(gain => {
    gain.new_ridge.all(span => better.trip.route.contains(span))
      and better.gains.any(other => other.member == gain.member)
  })
}
