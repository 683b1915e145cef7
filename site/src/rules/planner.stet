// Ranks day trips by what they'd do for the members who can manage them.
import ./book { Book }
import ./member { Member, MemberId }
import ./planner_spec {
  gaps_closed_by, helps, is_gain_of, is_true_account, is_within_limits, meters_inside,
  needs_some_of,
}
import ./progress { progress_of }
import ./span { Span, total_length }
import ./trip { Effort, Trip, trips_on }

// Someone to plan for.
pub data Walker { id: MemberId, member: Member, gaps: List<Span> }

// What a trip would give one member. A gap is closed only if all of it is walked.
pub data Gain { member: MemberId, gaps_closed: Int, new_ridge: List<Span> }

// `gains` are for those who are comfortable with the trip, and the totals count only them.
// `too_hard_for` has the others who need some of its ridge.
pub data Proposal {
  trip: Trip,
  gains: List<Gain>,
  gaps_closed: Int,
  new_meters: Int,
  too_hard_for: List<MemberId>,
}

pub type Aim = most_gaps | most_new_ridge

// The trips that would help any of these members, best first.
pub fn propose(book: Book, members: [MemberId], aim: Aim = :most_gaps) -> List<Proposal> {
  walkers = members.filter_map(id => {
    Walker { id, member: try book.members.get(id), gaps: progress_of(book, id).gaps }
  })

  longest = walkers.map(walker => walker.member.longest_day).max() else return []
  rank(trips_on(book.ridge, longest), walkers, aim)
}

// The first proposal, and then the best ones on other parts of the ridge.
pub fn shortlist(proposals: [Proposal], size: Size) -> List<Proposal> {
  var picks = List<Proposal>()
  for proposal in proposals {
    is_elsewhere = picks.all(pick => pick.trip.route.overlap(proposal.trip.route) is none)
    if picks.size < size and is_elsewhere { picks.push(proposal) }
  }

  picks
}

// The proposed trip that covers the most of one gap, in the shortest day.
pub fn best_trip_for(gap: Span, proposals: [Proposal]) -> Trip? {
  reaching = proposals.filter_map(it => (it.trip, try it.trip.route.overlap(gap)))
  reaching.min_by(((trip, covered)) => (-covered.length(), trip.effort.distance))?.0
}

spec fn has_most_gaps_first(proposals: [Proposal]) -> Bool {
  every later in 0..proposals.size {
    every earlier in 0..later {
      proposals[earlier].gaps_closed >= proposals[later].gaps_closed
    }
  }
}

fn rank(trips: [Trip], walkers: [Walker], aim: Aim) -> List<Proposal> {
  claim every proposal in result { is_true_account(proposal, walkers) }

  claim if aim == :most_gaps { has_most_gaps_first(result) }

  // No trip closes more gaps than the first one that's proposed.
  claim if aim == :most_gaps {
    every trip in trips {
      gaps_closed_by(trip, walkers) <= (result.first()?.gaps_closed else 0)
    }
  }

  // Nobody is listed for a day that's longer or steeper than they're comfortable with.
  claim every proposal in result {
    every gain in proposal.gains {
      any walker in walkers {
        walker.id == gain.member and is_within_limits(proposal.trip, walker.member)
      }
    }
  }

  var proposals = trips.map(trip => assess(trip, walkers))
  proposals.retain(proposal => not proposal.gains.is_empty())
  proposals.sort_by(proposal => sort_key(proposal, aim))
  prove if aim == :most_gaps { has_most_gaps_first(proposals) }

  without_outdone(proposals)
}

// A tie goes to the shorter day, and then to the flatter one.
fn sort_key(proposal: Proposal, aim: Aim) -> (Int, Int, Int, Int) {
  Effort { distance, climb } = proposal.trip.effort
  match aim {
    :most_gaps => (-proposal.gaps_closed, -proposal.new_meters, distance, climb)
    :most_new_ridge => (-proposal.new_meters, -proposal.gaps_closed, distance, climb)
  }
}

fn assess(trip: Trip, walkers: [Walker]) -> Proposal {
  claim result.trip == trip and is_true_account(result, walkers)
  claim result.gaps_closed >= 0
  claim if result.gains.is_empty() { result.gaps_closed == 0 }
  claim every gain in result.gains {
    any walker in walkers {
      walker.id == gain.member and is_within_limits(trip, walker.member)
    }
  }

  var proposal = Proposal { trip, gains: [], gaps_closed: 0, new_meters: 0, too_hard_for: [] }
  for walker in walkers {
    gain = gain_of(walker, trip.route)
    if gain.new_ridge.is_empty() { continue }
    if is_comfortable(walker.member, trip.effort) {
      proposal.gaps_closed += gain.gaps_closed
      proposal.new_meters += total_length(gain.new_ridge)
      proposal.gains.push(gain)
    } else {
      proposal.too_hard_for.push(walker.id)
    }
  }

  proposal
}

fn gain_of(walker: Walker, route: Span) -> Gain {
  claim is_gain_of(result, walker, route)
  claim result.new_ridge.is_empty() == not needs_some_of(route, walker)
  claim if result.new_ridge.is_empty() { result.gaps_closed == 0 }

  Gain {
    member: walker.id,
    gaps_closed: walker.gaps.count(gap => route.contains(gap)),
    new_ridge: walker.gaps.filter_map(gap => gap.overlap(route)),
  }
}

fn is_comfortable(member: Member, effort: Effort) -> Bool {
  effort.distance <= member.longest_day and effort.climb <= member.hardest_climb
}

// Drops each trip that's outdone by an earlier one, such as the same trip in its steeper direction.
fn without_outdone(proposals: [Proposal]) -> List<Proposal> {
  claim identical(result.first(), proposals.first())
  claim every proposal in result { proposals.has(proposal) }
  claim if has_most_gaps_first(proposals) { has_most_gaps_first(result) }

  var kept = List<Proposal>()
  for proposal in proposals {
    if not kept.any(better => outdoes(better, proposal)) { kept.push(proposal) }
  }

  kept
}

// Whether `better` gives everyone all that `worse` does, in a day that's no longer.
fn outdoes(better: Proposal, worse: Proposal) -> Bool {
  better.trip.effort.distance <= worse.trip.effort.distance and worse.gains.all(gain => {
    gain.new_ridge.all(span => better.trip.route.contains(span))
      and better.gains.any(other => other.member == gain.member)
  })
}
