// One proposed trip, and what it would do for each member.
import icons { Icon }
import ../club
import ../rules/planner { Proposal }
import ../words
import ./chat_notice { copy_with_climb_caveat, route_lines }
import ./route_card { RouteCard }

pub view TripCard(rank: Int, proposal: Proposal, on.plan) {
  trip = proposal.trip

  <RouteCard
    trip={trip}
    proposal={proposal}
    heading={words.payoff(proposal)}
    detail={words.new_ridge(proposal)}
  >
    view lead() { <span class="rank">"{rank}"</span> }
    <button on.click={copy_notice(proposal)}>
      <Icon name={icons.clipboard_copy}/>"Copy a notice"
    </button>
    <button on.click={on.plan()}><Icon name={icons.calendar_plus}/>"Plan this"</button>
    <a class="button" href="/outings/new?up={Int(trip.way_up)}&down={Int(trip.way_down)}">
      <Icon name={icons.footprints}/>"We walked this"
    </a>
  </RouteCard>
}

action copy_notice(proposal: Proposal) {
  skip if running

  var lines = route_lines(proposal.trip)
  for gain in proposal.gains {
    name = club.book.members.get(gain.member)?.name else ""
    lines.push("- {name} {words.outcome(gain)}")
  }

  await copy_with_climb_caveat(lines)
}
