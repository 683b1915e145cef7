// One proposed trip, and what it would do for each member.
import icons { Icon }
import locale
import widgets/toasts
import ../charts/profile { DayProfile }
import ../club
import ../rules/member { MemberId }
import ../rules/planner { Gain, Proposal }
import ../rules/ridge { TrailId }
import ../rules/span { total_length }
import ../rules/trip { Trip }
import ../words

pub view TripCard(rank: Int, proposal: Proposal, on.plan) {
  trip = proposal.trip

  <Card
    trip={trip}
    proposal={proposal}
    heading={words.payoff(proposal)}
    detail={words.new_ridge(proposal)}
  >
    view lead() { <span class="rank">"{rank}"</span> }
    <button on.click={copy_notice(proposal)}>
      <Icon name={icons.clipboard_copy}/>"Copy a notice"
    </button>
    <button on.click={on.plan()}><Icon name={icons.calendar_plus}/>"Plan this"</button>
    <a class="button" href="/outings/new?up={Int(trip.way_up)}&down={Int(trip.way_down)}">
      <Icon name={icons.footprints}/>"We walked this"
    </a>
  </Card>
}

// What a proposed trip and a planned day both show. The children are its buttons.
pub view Card(
  trip: Trip,
  proposal: read Proposal?,
  heading: Str,
  detail: Str,
  lead: view(),
  notes: view(),
  children: view(),
) {
  <li class="card trip">
    <header>
      lead()
      <hgroup>
        <h2>{words.route_name(club.ridge, trip.from, trip.to)}</h2>
        <p>{access(trip)}</p>
        <Seasons id={trip.way_up}/>
        <Seasons id={trip.way_down}/>
      </hgroup>
      <div class="score">
        <strong>{heading}</strong>
        if not detail.is_empty() { <small>{detail}</small> }
      </div>
    </header>
    <div class="day">
      <DayProfile ridge={club.ridge} from={trip.from} to={trip.to}/>
      <dl class="effort">
        <div><dt>"Whole day"</dt><dd>{words.km(trip.effort.distance)}</dd></div>
        <div><dt>"Climb"</dt><dd>{words.height(trip.effort.climb)}</dd></div>
        <div><dt>"On the ridge"</dt><dd>{words.km(trip.route.length())}</dd></div>
      </dl>
    </div>
    <div class="people">
      if proposal is some(counted) { <Gains proposal={counted}/> }
      notes()
    </div>
    <footer class="row screen-only">children()</footer>
  </li>
}

view Gains(proposal: Proposal) {
  roll = club.standings.map(it => it.id)
  too_hard_for = roll.filter(member => proposal.too_hard_for.has(member))

  <ul class="gains">
    for member in roll {
      gain = proposal.gains.first_where(it => it.member == member) else continue
      <li>
        <a href="/members/{Int(member)}">{name_of(member)}</a>
        " " <span class.finishes={gain.is_finishing}>{describe(gain)}</span>
      </li>
    }
  </ul>
  if not too_hard_for.is_empty() {
    <p class="too-hard">"Too long or steep for {locale.list(too_hard_for.map(name_of))}."</p>
  }
}

view Seasons(id: TrailId) {
  if club.ridge.trails.get(id) is some(trail) and not trail.closed_seasons.is_empty() {
    <p class="seasons warning">"{trail.name} is shut {words.seasons(trail.closed_seasons)}."</p>
  }
}

fn name_of(member: MemberId) -> Text { club.book.members.get(member)?.name else "" }

fn access(trip: Trip) -> Text {
  "Start at {trail_name(trip.way_up)}, finish at {trail_name(trip.way_down)}"
}

fn trail_name(id: TrailId) -> Text {
  trail = club.ridge.trails.get(id) else return ""
  if trail.length == 0 { trail.name } else { "{trail.name} ({words.km(trail.length)} side trail)" }
}

fn describe(gain: Gain) -> Text {
  outcome = if gain.is_finishing {
    "finishes the ridge"
  } else if gain.gaps_closed > 0 {
    "closes {words.gaps(gain.gaps_closed)}"
  } else if gain.gaps_split > 0 {
    "splits {words.gaps(gain.gaps_split)}"
  } else {
    "shortens {words.gaps(gain.new_ridge.size)}"
  }

  "{outcome}, {words.km(total_length(gain.new_ridge))}"
}

// The notice is for pasting into the club's group chat.
action copy_notice(proposal: Proposal) {
  skip if running

  var lines = notice_lines(proposal.trip)
  for gain in proposal.gains { lines.push("- {name_of(gain.member)} {describe(gain)}") }
  await copy_for_chat(lines)
}

pub fn notice_lines(trip: Trip) -> List<Text> {
  [words.route_name(club.ridge, trip.from, trip.to), access(trip), words.effort(trip.effort)]
}

pub fn copy_for_chat(take lines: List<Text>) {
  lines.push(words.climb_caveat)
  if await Clipboard.write(lines.join("\n")) {
    toasts.show("Copied. Paste it into the club's chat.")
  } else {
    toasts.show("This browser wouldn't copy it.", kind: :error)
  }
}
