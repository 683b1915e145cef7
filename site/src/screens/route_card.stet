// What a proposed trip and a planned day both show: the route, and who would gain from it.
import locale
import ../charts/profile { DayProfile }
import ../club
import ../rules/planner { Proposal }
import ../rules/ridge { TrailId }
import ../rules/trip { Trip }
import ../words

// The children are its buttons.
pub view RouteCard(
  trip: Trip,
  proposal: read Proposal?,
  heading: Str,
  detail: Str,
  lead: view(),
  notes: view(),
  children: view(),
) {
  <li class="card trip">
    <header>
      lead()
      <hgroup>
        <h2>{words.route_name(club.ridge, trip.from, trip.to)}</h2>
        <p>{words.access(club.ridge, trip)}</p>
        <Seasons id={trip.way_up}/>
        <Seasons id={trip.way_down}/>
      </hgroup>
      <div class="score">
        <strong>{heading}</strong>
        if not detail.is_empty() { <small>{detail}</small> }
      </div>
    </header>
    <div class="day">
      <DayProfile ridge={club.ridge} from={trip.from} to={trip.to}/>
      <dl class="effort">
        <div><dt>"Whole day"</dt><dd>{words.km(trip.effort.distance)}</dd></div>
        <div><dt>"Climb"</dt><dd>{words.height(trip.effort.climb)}</dd></div>
        <div><dt>"On the ridge"</dt><dd>{words.km(trip.route.length())}</dd></div>
      </dl>
    </div>
    <div class="people">
      if proposal is some(counted) { <Gains proposal={counted}/> }
      notes()
    </div>
    <footer class="row screen-only">children()</footer>
  </li>
}

view Gains(proposal: Proposal) {
  too_hard_for: List<Text> = club.standings.filter_map(it => {
    if proposal.too_hard_for.has(it.id) { it.member.name } else { none }
  })

  <ul class="gains">
    for standing in club.standings {
      gain = proposal.gains.first_where(it => it.member == standing.id) else continue
      <li>
        <a href="/members/{Int(standing.id)}">{standing.member.name}</a>
        " " <span class.finishes={gain.is_finishing}>{words.outcome(gain)}</span>
      </li>
    }
  </ul>
  if not too_hard_for.is_empty() {
    <p class="too-hard">"Too long or steep for {locale.list(too_hard_for)}."</p>
  }
}

view Seasons(id: TrailId) {
  if club.ridge.trails.get(id) is some(trail) and not trail.closed_seasons.is_empty() {
    <p class="seasons warning">"{trail.name} is shut {words.seasons(trail.closed_seasons)}."</p>
  }
}
