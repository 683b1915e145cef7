// The first screen, which shows the whole club against the whole ridge.
import icons { Icon }
import ../charts/club_chart { ClubChart }
import ../club
import ../layout { Layout }
import ../rules/planner { Proposal, propose, shortlist }
import ../rules/span { Span }
import ../words
import ./certificate { Seal }
import ./first_steps { FirstSteps }

view Overview() at "/" in Layout {
  <title>{club.book.title}</title>
  <header>
    <hgroup>
      <h1>{club.book.title}</h1>
      if club.extent is some(whole) {
        <p>
          "{words.span_name(club.ridge, whole)} · {words.km(whole.length())} · "
          {club.book.outings.size.with_noun("outing", "outings")}
        </p>
      }
    </hgroup>
    if club.can_record {
      <a class="button primary screen-only" href="/outings/new">
        <Icon name={icons.plus}/>"Record an outing"
      </a>
    }
  </header>
  <FirstSteps/>
  if club.extent is some(whole) { <WhereNext whole={whole}/> }
  <Finishers/>
}

view WhereNext(whole: Span) {
  var chosen: Size = 0
  live picks = shortlist(propose(club.book, club.active_members), 3)
  live marked = @picks.get(@chosen) else @picks.first()

  <div class="card stack">
    if not @picks.is_empty() {
      <div class="row">
        <h2>"Where to walk next"</h2>
        <a class="end screen-only" href="/trips">"All day trips"</a>
      </div>
      <div class="picks">
        for index, pick in @picks key index {
          <Pick proposal={pick} is_chosen={pick == @marked} on.choose={@chosen = index}/>
        }
      </div>
    }
    <ClubChart whole={whole} proposal={@marked}/>
  </div>
}

view Pick(proposal: Proposal, is_chosen: Bool, on.choose) {
  trip = proposal.trip

  <button class="plain pick" aria-pressed={is_chosen} on.click={on.choose()}>
    <strong>{words.payoff(proposal)}</strong>
    <span>{words.route_name(club.ridge, trip.from, trip.to)}</span>
    <small>{words.effort(trip.effort)}</small>
  </button>
}

view Finishers() {
  live finishers =
    club.standings.filter_map(it => (try it.finished_on, it)).sorted_by(((date, _)) => date)

  if @finishers.is_empty() { return }
  <section>
    <h2>"Finishers"</h2>
    <ol class="finishers">
      for (date, standing) in @finishers key standing.id {
        <li class="card">
          <Seal/>
          <div>
            <a href="/members/{Int(standing.id)}">{standing.member.name}</a>
            <small>{words.date(date)}</small>
          </div>
        </li>
      }
    </ol>
  </section>
}
