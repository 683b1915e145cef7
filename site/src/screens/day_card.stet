// One planned day, and what it would do for each member.
import icons { Icon }
import locale
import ../calendar
import ../club
import ../rules/forecast { ForecastDay }
import ../words
import ./route_card { RouteCard }

pub view DayCard(planned: ForecastDay, on.edit, on.postpone) {
  day = planned.day
  away = club.standings.filter(it => day.away.has(it.id)).map(it => it.member.name)
  (heading, detail) = match planned.prospect {
    :not_recorded => ("Not recorded", "Its date has passed, so it doesn't count.")
    :shut(trails) => ("Shut", "{words.are_shut(trails)}, so it doesn't count.")
    :counts(proposal) if proposal.gains.is_empty() => ("Adds no new ridge", "")
    :counts(proposal) => (words.payoff(proposal), words.new_ridge(proposal))
  }

  <RouteCard
    trip={planned.trip}
    proposal={if planned.prospect is :counts(proposal) { proposal } else { none }}
    heading={heading}
    detail={detail}
  >
    view lead() {
      <strong class="date">{locale.date(day.date, :full)}</strong>
    }
    view notes() {
      if not away.is_empty() { <p class="away muted">"Away: {locale.list(away)}."</p> }
    }
    <button aria-label="Edit {words.date(day.date)}" on.click={on.edit()}>
      <Icon name={icons.pencil}/>"Edit"
    </button>
    <button aria-label="Postpone {words.date(day.date)}" on.click={on.postpone()}>
      <Icon name={icons.calendar_clock}/>"Postpone"
    </button>
    if not calendar.current_date < day.date {
      <a class="button" href="/outings/planned/{day.date}">
        <Icon name={icons.footprints}/>"We walked this"
      </a>
    }
  </RouteCard>
}
