// The days that the club means to walk, and where they'd leave everyone.
import icons { Icon }
import locale
import widgets/toasts
import ../changes
import ../club
import ../forms/day_form { DayForm }
import ../forms/fill_form { FillForm, Filled }
import ../forms/postpone_form { PostponeForm }
import ../layout { Layout }
import ../rules/planned_day { PlannedDay }
import ../words
import ./chat_notice { copy_with_climb_caveat, route_lines }
import ./day_card { DayCard }
import ./outlook { Outlooks }

view Programme() at "/programme" in Layout {
  var is_adding = false
  var editing: PlannedDay? = none
  var postponing: PlannedDay? = none
  var is_filling = false

  // The latest fill is reported for as long as the days are as it left them.
  var last_fill: (Filled, List<PlannedDay>)? = none

  <title>"Programme · {club.book.title}"</title>
  <header>
    <h1>"Programme"</h1>
    <div class="row screen-only">
      <button disabled={not club.has_counting_day} on.click={copy_programme()}>
        <Icon name={icons.clipboard_copy}/>"Copy the programme"
      </button>
      <button on.click={@is_filling = true}><Icon name={icons.calendar_range}/>"Fill dates"</button>
      <button class="primary" on.click={@is_adding = true}>
        <Icon name={icons.plus}/>"Add a day"
      </button>
    </div>
  </header>
  if @last_fill is some((filled, days)) and days == club.book.days { <FillReport filled={filled}/> }
  if club.forecast.days.is_empty() {
    <p class="empty">"No days are planned yet."</p>
  } else {
    <p class="muted">
      "Each day is set against the gaps that the outings and the earlier days would leave. {words.climb_caveat}"
    </p>
  }
  <ol class="days">
    for planned in club.forecast.days key planned.day.date {
      <DayCard
        planned={planned}
        on.edit={@editing = planned.day}
        on.postpone={@postponing = planned.day}
      />
    }
  </ol>
  <Outlooks/>
  if @is_filling {
    <FillForm on.filled={@last_fill = (value, club.book.days)} on.close={@is_filling = false}/>
  }
  if @is_adding { <DayForm on.close={@is_adding = false}/> }
  if @editing is some(day) {
    <DayForm key={day.date} before={day} on.close={@editing = none}/>
  }
  if @postponing is some(day) {
    <PostponeForm key={day.date} day={day} on.close={@postponing = none}/>
  }
}

view FillReport(filled: Filled) {
  if not filled.left_free.is_empty() {
    <p class="alert screen-only" role="status">
      if not filled.has_added { "No day was added. " }
      "Left free, as no trip would help anyone: {filled.left_free.map(words.date).join("; ")}."
    </p>
  } else if not filled.has_added {
    <p class="alert screen-only" role="status">
      "No day was added, as each of those dates has one."
    </p>
  }
}

action copy_programme() {
  skip if running

  // Another tab may have closed a trail that this one would announce.
  changes.catch_up()
  if not club.has_counting_day {
    toasts.show("No day counts any more, so nothing was copied.", kind: :error)
    return
  }

  var lines = List<Text>()
  for planned in club.forecast.counting_days() {
    lines.push(locale.date(planned.day.date, :full))
    lines.append(route_lines(planned.trip))
    lines.push("")
  }

  await copy_with_climb_caveat(lines)
}
