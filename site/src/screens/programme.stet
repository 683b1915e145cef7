// The days that the club means to walk, and where they'd leave everyone.
import icons { Icon }
import ../club
import ../forms/day_form { DayForm }
import ../layout { Layout }
import ../rules/planned_day { PlannedDay }
import ../words
import ./day_card { DayCard }
import ./outlook { Outlooks }

view Programme() at "/programme" in Layout {
  var is_adding = false
  var editing: PlannedDay? = none

  <title>"Programme · {club.book.title}"</title>
  <header>
    <h1>"Programme"</h1>
    <div class="row screen-only">
      <button class="primary" on.click={@is_adding = true}>
        <Icon name={icons.plus}/>"Add a day"
      </button>
    </div>
  </header>
  if club.forecast.days.is_empty() {
    <p class="empty">"No days are planned yet."</p>
  } else {
    <p class="muted">
      "Each day is set against the gaps that the outings and the earlier days would leave. {words.climb_caveat}"
    </p>
  }
  <ol class="days">
    for planned in club.forecast.days key planned.day.date {
      <DayCard planned={planned} on.edit={@editing = planned.day}/>
    }
  </ol>
  <Outlooks/>
  if @is_adding { <DayForm on.close={@is_adding = false}/> }
  if @editing is some(day) {
    <DayForm key={day.date} before={day} on.close={@editing = none}/>
  }
}
