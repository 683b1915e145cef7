// Where an outing is recorded, or corrected later.
import locale
import router
import time
import widgets/toasts
import ../calendar
import ../changes
import ../club
import ../forms/outing_draft { OutingDraft }
import ../forms/party_fields { PartyFields }
import ../forms/refusal_alert { RefusalAlert }
import ../forms/route_fields { RouteFields }
import ../history
import ../layout { Layout, Missing }
import ../rules/member { MemberId }
import ../rules/outing { Outing, OutingId }
import ../rules/planned_day { PlannedDay }
import ../rules/recording { record_day }
import ../rules/refusal { Refusal }
import ../rules/ridge { TrailId }
import ./first_steps { FirstSteps }

// A planned day is as it was when the form opened, since that's the one that may be removed.
type FormKind = new | planned(day: PlannedDay) | saved(id: OutingId)

fn FormKind.title(self) -> Literal {
  match self {
    :new => "Record an outing"
    :planned(_) => "Record a planned day"
    :saved(_) => "Correct an outing"
  }
}

fn FormKind.cancel_address(self) -> Href {
  if self is :planned(_) { "/programme" } else { "/outings" }
}

fn FormKind.outing_id(self) -> OutingId? {
  if self is :saved(id) { id } else { none }
}

fn FormKind.away(self) -> List<MemberId> {
  if self is :planned(day) { day.away } else { [] }
}

// A proposed trip fills in the route by its two trails. Who really came is left to be ticked.
view NewOuting(up: Int? = none, down: Int? = none) at "/outings/new" in Layout {
  var date = calendar.today()
  live start =
    OutingDraft.between(up.map(id => TrailId(id)), down.map(id => TrailId(id)), @date, club.ridge)

  if club.can_record {
    <OutingForm kind={:new} start={@start}/>
  } else {
    <FirstSteps/>
  }
}

view PlannedOuting(date: time.Date) at "/outings/planned/{date}" in Layout {
  var planned = club.book.day_on(date)

  match @planned {
    some(day) if club.can_record => <OutingForm
      kind={:planned(day)}
      start={OutingDraft.between(day.way_up, day.way_down, day.date, club.ridge)}
    />
    some(_) => <FirstSteps/>
    none => <Missing/>
  }
}

view SavedOuting(id: Int) at "/outings/{id}" in Layout {
  match club.book.outings.get(OutingId(id)) {
    some(outing) => <OutingForm kind={:saved(OutingId(id))} start={OutingDraft.of(outing)}/>
    none => <Missing/>
  }
}

view OutingForm(kind: FormKind, start: OutingDraft) {
  var before = start
  var draft = start
  var refusal: Refusal? = none

  // This screen stays until the next one's code has come, which is slow on a poor connection.
  var is_saved = false

  task protect_entries {
    run while @draft != @before and not @is_saved

    history.set_held(true)
    on_exit(() => history.set_held(false))
    await router.ask_before_leaving("Leave without saving this outing?")
  }

  // The form follows Undo and other tabs only while nothing has been entered in it.
  task follow_saved_outing {
    restart on start

    if @draft == @before { (@before, @draft) = (start, start) }
  }

  fn save() {
    if @is_saved { return }
    save_outing(kind, @before, @draft.outing() else return) catch reason {
      @refusal = reason
      return
    }

    @is_saved = true
    router.replace("/outings")
  }

  fn remove(id: OutingId) {
    remove_outing(id, @before) catch reason {
      @refusal = reason
      return
    }

    router.replace("/outings")
  }

  <title>"{kind.title()} · {club.book.title}"</title>
  <header><h1>{kind.title()}</h1></header>
  if @is_saved {
    <p role="status">"Opening " <a href="/outings">"the outings"</a> "…"</p>
    return
  }

  if kind is :planned(day) and club.book.day_on(day.date) != day {
    <p class="alert warning" role="status">
      "This day has changed or gone since the form was opened, so it can't be saved. Cancel, and look for it on the programme."
    </p>
  }
  <form on.submit={save()} on.change={@refusal = none}>
    <div class="card stack">
      <div class="pair">
        <label>"Date" <input type="date" required value={edit @draft.date}/></label>
        <label>
          "Note" <input placeholder="The weather, the flowers, the lunch" value={edit @draft.note}/>
        </label>
      </div>
      <RouteFields draft={edit @draft}/>
    </div>
    <div class="card stack">
      <PartyFields draft={edit @draft} outing_id={kind.outing_id()} away={kind.away()}/>
    </div>
    <RefusalAlert refusal={@refusal}/>
    <footer>
      if kind is :saved(id) {
        <button type="button" class="ghost danger" on.click={remove(id)}>
          "Remove this outing"
        </button>
      }
      <a class="button" href={kind.cancel_address()}>"Cancel"</a>
      <button class="primary">"Save the outing"</button>
    </footer>
  </form>
}

fn save_outing(kind: FormKind, before: OutingDraft, outing: Outing) {
  unfinished = club.standings.filter(it => not it.progress.is_finished()).map(it => it.id)
  (today, summary) = (calendar.today(), "Saved the outing of {locale.date(outing.date)}.")
  match kind {
    :new => changes.make(summary, book => book.add_outing(outing, today))
    :planned(day) => changes.make(summary, book => record_day(edit book, day, outing, today))
    :saved(id) => changes.make(summary, book => {
      changes.check_unchanged(before, book.outings.get(id).map(OutingDraft.of))
      book.correct_outing(id, outing, today)
    })
  }

  finishers = club.standings.filter(it => it.progress.is_finished() and unfinished.has(it.id))
  if not finishers.is_empty() {
    names = locale.list(finishers.map(standing => standing.member.name))
    verb = if finishers.size == 1 { "has" } else { "have" }
    toasts.show("{names} {verb} finished the ridge!", kind: :success, duration: 12s)
  }
}

fn remove_outing(id: OutingId, before: OutingDraft) {
  changes.make("Removed the outing.", book => {
    changes.check_unchanged(before, book.outings.get(id).map(OutingDraft.of))
    book.remove_outing(id)
  })
}
