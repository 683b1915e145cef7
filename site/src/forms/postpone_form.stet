import time
import ../calendar
import ../changes
import ../rules/planned_day { PlannedDay }
import ../rules/refusal { Refusal }
import ../words
import ./form_dialog { FormDialog }

pub view PostponeForm(day: PlannedDay, on.close) {
  var new_date: time.Date? = day.date
  var refusal: Refusal? = none

  fn save() {
    postpone(day, @new_date else return) catch reason {
      @refusal = reason
      return
    }

    on.close()
  }

  <FormDialog
    title="Postpone {words.date(day.date)}"
    refusal={@refusal}
    on.save={save()}
    on.close={on.close()}
  >
    <label>"New date" <input type="date" required name="date" value={edit @new_date}/></label>
    <small>
      "Every later day moves by the same number of days. Earlier days stay where they are."
    </small>
  </FormDialog>
}

fn postpone(day: PlannedDay, new_date: time.Date) {
  today = calendar.today()
  changes.make("Postponed {words.date(day.date)} to {words.date(new_date)}.", book => {
    changes.check_unchanged(day, book.day_on(day.date))
    book.postpone_day(day.date, new_date, today)
  })
}
