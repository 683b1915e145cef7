import time
import ../calendar
import ../changes
import ../club
import ../rules/filling { DateCount, Dates, WeeksApart, fill }
import ../rules/refusal { Refusal }
import ../words
import ./form_dialog { FormDialog }

pub data Filled { has_added: Bool, left_free: List<time.Date> }

pub view FillForm(on.filled: Filled, on.close) {
  var first: time.Date? = none
  var weeks_apart: WeeksApart? = 4
  var count: DateCount? = 6
  var refusal: Refusal? = none

  fn save() {
    dates = Dates {
      first: @first else return,
      weeks_apart: @weeks_apart else return,
      count: @count else return,
    }

    filled = save_fill(dates) catch reason {
      @refusal = reason
      return
    }

    on.filled(filled)
    on.close()
  }

  <FormDialog title="Fill dates" refusal={@refusal} on.save={save()} on.close={on.close()}>
    <label>"First date" <input type="date" required name="first" value={edit @first}/></label>
    <div class="pair">
      <label>
        "Weeks apart" <input required inputmode="numeric" name="weeks" value={edit @weeks_apart}/>
      </label>
      <label>
        "Number of dates" <input required inputmode="numeric" name="count" value={edit @count}/>
      </label>
    </div>
    <small>
      "Each free date gets the trip that closes the most gaps, on trails that aren't shut then. Days that are already planned stay as they are."
    </small>
  </FormDialog>
}

type NothingAdded {}

// A fill that adds no day is called off, so that it doesn't leave Undo an empty step.
fn save_fill(dates: Dates) -> Filled {
  today = calendar.today()
  var has_added = true
  changes.make("Filled the dates from {words.date(dates.first)}.", book => {
    had = book.days.size
    fill(edit book, dates, today)
    if book.days.size == had { fail NothingAdded {} }
  }) catch NothingAdded(_) {
    has_added = false
  }

  Filled { has_added, left_free: dates.list().filter(date => club.book.day_on(date) is none) }
}
