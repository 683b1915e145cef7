// The fields for a trail's closed seasons.
import icons { Icon }
import locale
import time
import ../rules/season { MonthDay, Season }

// Its day may be one that the month doesn't have, until it's saved.
pub data EndDraft { month: time.Month? = none, day: time.Day? = none }

pub data SeasonDraft { from: EndDraft = EndDraft {}, to: EndDraft = EndDraft {} }

pub fn SeasonDraft.of(season: Season) -> SeasonDraft {
  SeasonDraft {
    from: EndDraft { month: season.from.month, day: season.from.day },
    to: EndDraft { month: season.to.month, day: season.to.day },
  }
}

// It's none unless both ends are days of the year.
pub fn SeasonDraft.season(self) -> Season? {
  Season { from: try @from.month_day(), to: try @to.month_day() }
}

fn EndDraft.month_day(self) -> MonthDay? { MonthDay.of(try @month, try @day) }

pub view SeasonFields(edit seasons: List<SeasonDraft>) {
  <fieldset>
    <legend>"Closed every year"</legend>
    for index, _ in @seasons key index {
      name = "Season {index + 1}"
      <div class="season">
        <span>"From"</span>
        <EndFields label="{name}, first" end={edit @seasons[index].from}/>
        <span>"to"</span>
        <EndFields label="{name}, last" end={edit @seasons[index].to}/>
        <button
          type="button"
          class="ghost icon"
          aria-label="Remove season {index + 1}"
          on.click={_ = @seasons.remove(index)}
        >
          <Icon name={icons.x}/>
        </button>
      </div>
    }
    <button type="button" class="add" on.click={@seasons.push(SeasonDraft {})}>
      <Icon name={icons.plus}/>"Add a season"
    </button>
  </fieldset>
}

view EndFields(label: Str, edit end: EndDraft) {
  <select required aria-label="{label} month" value={edit @end.month}>
    <option value="">"Month"</option>
    for month in 1..=12 {
      <option value="{month}">{locale.month_name(month)}</option>
    }
  </select>
  <select required aria-label="{label} day" value={edit @end.day}>
    <option value="">"Day"</option>
    for day in 1..=31 { <option value="{day}">"{day}"</option> }
  </select>
}
