// The outings that a member came on, and what each one added.
import fields
import locale
import time
import extra/data_table { column }
import ../club
import ../rules/member { MemberId }
import ../rules/progress { HistoryLine, history_of }
import ../words

data Row { outing: Int, date: time.Date, walked: Text, ridge: Int, new_ridge: Int }
Row is fields.Fields

fn row_for(line: HistoryLine) -> Row {
  Row {
    outing: Int(line.outing),
    date: line.date,
    walked: words.span_name(club.ridge, line.credit),
    ridge: line.credit.length(),
    new_ridge: line.new_meters,
  }
}

pub view History(member: MemberId) {
  live rows = history_of(club.book, member).map(row_for)
  live columns = [
    column("date", "Date"),
    column("walked", "Walked", cell_class: "wrap"),
    column("ridge", "On the ridge"),
    column("new_ridge", "New to them"),
  ]
  live table = data_table.table(@rows, row => "{row.outing}", @columns, default_sort: "-date")

  <data_table.Table table={@table} label="Outings" empty="They haven't been on an outing yet.">
    view cell(row, field) {
      match field {
        "date" => <a class="row-link" href="/outings/{row.outing}">{locale.date(row.date)}</a>
        "walked" => "{row.walked}"
        "ridge" => "{words.km(row.ridge)}"
        else => if row.new_ridge > 0 {
          "{words.km(row.new_ridge)}"
        } else {
          <span class="muted">"Walked before"</span>
        }
      }
    }
  </data_table.Table>
  if @table.page_count > 1 { <data_table.Footer table={@table}/> }
}
