// The log of every outing.
import fields
import icons { Icon }
import locale
import time
import extra/data_table { column }
import ../club
import ../layout { Layout }
import ../rules/outing { Outing, OutingId }
import ../words

// `part_way` counts those who joined late or went down early.
data Row {
  id: Int,
  date: time.Date,
  route: Text,
  note: Text,
  ridge: Int,
  party: Int,
  part_way: Int,
}

Row is fields.Fields

fn row_for(id: OutingId, outing: Outing) -> Row {
  route = outing.route(club.ridge)
  Row {
    id: Int(id),
    date: outing.date,
    route: words.route_name(club.ridge, outing.from, outing.to),
    note: outing.note,
    ridge: route?.length() else 0,
    party: outing.party.size,
    part_way: outing.party.count((member, _) => outing.credit(member, club.ridge) != route),
  }
}

view Outings() at "/outings" in Layout {
  live rows = club.book.outings.map(row_for)
  live columns = [
    column("date", "Date"),
    column("route", "Route", cell_class: "wrap", also_shows: ["note"]),
    column("ridge", "On the ridge", searchable: false),
    column("party", "Party", searchable: false),
  ]
  live table = data_table.table(@rows, row => "{row.id}", @columns, default_sort: "-date")

  <title>"Outings · {club.book.title}"</title>
  <header>
    <h1>"Outings"</h1>
    <a class="button primary" href="/outings/new"><Icon name={icons.plus}/>"Record an outing"</a>
  </header>
  <data_table.Search table={@table} label="Find an outing"/>
  <data_table.Table table={@table} label="Outings" empty="No outings have been recorded yet.">
    view cell(row, field) {
      match field {
        "date" => <a class="row-link" href="/outings/{row.id}">{locale.date(row.date)}</a>
        "route" => <div>{row.route} <div class="note muted">{row.note}</div></div>
        "ridge" => "{words.km(row.ridge)}"
        else => <div>
          "{row.party}"
          if row.part_way > 0 {
            <div class="note muted">"{row.part_way} part of the way"</div>
          }
        </div>
      }
    }
  </data_table.Table>
  if @table.page_count > 1 { <data_table.Footer table={@table}/> }
}
