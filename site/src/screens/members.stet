// The club's roll.
import fields
import icons { Icon }
import extra/data_table { column }
import ../charts/strip { Strip }
import ../club { Standing }
import ../forms/member_form { MemberForm }
import ../layout { Layout }
import ../rules/member { MemberId }
import ../words

data Row { id: Int, name: Text, walked: Int, gaps: Int, longest_day: Int, hardest_climb: Int }
Row is fields.Fields

fn row_for(standing: Standing) -> Row {
  Row {
    id: Int(standing.id),
    name: standing.member.name,
    walked: standing.progress.walked,
    gaps: standing.progress.gaps.size,
    longest_day: standing.member.longest_day,
    hardest_climb: standing.member.hardest_climb,
  }
}

view Members() at "/members" in Layout {
  var is_adding = false
  live columns = [
    column("name", "Name"),
    column("ridge", "Ridge", has_data: false),
    column("walked", "Walked", searchable: false),
    column("gaps", "Gaps", searchable: false),
    column("longest_day", "Longest day", cell_class: "wide-only", searchable: false),
    column("hardest_climb", "Most climb", cell_class: "wide-only", searchable: false),
  ]
  live table =
    data_table.table(club.standings.map(row_for), row => "{row.id}", @columns, default_sort: "name")

  <title>"Members · {club.book.title}"</title>
  <header>
    <h1>"Members"</h1>
    <button class="primary" on.click={@is_adding = true}>
      <Icon name={icons.user_plus}/>"Add a member"
    </button>
  </header>
  <data_table.Search table={@table} label="Find a member"/>
  <data_table.Table table={@table} label="Members" empty="There are no members yet.">
    view cell(row, field) {
      standing = club.standing_of(MemberId(row.id)) else return
      match field {
        "name" => <Name standing={standing}/>
        "ridge" => if club.extent is some(whole) {
          <Strip whole={whole} gaps={standing.progress.gaps}/>
        }
        "walked" => "{words.km(row.walked)}"
        "gaps" => "{row.gaps}"
        "longest_day" => "{words.km(row.longest_day)}"
        else => "{words.height(row.hardest_climb)}"
      }
    }
  </data_table.Table>
  if @table.page_count > 1 { <data_table.Footer table={@table}/> }
  if @is_adding { <MemberForm on.close={@is_adding = false}/> }
}

view Name(standing: Standing) {
  <a class="row-link" href="/members/{Int(standing.id)}">{standing.member.name}</a>
  if standing.progress.is_finished() { " " <span class="badge success">"Finisher"</span> }
  if standing.member.is_resting { " " <span class="badge">"Resting"</span> }
}
