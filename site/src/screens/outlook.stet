// Where the programme would leave the members.
import ../club { Standing }
import ../rules/span { total_length }
import ../words

// It's none for a finisher or someone who's resting, and for everyone until a day counts.
pub fn outlook_of(standing: Standing) -> Text? {
  if not club.has_counting_day or standing.progress.is_finished() { return none }
  gaps = (try club.forecast.walkers.first_where(it => it.id == standing.id)).gaps
  match club.forecast.finish_of(standing.id) {
    some(date) => "Would finish on {words.date(date)}"
    none => "Would be left with {words.gaps(gaps.size)}, {words.km(total_length(gaps))}"
  }
}

pub view Outlooks() {
  live outlooks = club.standings.filter_map(it => (it.id, it.member.name, try outlook_of(it)))

  if @outlooks.is_empty() { return }
  <section>
    <h2>"If it all goes to plan"</h2>
    <ul class="outlooks">
      for (id, name, outlook) in @outlooks key id {
        <li><a href="/members/{Int(id)}">{name}</a> " " <span>{outlook}</span></li>
      }
    </ul>
  </section>
}
