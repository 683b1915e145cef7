// The first screen, which shows the whole club against the whole ridge.
import ../charts/club_chart { ClubChart }
import ../club
import ../layout { Layout }
import ../words

view Overview() at "/" in Layout {
  <title>{club.book.title}</title>
  <header>
    <hgroup>
      <h1>{club.book.title}</h1>
      if club.extent is some(whole) {
        <p>
          "{words.span_name(club.ridge, whole)} · {words.km(whole.length())} · "
          {club.book.outings.size.with_noun("outing", "outings")}
        </p>
      }
    </hgroup>
  </header>
  if club.extent is some(whole) { <div class="card"><ClubChart whole={whole}/></div> }
}
