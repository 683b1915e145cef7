// What a new book still needs, in the order that it's easiest to add.
import icons { Icon }
import ../club

pub view FirstSteps() {
  live has_ridge = club.extent is not none
  live has_trails = club.ridge.trails.size >= 2
  live has_members = not club.book.members.is_empty()

  if @has_ridge and @has_trails and @has_members { return }
  <div class="card stack">
    <h2>"Set up your book"</h2>
    <ol>
      <Step to="/ridge" title="Add the waypoints" is_done={@has_ridge}>
        "The ridge's two ends, and the peaks and passes between them."
      </Step>
      <Step to="/ridge?show=trails" title="Add the side trails" is_done={@has_trails}>
        "Day trips are planned from one to another."
      </Step>
      <Step to="/members" title="Add the members" is_done={@has_members}>
        "Each with the distance and climb that they're comfortable with."
      </Step>
    </ol>
  </div>
}

view Step(to: Href, title: Str, is_done: Bool, children: view()) {
  <li class="step" class.done={is_done}>
    <Icon name={if is_done { icons.circle_check } else { icons.circle_dashed }}/>
    <div>
      <a href={to}>{title}</a>
      if is_done { <span class="sr-only">" (done)"</span> }
      <small>children()</small>
    </div>
  </li>
}
