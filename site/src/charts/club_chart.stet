// The ridge's profile, with each member's bar lined up under it.
import ../club
import ../rules/member { MemberId }
import ../rules/planner { Proposal }
import ../rules/span { Span }
import ../words
import ./geometry { across, width_of }
import ./profile { Profile }
import ./strip { Strip }

// A proposed trip is a band across the bars, so the gaps that it covers can be seen.
pub view ClubChart(whole: Span, proposal: Proposal?) {
  // The profile shows the gaps of whoever the pointer or the focus is on.
  var pointed_at: MemberId? = none
  live shown_gaps = club.standings.first_where(it => it.id == @pointed_at)?.progress.gaps else []
  live furthest_first = club.standings.sorted_by(standing => standing.progress.missing)

  <div class="club-chart">
    <ul class="legend">
      <li class="walked">"Walked"</li>
      <li class="missing">"Still to walk"</li>
      if proposal is not none { <li class="proposed">"Gained on the trip"</li> }
    </ul>
    <Profile
      class="ridge"
      ridge={club.ridge}
      whole={whole}
      gaps={@shown_gaps}
      label="The ridge's profile"
    />
    <ul class="walkers" aria-label="Each member's progress" on.pointerleave={@pointed_at = none}>
      for standing in @furthest_first {
        <li
          on.pointerenter={@pointed_at = standing.id}
          on.focusin={@pointed_at = standing.id}
          on.focusout={@pointed_at = none}
        >
          <a class="name" href="/members/{Int(standing.id)}">{standing.member.name}</a>
          <Strip
            whole={whole}
            gaps={standing.progress.gaps}
            marked={new_ridge_for(standing.id, proposal)}
          />
          if standing.progress.is_finished() {
            <span class="share finished">"Finished"</span>
          } else {
            <span class="share">
              "{standing.progress.percent()}% "
              <small>{words.gaps(standing.progress.gaps.size)}</small>
            </span>
          }
        </li>
      }
    </ul>
    if proposal?.trip.route is some(route) {
      <div class="overlay">
        <div
          class="band"
          style.left="{across(route.start, whole)}%"
          style.width="{width_of(route, whole)}%"
        ></div>
      </div>
    }
  </div>
}

fn new_ridge_for(member: MemberId, proposal: Proposal?) -> List<Span> {
  proposal?.gains.first_where(gain => gain.member == member)?.new_ridge else []
}
