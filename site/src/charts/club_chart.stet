// The ridge's profile, with each member's bar lined up under it.
import ../club
import ../rules/member { MemberId }
import ../rules/span { Span }
import ../words
import ./profile { Profile }
import ./strip { Strip }

pub view ClubChart(whole: Span) {
  // The profile shows the gaps of whoever the pointer or the focus is on.
  var pointed_at: MemberId? = none
  live shown_gaps = club.standings.first_where(it => it.id == @pointed_at)?.progress.gaps else []
  live furthest_first = club.standings.sorted_by(standing => standing.progress.missing)

  <div class="club-chart">
    <ul class="legend">
      <li class="walked">"Walked"</li>
      <li class="missing">"Still to walk"</li>
    </ul>
    <Profile
      class="ridge"
      ridge={club.ridge}
      whole={whole}
      gaps={@shown_gaps}
      label="The ridge's profile"
    />
    <ul class="walkers" aria-label="Each member's progress" on.pointerleave={@pointed_at = none}>
      for standing in @furthest_first {
        <li
          on.pointerenter={@pointed_at = standing.id}
          on.focusin={@pointed_at = standing.id}
          on.focusout={@pointed_at = none}
        >
          <a class="name" href="/members/{Int(standing.id)}">{standing.member.name}</a>
          <Strip whole={whole} gaps={standing.progress.gaps}/>
          if standing.progress.is_finished() {
            <span class="share finished">"Finished"</span>
          } else {
            <span class="share">
              "{standing.progress.percent()}% "
              <small>{words.gaps(standing.progress.gaps.size)}</small>
            </span>
          }
        </li>
      }
    </ul>
  </div>
}
