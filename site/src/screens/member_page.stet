// One member's page of the book.
import icons { Icon }
import router
import ../charts/profile { Profile }
import ../club { Standing }
import ../forms/member_form { MemberForm }
import ../layout { Layout, Missing }
import ../rules/member { MemberId }
import ../rules/planner { best_trip_for, propose }
import ../rules/span { Span }
import ../rules/trip { Trip, has_trip_over }
import ../words
import ./certificate { Certificate }
import ./member_history { History }
import ./outlook { outlook_of }

view MemberPage(id: Int) at "/members/{id}" in Layout {
  if club.standing_of(MemberId(id)) is some(standing) {
    <Details standing={standing}/>
  } else {
    <Missing/>
  }
}

view Details(standing: Standing) {
  var is_editing = false
  live proposals = propose(club.book, [standing.id])

  member = standing.member

  <title>"{member.name} · {club.book.title}"</title>
  <header>
    <hgroup>
      <h1>{member.name}</h1>
      <p>
        "Comfortable with {words.km(member.longest_day)} and {words.height(member.hardest_climb)} of climb"
        if member.is_resting { " · Resting" }
      </p>
    </hgroup>
    <div class="row screen-only">
      <button on.click={Window.print()}><Icon name={icons.printer}/>"Print"</button>
      <button on.click={@is_editing = true}><Icon name={icons.pencil}/>"Edit"</button>
    </div>
  </header>
  if standing.finished_on is some(date) {
    <Certificate name={member.name} finished_on={date}/>
  }
  if club.extent is some(whole) { <Summary standing={standing} whole={whole}/> }
  if outlook_of(standing) is some(outlook) {
    <p class="outlook alert">
      <span>"{outlook}, if " <a href="/programme">"the programme"</a> " goes to plan."</span>
    </p>
  }
  if not standing.progress.gaps.is_empty() {
    <section>
      <header>
        <h2>"Still to walk"</h2>
        <a class="screen-only" href="/trips?who={Int(standing.id)}">"See all their day trips"</a>
      </header>
      <ol class="gaps">
        for gap in standing.progress.gaps key gap.start {
          <Gap gap={gap} trip={best_trip_for(gap, @proposals)}/>
        }
      </ol>
    </section>
  }
  <section>
    <h2>"Outings"</h2>
    <History member={standing.id}/>
  </section>
  if @is_editing {
    <MemberForm
      id={standing.id}
      on.close={@is_editing = false}
      on.removed={router.replace("/members")}
    />
  }
}

view Summary(standing: Standing, whole: Span) {
  progress = standing.progress

  <div class="card stack">
    <dl class="stats">
      <div><dt>"Walked"</dt><dd>{words.km(progress.walked)}</dd></div>
      <div><dt>"Of the ridge"</dt><dd>"{progress.percent()}%"</dd></div>
      <div><dt>"Still to walk"</dt><dd>{words.km(progress.missing)}</dd></div>
      <div><dt>"Gaps"</dt><dd>"{progress.gaps.size}"</dd></div>
    </dl>
    <Profile
      ridge={club.ridge}
      whole={whole}
      gaps={progress.gaps}
      label="The ridge, with {words.gaps(progress.gaps.size)}"
    />
  </div>
}

view Gap(gap: Span, trip: Trip?) {
  <li class="card">
    <h3>
      {words.span_name(club.ridge, gap)} " " <span class="length">{words.km(gap.length())}</span>
    </h3>
    <ul class="stretches">
      for (from, to) in club.ridge.stretches_in(gap) key from.position {
        <li>
          "{from.name} – {to.name} "
          <span class="muted">{words.km(to.position - from.position)}</span>
        </li>
      }
    </ul>
    <p class="advice muted">
      match trip {
        some(best) => {
          if best.route.contains(gap) {
            "One day closes it: "
          } else if best.route.splits(gap) {
            "One day splits it: "
          } else {
            "One day shortens it: "
          }
          "{words.route_name(club.ridge, best.from, best.to)}, {words.effort(best.effort)}."
        }
        none if has_trip_over(club.ridge, gap) => "No day trip within their limits reaches it."
        none => "No trip between open side trails reaches it."
      }
    </p>
  </li>
}
