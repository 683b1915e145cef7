// The day trips that are worth making, best first.
import ../club
import ../forms/day_form { DayForm }
import ../forms/member_picker { MemberPicker }
import ../layout { Layout }
import ../rules/planner { Aim, propose }
import ../rules/trip { Trip }
import ../words
import ./trip_card { TripCard }

const trips_at_a_time = 5

// `who` has the chosen members' ids, with commas between them. It's empty for the whole club.
view Trips(edit who: Text = "", edit aim: Aim = :most_gaps) at "/trips" in Layout {
  var shown: Size = trips_at_a_time
  var planning: Trip? = none
  live chosen = club.standings
    .map(it => it.id)
    .filter(id => @who.split(',').any(word => word.to_int() == Int(id)))
  live proposals =
    propose(club.book, if @chosen.is_empty() { club.active_members } else { @chosen }, @aim)

  <title>"Day trips · {club.book.title}"</title>
  <hgroup>
    <h1>"Day trips"</h1>
    <p>
      "Each runs from one side trail to another, and counts only the members who are comfortable with its distance and climb."
    </p>
    <p>{words.climb_caveat}</p>
  </hgroup>
  <div class="controls screen-only">
    <div class="who">
      <MemberPicker
        id="who"
        label="Plan for"
        if_none="Everyone who isn't resting"
        chosen={@chosen}
        on.choose={@who = value.map(id => "{Int(id)}").join(",")}
      />
    </div>
    <div class="segmented" role="group" aria-label="Rank by">
      <button aria-pressed={@aim == :most_gaps} on.click={@aim = :most_gaps}>
        "Most gaps closed"
      </button>
      <button aria-pressed={@aim == :most_new_ridge} on.click={@aim = :most_new_ridge}>
        "Most new ridge"
      </button>
    </div>
  </div>
  if @proposals.is_empty() {
    <p class="empty">
      "There's no trip to propose. It takes two open side trails with some unwalked ridge between them, and a member who can manage that day."
    </p>
  }
  <ol class="trips">
    for index, proposal in @proposals.first_items(@shown)
        key (proposal.trip.way_up, proposal.trip.way_down) {
      <TripCard rank={index + 1} proposal={proposal} on.plan={@planning = proposal.trip}/>
    }
  </ol>
  if @proposals.size > @shown {
    <button class="more screen-only" on.click={@shown += trips_at_a_time}>"Show more trips"</button>
  }
  if @planning is some(trip) {
    <DayForm key={(trip.way_up, trip.way_down)} trip={trip} on.close={@planning = none}/>
  }
}
