// The ridge as seen from the side.
import ../rules/ridge { Ridge, WaypointId }
import ../rules/span { Span }
import ../words
import ./geometry { Frame }

// How much of the width each name gets, in percent. The style sheet goes by the same three sizes.
const wide_spacing = 12.0
const medium_spacing = 20.0
const narrow_spacing = 33.0

// Draws `whole`, with any `gaps` cut out of it.
pub view Profile(
  ridge: Ridge,
  whole: Span,
  label: Str,
  gaps: [Span] = [],
  is_reversed: Bool = false,
  ...div,
) {
  live waypoints = ridge.along(whole)
  live frame = Frame.around(whole, @waypoints, is_reversed)
  live named = @frame.landmarks(@waypoints, wide_spacing)
  live named_when_medium = @frame.landmarks(@named, medium_spacing)
  live named_when_narrow = @frame.landmarks(@named_when_medium, narrow_spacing)

  <div class="profile" role="img" aria-label={label} ...>
    <div class="plot">
      <svg viewBox="0 0 100 100" preserveAspectRatio="none">
        <polygon class="ground" points={@frame.ground(@waypoints)}/>
        <polyline class="skyline" points={@frame.skyline(@waypoints)}/>
        for gap in gaps key gap.start {
          <polygon class="ground missing" points={@frame.ground(ridge.along(gap))}/>
          <polyline class="skyline missing" points={@frame.skyline(ridge.along(gap))}/>
        }
      </svg>
      for waypoint in @named key waypoint.position {
        <div
          class="landmark"
          class.first={@frame.x(waypoint) == 0.0}
          class.last={@frame.x(waypoint) == 100.0}
          class.needs-wide={not @named_when_medium.has(waypoint)}
          class.needs-medium={not @named_when_narrow.has(waypoint)}
          style.left="{@frame.x(waypoint)}%"
          style.bottom="{100.0 - @frame.y(waypoint)}%"
        >
          <b>{waypoint.name}</b>
          <small>{words.height(waypoint.height)}</small>
        </div>
      }
    </div>
  </div>
}

// A day's ridge, which reads from left to right in the direction that it's walked.
pub view DayProfile(ridge: Ridge, from: WaypointId, to: WaypointId) {
  start = ridge.position_of(from) else return
  finish = ridge.position_of(to) else return
  route = Span.between(start, finish) else return

  <Profile
    class="day"
    ridge={ridge}
    whole={route}
    is_reversed={finish < start}
    label="The day's ridge"
  />
}
