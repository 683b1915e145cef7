// The ridge as seen from the side.
import ../rules/ridge { Ridge }
import ../rules/span { Span }
import ../words
import ./geometry { Frame }

// How far apart the names are, in percent of the width. Only some have room in a narrow profile.
const name_spacing = 12.0
const narrow_name_spacing = 30.0

// Draws `whole`, with any `gaps` cut out of it.
pub view Profile(ridge: Ridge, whole: Span, label: Str, gaps: [Span] = [], ...div) {
  live waypoints = ridge.along(whole)
  live frame = Frame.around(whole, @waypoints)
  live named = @frame.landmarks(@waypoints, name_spacing)
  live named_when_narrow = @frame.landmarks(@named, narrow_name_spacing)

  <div class="profile" role="img" aria-label={label} ...>
    <div class="plot">
      <svg viewBox="0 0 100 100" preserveAspectRatio="none">
        <polygon class="ground" points={@frame.ground(@waypoints)}/>
        <polyline class="skyline" points={@frame.skyline(@waypoints)}/>
        for gap in gaps key gap.start {
          <polygon class="ground missing" points={@frame.ground(ridge.along(gap))}/>
          <polyline class="skyline missing" points={@frame.skyline(ridge.along(gap))}/>
        }
      </svg>
      for waypoint in @named key waypoint.position {
        <div
          class="landmark"
          class.first={waypoint.position == whole.start}
          class.last={waypoint.position == whole.end}
          class.optional={not @named_when_narrow.has(waypoint)}
          style.left="{@frame.x(waypoint)}%"
          style.bottom="{100.0 - @frame.y(waypoint)}%"
        >
          <b>{waypoint.name}</b>
          <small>{words.height(waypoint.height)}</small>
        </div>
      }
    </div>
  </div>
}
