// Text for pasting into the club's group chat.
import widgets/toasts
import ../club
import ../rules/trip { Trip }
import ../words

pub fn route_lines(trip: Trip) -> List<Text> {
  [
    words.route_name(club.ridge, trip.from, trip.to),
    words.access(club.ridge, trip),
    words.effort(trip.effort),
  ]
}

// Every notice gives a climb, so every notice ends by saying that the real one may be more.
pub fn copy_with_climb_caveat(take lines: List<Text>) {
  lines.push(words.climb_caveat)
  if await Clipboard.write(lines.join("\n")) {
    toasts.show("Copied. Paste it into the club's chat.")
  } else {
    toasts.show("This browser wouldn't copy it.", kind: :error)
  }
}
