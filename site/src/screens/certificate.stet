// What a finisher gets to frame.
import time
import ../club
import ../words

pub view Certificate(name: Str, finished_on: time.Date) {
  whole = club.extent else return

  <div class="certificate">
    <small>"Certificate of completion"</small>
    <strong>{name}</strong>
    <p>"has walked every stretch of the ridge"</p>
    <p class="ridge">"{words.span_name(club.ridge, whole)}, {words.km(whole.length())}"</p>
    <p>"and closed the last gap on {words.date(finished_on)}."</p>
    <footer>{club.book.title}<Seal/></footer>
  </div>
}

// A square name seal, reading 완주: "walked to the end". It's drawn, so it needs no Korean font.
pub view Seal() {
  <svg class="seal" viewBox="0 0 60 60" aria-hidden="true">
    <rect x="2" y="2" width="56" height="56" rx="6"/>
    <ellipse cx="15" cy="18" rx="5" ry="6"/>
    <path d="M15 24v8M8 32h15M26 10v29M26 23h4M12 38v12h16"/>
    <path d="M35 11h16M43 11q0 11-9 16M43 11q0 11 9 16M33 33h20M43 33v18"/>
  </svg>
}
