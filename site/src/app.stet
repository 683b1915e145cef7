// A hiking club's register of who has walked which parts of a long ridge.
import ./layout { Layout }
import ./screens/members
import ./screens/overview

view NotFound() at else in Layout {
  <title>"Not in the book"</title>
  <div class="empty">
    <h1>"That page isn't in the book"</h1>
    <a class="button" href="/">"Back to the club"</a>
  </div>
}
