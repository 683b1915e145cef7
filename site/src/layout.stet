// The frame around every screen.
import icons { Icon }
import router
import widgets/dialog
import widgets/toasts
import widgets/tooltips
import ./book_menu { BookDialogs, BookMenu }
import ./book_notices { BookNotices }
import ./changes
import ./history

pub view Layout(children: view()) {
  <div class="shell">
    <header>
      <a class="brand" href="/"><Icon name={icons.mountain_snow}/>"Section Book"</a>
      <nav>
        <a href="/" aria-current={current_if("")}><Icon name={icons.chart_no_axes_gantt}/>"Club"</a>
        <a href="/trips" aria-current={current_if("trips")}><Icon name={icons.signpost}/>"Trips"</a>
        <a href="/programme" aria-current={current_if("programme")}>
          <Icon name={icons.calendar_days}/>"Programme"
        </a>
        <a href="/members" aria-current={current_if("members")}>
          <Icon name={icons.users}/>"Members"
        </a>
        <a href="/outings" aria-current={current_if("outings")}>
          <Icon name={icons.footprints}/>"Outings"
        </a>
        <a href="/ridge" aria-current={current_if("ridge")}><Icon name={icons.mountain}/>"Ridge"</a>
      </nav>
      <div class="row">
        <button
          class="ghost"
          aria-label="Undo"
          disabled={not history.can_undo}
          on.click={changes.undo()}
        >
          <Icon name={icons.undo_2}/><span class="wide-only">"Undo"</span>
        </button>
        <button
          class="ghost icon"
          aria-label="Redo"
          data-tip="Redo"
          disabled={not history.can_redo}
          on.click={changes.redo()}
        >
          <Icon name={icons.redo_2}/>
        </button>
        <BookMenu/>
      </div>
    </header>
    <main class="flow">
      <BookNotices/>
      <BookDialogs/>
      children()
    </main>
    <dialog.ConfirmDialog/>
    <toasts.ToastList/>
    <tooltips.Tooltips/>
  </div>
}

fn current_if(section: Str) -> Literal? {
  if (router.segments().first() else "") == section { "page" } else { none }
}

pub view Missing() {
  <title>"Not in the book"</title>
  <div class="empty">
    <h1>"That page isn't in the book"</h1>
    <a class="button" href="/">"Back to the club"</a>
  </div>
}
