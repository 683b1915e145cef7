import browser
import form_state
import router
import widgets/dialog
import ../rules/refusal { Refusal }
import ./refusal_alert { RefusalAlert }

const form_id = "small-form"
const discard_question = "Discard what you've entered?"

// A small form over the screen. A click outside does nothing, and Escape and Back ask first, so a
// stray one can't lose an entry. Give each field a `name`, or else report a change to it, as to a
// list of rows, by `has_other_entries`.
pub view FormDialog(
  title: Str,
  refusal: Refusal?,
  children: view(),
  on.save,
  on.close,
  on.remove,
  can_remove: Bool = false,
  has_other_entries: Bool = false,
) {
  var opened_at = router.url
  live has_entries = form_state.is_dirty(form_id) or has_other_entries

  // This is the browser's pop-up, since a click in the page's own would clear a half-typed number.
  fn escape() {
    if not @has_entries or window.confirm(discard_question) { on.close() }
  }

  task protect_entries {
    run while @has_entries

    await router.ask_before_leaving(discard_question)
  }

  // The Book menu's forms belong to no screen, so they wouldn't go with one.
  task close_once_left {
    run while router.url != @opened_at

    on.close()
  }

  <dialog.AlertDialog aria-label={title} on.close={escape()}>
    <h2>{title}</h2>
    <form id={form_id} autocomplete="off" on.submit={on.save()}>
      children()
      <RefusalAlert refusal={refusal}/>
      <footer>
        if can_remove {
          <button type="button" class="ghost danger" on.click={on.remove()}>"Remove"</button>
        }
        <button type="button" on.click={on.close()}>"Cancel"</button>
        <button class="primary">"Save"</button>
      </footer>
    </form>
  </dialog.AlertDialog>
}
