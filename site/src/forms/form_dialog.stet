import widgets/dialog
import ../rules/refusal { Refusal }

// A small form over the screen. A click outside does nothing, so a stray one can't lose an entry.
pub view FormDialog(
  title: Str,
  refusal: Refusal?,
  children: view(),
  on.save,
  on.close,
  on.remove,
  can_remove: Bool = false,
) {
  <dialog.AlertDialog aria-label={title} on.close={on.close()}>
    <h2>{title}</h2>
    <form on.submit={on.save()}>
      children()
      if refusal is some(reason) { <p class="alert danger" role="alert">{reason.message}</p> }
      <footer>
        if can_remove {
          <button type="button" class="ghost danger" on.click={on.remove()}>"Remove"</button>
        }
        <button type="button" on.click={on.close()}>"Cancel"</button>
        <button class="primary">"Save"</button>
      </footer>
    </form>
  </dialog.AlertDialog>
}
