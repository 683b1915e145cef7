// What the secretary has to know about the book, at the top of every screen.
import browser
import widgets/dialog
import ./book_menu { ask_for_new_book }
import ./club
import ./forms/backup_dialog { download_backup }
import ./rescue
import ./store

pub view BookNotices() {
  if store.is_unsaved {
    <div class="alert danger notice screen-only" role="alert">
      <span>
        "Your changes couldn't be saved on this device. They'll be lost when this page is closed, unless you back them up."
      </span>
      <button on.click={download_backup()}>"Back them up"</button>
    </div>
  }
  if store.is_unreadable {
    <div class="alert danger notice" role="alert">
      <span>
        "The book in this browser can't be read, and isn't the one shown here. A copy of it can be mended and restored."
        if rescue.why_unreadable is some(reason) { " {reason}" }
      </span>
      <button on.click={download_unreadable()}>"Save a copy"</button>
    </div>
  } else if rescue.has_set_aside {
    <div class="alert warning notice screen-only">
      <span>
        "A book that couldn't be read has been set aside."
        if rescue.why_unreadable is some(reason) { " {reason}" }
      </span>
      <div class="row">
        <button on.click={download_unreadable()}>"Save a copy"</button>
        <button on.click={discard_set_aside()}>"Discard it"</button>
      </div>
    </div>
  }
  if club.is_sample and not store.is_unreadable {
    <div class="notice sample screen-only">
      <span>"This is a sample club, with rough figures. Try anything you like."</span>
      <button class="link" on.click={ask_for_new_book()}>"Start your own book"</button>
    </div>
  }
}

fn download_unreadable() {
  Files.download(File([rescue.newest_damaged_text()], "unreadable-book.json"))
}

action discard_set_aside() {
  skip if running

  if await dialog.confirm(
    "Discard the book that couldn't be read?",
    detail: "This can't be undone.",
    accept: "Discard",
    is_destructive: true,
  ) {
    rescue.discard_set_aside()
  }
}
