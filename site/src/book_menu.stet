// What's done to the book as a whole, and the notices about it.
import browser
import icons { Icon }
import router
import widgets/dialog
import widgets/menus
import ./changes
import ./club
import ./forms/backup_dialog { BackupDialog, download_backup }
import ./forms/title_form { TitleForm }
import ./rescue
import ./rules/book { Book }
import ./store

type Sheet = backup | rename | start

var open_sheet: Sheet? = none

pub view BookMenu() {
  <menus.Menu class="ghost" aria-label="Book">
    view label() {
      <Icon name={icons.book_open}/> <span class="wide-only">"Book"</span>
    }
    <menus.MenuItem on.click={@open_sheet = :backup}>"Back up or restore"</menus.MenuItem>
    <menus.MenuItem on.click={@open_sheet = :rename}>"Rename the club"</menus.MenuItem>
    <menus.MenuItem on.click={@open_sheet = :start}>"Start a new book"</menus.MenuItem>
  </menus.Menu>
}

pub view BookNotices() {
  if store.is_unsaved {
    <div class="alert danger notice screen-only" role="alert">
      <span>
        "Your changes couldn't be saved on this device. They'll be lost when this page is closed, unless you back them up."
      </span>
      <button on.click={download_backup()}>"Back them up"</button>
    </div>
  }
  if store.is_unreadable {
    <div class="alert danger notice" role="alert">
      <span>
        "The book in this browser can't be read, and isn't the one shown here. A copy of it can be mended and restored."
        if rescue.why_unreadable is some(reason) { " {reason}" }
      </span>
      <button on.click={download_unreadable()}>"Save a copy"</button>
    </div>
  } else if rescue.has_set_aside {
    <div class="alert warning notice screen-only">
      <span>
        "A book that couldn't be read has been set aside."
        if rescue.why_unreadable is some(reason) { " {reason}" }
      </span>
      <div class="row">
        <button on.click={download_unreadable()}>"Save a copy"</button>
        <button on.click={discard_set_aside()}>"Discard it"</button>
      </div>
    </div>
  }
  if club.is_sample and not store.is_unreadable {
    <div class="notice sample screen-only">
      <span>"This is a sample club, with rough figures. Try anything you like."</span>
      <button class="link" on.click={@open_sheet = :start}>"Start your own book"</button>
    </div>
  }
  match @open_sheet {
    some(:backup) => <BackupDialog on.close={@open_sheet = none}/>
    some(:rename) => <TitleForm
      heading="Rename the club"
      title={club.book.title}
      on.save={rename(value)}
      on.close={@open_sheet = none}
    />
    some(:start) => <TitleForm
      heading="Start a new book"
      title=""
      on.save={start_book(value)}
      on.close={@open_sheet = none}
    >
      if store.has_book {
        <p class="alert warning">
          "This replaces “{club.book.title}”. Back that up first if you want to keep it."
        </p>
      }
    </TitleForm>
    none => {}
  }
}

fn download_unreadable() {
  Files.download(File([rescue.newest_damaged_text()], "unreadable-book.json"))
}

action discard_set_aside() {
  skip if running

  if await dialog.confirm(
    "Discard the book that couldn't be read?",
    detail: "This can't be undone.",
    accept: "Discard",
    is_destructive: true,
  ) {
    rescue.discard_set_aside()
  }
}

fn rename(title: Str) {
  changes.make("Renamed the club.", book => book.rename(title))
}

fn start_book(title: Str) {
  changes.replace_book("Started a new book.", Book(title))
  router.push("/")
}
