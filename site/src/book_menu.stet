// What's done to the book as a whole: the Book menu, and the dialogs that it opens.
import icons { Icon }
import router
import widgets/menus
import ./changes
import ./club
import ./forms/backup_dialog { BackupDialog }
import ./forms/title_form { TitleForm }
import ./rules/book { Book }
import ./store

type Sheet = backup | rename | start

var open_sheet: Sheet? = none

pub fn ask_for_new_book() { @open_sheet = :start }

pub view BookMenu() {
  <menus.Menu class="ghost" aria-label="Book">
    view label() {
      <Icon name={icons.book_open}/> <span class="wide-only">"Book"</span>
    }
    <menus.MenuItem on.click={@open_sheet = :backup}>"Back up or restore"</menus.MenuItem>
    <menus.MenuItem on.click={@open_sheet = :rename}>"Rename the club"</menus.MenuItem>
    <menus.MenuItem on.click={ask_for_new_book()}>"Start a new book"</menus.MenuItem>
  </menus.Menu>
}

pub view BookDialogs() {
  match @open_sheet {
    some(:backup) => <BackupDialog on.close={@open_sheet = none}/>
    some(:rename) => <TitleForm
      heading="Rename the club"
      title={club.book.title}
      on.save={rename(value)}
      on.close={@open_sheet = none}
    />
    some(:start) => <TitleForm
      heading="Start a new book"
      title=""
      on.save={start_book(value)}
      on.close={@open_sheet = none}
    >
      if store.has_book {
        <p class="alert warning">
          "This replaces “{club.book.title}”. Back that up first if you want to keep it."
        </p>
      }
    </TitleForm>
    none => {}
  }
}

fn rename(title: Str) {
  changes.make("Renamed the club.", book => book.rename(title))
}

fn start_book(title: Str) {
  changes.replace_book("Started a new book.", Book(title))
  router.push("/")
}
