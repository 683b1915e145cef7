import browser
import icons { Icon }
import json
import router
import uploads
import widgets/dialog
import ../calendar
import ../changes
import ../club
import ../damage
import ../rules/book { Book }
import ../rules/refusal { Refusal }
import ../store { Saved }
import ../words
import ./refusal_alert { RefusalAlert }

pub view BackupDialog(on.close) {
  var refusal: Refusal? = none

  action restore(file: File) {
    skip if running

    text = (await Files.read_text(file)) else ""
    backup = read_backup(text)
    @refusal = if backup is none { why_refused(text) } else { none }
    book = backup else return
    if await dialog.confirm(
      "Replace this book with the backup?",
      detail: "This book is {contents(club.book)}. The backup is {contents(book)}.{warning_of_dates(book)}",
      accept: "Replace",
      is_destructive: true,
    ) {
      changes.replace_book("Restored the backup.", book)
      router.push("/")
      await on.close()
    }
  }

  <dialog.Dialog aria-label="Back up or restore" on.close={on.close()}>
    <h2>"Back up or restore"</h2>
    <div class="stack">
      <p>
        "The book is kept only in this browser. A backup keeps it safe, and takes it to another computer or the next secretary."
      </p>
      <div class="row">
        <button class="primary" on.click={download_backup()}>
          <Icon name={icons.download}/>"Download a backup"
        </button>
        <uploads.FileButton
          accept=".json,application/json"
          multiple={false}
          on.files={for file in value { restore(file) }}
        >
          <Icon name={icons.upload}/>"Restore one"
        </uploads.FileButton>
      </div>
      <RefusalAlert refusal={@refusal}/>
    </div>
    <footer><button on.click={on.close()}>"Close"</button></footer>
  </dialog.Dialog>
}

// The copy that's rescued from an unreadable book can be restored too, once it has been mended.
fn read_backup(text: Str) -> Book? {
  json.try_decode<Book>(text) else json.try_decode<Saved>(text)?.book
}

fn why_refused(text: Str) -> Refusal {
  match damage.reason_for(text) {
    some(fault) => :damaged_backup(fault)
    none => :not_a_backup
  }
}

pub fn download_backup() {
  Files.download(File([json.encode(club.book)], "section-book-{calendar.today()}.json"))
}

fn contents(book: Book) -> Text {
  members = book.members.size.with_noun("member", "members")
  "“{book.title}”, with {members} and {book.outings.size.with_noun("outing", "outings")}"
}

// They aren't refused, since a wrong clock mustn't lock the club out of its book.
fn warning_of_dates(book: Book) -> Text {
  today = calendar.today()
  dates = book.outings.map((_, outing) => outing.date).filter(date => today < date)
  latest = words.date(dates.max() else return "")
  if dates.size == 1 {
    return " In the backup, 1 outing is dated after today: {latest}."
  }

  " In the backup, {dates.size} outings are dated after today. The latest is {latest}."
}
