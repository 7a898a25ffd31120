// Saves the whole book to a file, and reads it back.
import browser
import icons { Icon }
import json
import uploads
import widgets/dialog
import widgets/toasts
import ../desk
import ../rules/backup { Backup, read_backup }
import ../rules/book { Book }
import ../wording

fn download() {
  Files.download(File([json.encode(desk.book)], "guesthouse-{desk.today}.json"))
}

fn download_unreadable(text: Str) { Files.download(File([text], "guesthouse-unreadable.json")) }

fn parties_in(it: Book) -> Text { it.parties.size.with_noun("party", "parties") }

fn restore(backup: Book) { desk.change(it => it = backup) }

pub view Backups() {
  var opened: Backup? = none

  action open(file: File) {
    restart if running

    text = await Files.read_text(file)
    @opened = read_backup(text else "")
    if @opened is none {
      toasts.show("That file isn’t a backup from this page, so nothing was changed.", kind: :error)
    }
  }

  <section class="panel roomy">
    <header>
      <h2>"Backups"</h2>
      <button class="small" on.click={download()}>
        <Icon name={icons.download}/>"Download a backup"
      </button>
      <uploads.FileButton
        class="small"
        accept=".json"
        multiple={false}
        on.files={for file in value { open(file) }}
      >
        <Icon name={icons.upload}/>"Restore a backup"
      </uploads.FileButton>
    </header>
    <p class="muted">
      "Everything is kept in this browser and nowhere else, so clearing its data would erase your book."
    </p>
    <UnreadableBooks/>
    if @opened is some(backup) {
      <AskToRestore backup={backup} on.close={@opened = none}/>
    }
  </section>
}

view UnreadableBooks() {
  var doomed: Text? = none

  for at, text in desk.unreadable_books key at {
    <div class="row unreadable">
      <span>
        "This browser also has a book that couldn’t be read. It may be possible to mend it."
      </span>
      <button class="small" on.click={download_unreadable(text)}>
        "Download the unreadable book"
      </button>
      <button class="small ghost danger" on.click={@doomed = text}>
        "Discard the unreadable book…"
      </button>
    </div>
  }
  if @doomed is some(text) {
    <AskToDiscard text={text} on.close={@doomed = none}/>
  }
}

view AskToDiscard(text: Str, on.close) {
  <dialog.AlertDialog aria-labelledby="discard-question" on.close={on.close()}>
    <form
      on.submit={
        desk.discard_unreadable(text)
        on.close()
      }
    >
      <h2 id="discard-question">"Discard the unreadable book?"</h2>
      <p>
        "That makes room to save the book on screen, and can’t be undone. "
        "Download it first if someone might mend it."
      </p>
      <footer>
        <button type="button" on.click={download_unreadable(text)}>"Download it first"</button>
        <button type="button" on.click={on.close()}>"Cancel"</button>
        <button class="danger">"Discard"</button>
      </footer>
    </form>
  </dialog.AlertDialog>
}

// The storage's own notice comes only once, however many saves fail after it.
pub view UnsavedAlert() {
  if desk.is_unsaved {
    <div class="alert danger screen-only">
      <span>
        "Your latest changes aren’t saved, since this browser’s storage is full or blocked. "
        "They’ll be lost when this page is closed."
        if not desk.unreadable_books.is_empty() {
          " An unreadable book is taking up room, and you can "
          <a href="/house">"discard it under House"</a>"."
        }
      </span>
      <button class="small" on.click={download()}>"Keep them in a backup"</button>
    </div>
  }
}

// This isn't a `dialog.confirm`, which is dismissed when the file field that asked it is reset.
view AskToRestore(backup: Backup, on.close) {
  <dialog.AlertDialog aria-labelledby="restore-question" on.close={on.close()}>
    <form
      on.submit={
        restore(backup.book)
        on.close()
      }
    >
      <h2 id="restore-question">"Replace everything with this backup?"</h2>
      <p>
        "The backup has {parties_in(backup.book)}, and the book now has {parties_in(desk.book)}."
      </p>
      if backup.double_stay is some(found) {
        <p class="alert danger">
          "In the backup, {wording.double_stay(found)} Both will be taxed until you mend them."
        </p>
      }
      <footer>
        <button type="button" on.click={on.close()}>"Cancel"</button>
        <button class="danger">"Replace"</button>
      </footer>
    </form>
  </dialog.AlertDialog>
}
