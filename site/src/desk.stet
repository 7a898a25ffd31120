// The page's state, which is the saved book, its earlier versions and today's date. Every change to
// the book goes through `change`, so it's saved at once and can be undone.
import locale
import storage
import time { Date }
import extra/undo { History }
import widgets/toasts
import ./rules/backup { read_book }
import ./rules/book { Book }
import ./rules/ids { PartyId }
import ./rules/party { Party }
import ./rules/sample { sample_book }

const storage_key = "guesthouse"

pub var today = local_today()
var history = History<Book>.new(max_steps: 30)

// The area :unsent survives a browser that's killed, which could otherwise lose the last minute.
live saved = storage.slot(
  storage_key,
  sample_book(@today),
  from_text: read_book,
  area: :unsent,
  on.outside_change: forget_history(),
)

// These are the texts of saved books that couldn't be read.
pub var unreadable_books: List<Text> = []
live other_tabs = storage.watch(storage_key, on.outside_change: find_unreadable_books())

pub live book = @saved.value
pub live is_unreadable = @saved.is_unreadable
pub live is_unsaved = @saved.has_failed
pub live can_undo = @history.can_undo()
pub live can_redo = @history.can_redo()

pub fn change<E>(make_change: pure fn(edit Book) fails E) fails E {
  before = @saved.change(newest => {
    unchanged = copy newest
    make_change(edit newest)
    unchanged
  })

  if before == @book { return }
  @history.record(before)
  offer_undo.stop()
}

// This does nothing if another tab has removed the party.
pub fn change_party<E>(id: PartyId, make_change: pure fn(edit Party) fails E) fails E {
  change(newest => newest.change_party(id, make_change))
}

pub fn step_back() {
  step_through_history((edit steps, edit version) => steps.undo(edit version))
}

pub fn step_forward() {
  step_through_history((edit steps, edit version) => steps.redo(edit version))
}

fn step_through_history(step: fn(edit History<Book>, edit Book) -> Bool) {
  @saved.read_again()
  var version = copy @book
  if step(edit @history, edit version) { @saved.set(version) }
  offer_undo.stop()
}

// Otherwise Undo would erase what another tab has just saved.
fn forget_history() {
  @history.clear()
  offer_undo.stop()
}

// The toast goes at the next change, since its button would then undo the wrong one.
pub action offer_undo(news: Text) {
  restart if running

  if await toasts.show_with_button(news, "Put back") { step_back() }
}

// At the next save, the slot copies a book that it couldn't read to ".unread", or to ".unread.2"
// and so on. If there's no room for the copy, it saves nothing.
fn unreadable_keys() -> List<Text> {
  Storage.keys(:unsent).filter(
    key => key.starts_with("{storage_key}.unread") or (key == storage_key and @is_unreadable)
  )
}

fn find_unreadable_books() {
  @unreadable_books = Set.of(unreadable_keys().filter_map(key => Storage.get(:unsent, key))).keys()
}

// Only the text that the owner was asked about goes, since another tab may have saved since.
pub fn discard_unreadable(text: Text) {
  @saved.read_again()
  on_screen = copy @book
  keys = unreadable_keys().filter(key => Storage.get(:unsent, key) == text)
  needs_saving = @is_unsaved or keys.has(storage_key)
  for key in keys { _ = Storage.set(:unsent, key, none) }
  if needs_saving { @saved.set(on_screen) }
  find_unreadable_books()
}

task follow_unreadable_books {
  restart on @is_unreadable

  find_unreadable_books()
}

// Ids are random, so that forms that are open in two tabs can't choose the same one.
pub fn new_id() -> Int { Random.below(1 << 50) }

fn local_today() -> Date { locale.local_date(Clock.now()) else time.date(Clock.now()) }

// The page may be left open at the desk overnight.
task follow_the_date {
  loop {
    await sleep(1m)
    @today = local_today()
  }
}
