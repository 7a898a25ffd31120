// Reads a book from its text, which is the same in the browser's storage and in a backup.
import json
import ./book { Book, are_numbered }
import ./people { DoubleStay, find_double_stay, stays_are_apart }

// Returns none if the text is damaged. A book with a double stay is still read, since the owner
// could neither use nor mend a saved book that didn't open.
pub fn read_book(text: Str) -> Book? {
  claim if result is some(book) { are_numbered(book.parties, book.last_party_number) }

  book = try json.try_decode<Book>(text)
  are_ids_distinct = Set.of(book.parties.map(it => it.id)).size == book.parties.size
    and Set.of(book.rooms.map(it => it.id)).size == book.rooms.size
    and Set.of(book.seasons.map(it => it.id)).size == book.seasons.size
    and Set.of(book.tariff.periods.map(it => it.id)).size == book.tariff.periods.size
    and Set.of(book.offers.map(it => it.id)).size == book.offers.size
  is_next_number_free = book.parties.all(it => Int(it.id) <= book.last_party_number)
  if are_ids_distinct and is_next_number_free { book } else { none }
}

// The owner is told of a double stay before she restores the book that has it.
pub type Backup { pub readonly book: Book, pub readonly double_stay: DoubleStay? }

pub fn read_backup(text: Str) -> Backup? {
  // Any book that the page would open can be restored.
  claim result?.book == read_book(text)
  claim if result is some(backup) {
    (backup.double_stay is none) == stays_are_apart(backup.book.parties)
  }

  book = try read_book(text)
  Backup { double_stay: find_double_stay(book.parties), book }
}
