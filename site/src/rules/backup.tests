import ./book { edited_by_hand }
import ./fixtures { anna, day, party_of, with_anna }
import ./guest { Guest }
import ./ids { PartyId }

test "a book reads back as it was saved" {
  expect json.try_decode<Book>(json.encode(with_anna())) == with_anna()
}

test "a book in which two parties have one number, or soon would, isn't read" {
  expect read_book(json.encode(with_anna())) == with_anna()
  expect read_book(json.encode(edited_by_hand([party_of([]), party_of([])]))) is none
  expect read_book(json.encode(edited_by_hand([party_of([], id: 2)]))) is none
}

test "a book in which two periods have one id isn't read" {
  saved = json.encode(with_anna())
  expect read_book(saved.replace(`"id":2,"starts"`, `"id":1,"starts"`)) is none
}

test "a backup has a warning if one person's stays overlap or touch, in any party" {
  first = anna(1, "2027-02-01", "2027-02-05")
  again = Guest { ..anna(2, each("2027-02-03", "2027-02-05"), "2027-02-08"), name: "ANNA Weiß " }
  book = if each(true, false) {
    edited_by_hand([party_of([first, again])])
  } else {
    edited_by_hand([party_of([first]), party_of([Guest { ..again, id: first.id }], id: 2)])
  }

  expect read_backup(json.encode(book)) is some(backup)
    and backup.book == book
    and backup.double_stay is not none
  expect read_book(json.encode(book)) == book
}

test "a backup with a guest who comes back, or a namesake, has no warning" {
  namesake = Guest { ..anna(1, "2027-02-01", "2027-02-05"), born: day("2015-01-01") }
  var book = with_anna()
  book.put_guest(PartyId(2), namesake)
  book.put_guest(PartyId(2), anna(2, "2027-02-06", "2027-02-08"))
  expect read_backup(json.encode(book)) == Backup { book, double_stay: none }
}
