import ./backup { read_book }
import ./fixtures { adult, anna, book_of, day, party_of, rialto, season, with_anna }

// This goes around the checks of `Book.new`, as only the book's own tests can.
pub fn edited_by_hand(parties: List<Party>) -> Book {
  Book { ..book_of([]), last_party_number: parties.size, parties }
}

test "a second stay can't run on from the first, in any party" {
  var book = with_anna()
  again = Guest { ..anna(2, "2027-02-05", "2027-02-08"), name: "anna weiß" }
  expect book.put_guest(PartyId(each(1, 2)), again) fails AlreadyStaying { .. }
  expect book.put_guest(PartyId(1), Guest { ..again, born: none }) fails AlreadyStaying { .. }
  expect book.put_guest(PartyId(1), anna(2, "2027-01-30", "2027-02-01")) fails AlreadyStaying { .. }
  expect book == with_anna()
}

test "a guest can stay longer, or come back after a night away" {
  var book = with_anna()
  book.put_guest(PartyId(1), anna(1, "2027-02-01", "2027-02-06"))
  book.put_guest(PartyId(1), anna(2, "2027-02-07", "2027-02-08"))
  expect book.parties[0].guests.size == 2
}

test "namesakes can stay at the same time, if their dates of birth tell them apart" {
  var book = with_anna()
  book.put_guest(PartyId(1), Guest {
    ..anna(2, "2027-02-01", "2027-02-05"),
    born: day("2015-01-01"),
  })

  unknown = Guest { ..anna(3, "2027-02-01", "2027-02-05"), born: none }
  expect book.put_guest(PartyId(2), unknown) fails AlreadyStaying { .. }
  expect book.parties.map(party => party.guests.size) == [2, 0]
}

test "a party can't be shifted so that a guest's stay meets theirs in another party" {
  first = anna(1, "2027-02-01", "2027-02-05")
  later =
    party_of([adult(1, "2027-03-01", "2027-03-02"), anna(2, "2027-03-02", "2027-03-04")], id: 2)
  before = book_of([party_of([first]), later])
  var book = copy before
  arrival = day(each("2027-01-29", "2027-02-02", "2027-02-04"))
  expect book.shift_party(PartyId(2), arrival) fails AlreadyStaying {
    party: "Party 1",
    guest: first,
  }

  expect book == before

  // These leave her a night away.
  apart = day(each("2027-01-28", "2027-02-05"))
  book.shift_party(PartyId(2), apart)
  expect book.parties[1].arrival() == apart and book.parties[0] == before.parties[0]
}

test "a guest who comes twice in one party can be shifted onto the dates of their other stay" {
  twice = party_of([anna(1, "2027-02-01", "2027-02-03"), anna(2, "2027-02-04", "2027-02-06")])
  var book = book_of([twice])
  book.shift_party(PartyId(1), day("2027-02-04"))
  expect book.parties[0].guests
    == [anna(1, "2027-02-04", "2027-02-06"), anna(2, "2027-02-07", "2027-02-09")]
}

test "a party whose guest already has two stays that meet can be shifted, which may mend them" {
  both = [1, 2].map(id => party_of([anna(1, "2027-02-01", "2027-02-05")], id: id))
  var book = edited_by_hand(both)
  book.shift_party(PartyId(2), day("2027-02-05"))
  expect find_double_stay(book.parties) is not none
  book.shift_party(PartyId(2), day("2027-02-06"))
  expect find_double_stay(book.parties) is none
}

test "a guest can be entered again once their first stay, or its party, is removed" {
  var book = with_anna()
  if each(true, false) {
    book.change_party(PartyId(1), it => it.remove_guest(ids.GuestId(1)))
  } else {
    book.remove_party(PartyId(1))
  }

  again = anna(2, "2027-02-05", "2027-02-08")
  book.put_guest(PartyId(2), again)
  expect book.parties.flat_map(it => it.guests) == [again]
}

test "a season can keep its own dates, but can't have another's" {
  var book = with_anna()
  book.put_season(season(1, "2027-04-08", "2027-04-09", 300.00))
  book.put_season(season(1, "2027-04-08", "2027-04-09", 310.00))
  book.put_season(season(2, "2027-04-08", "2027-04-10", 250.00))
  expect book.put_season(season(each(2, 3), "2027-04-08", "2027-04-09", 1.00)) fails DatesTaken {
    season: "Season 1",
  }

  expect book.seasons.map(it => it.prices[rialto].price.units) == [31_000, 25_000]
  expect read_book(json.encode(book)) == book
  expect read_book(json.encode(Book { ..book, seasons: book.seasons.repeat(2) })) is none
}

test "a room that's removed is taken out of its seasons" {
  var book = book_of([])
  book.put_season(season(1, "2027-04-08", "2027-04-09", 300.00))
  book.remove_room(rialto)
  expect book.seasons.map(it => it.prices.size) == [0]
}
