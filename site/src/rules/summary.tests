import ./fixtures { adult, book_of, day, party_of }

const january = YearMonth { year: 2027, month: 1 }
const february = YearMonth { year: 2027, month: 2 }

fn over_the_month_end() -> Book {
  teenager = Guest { ..adult(2, "2027-01-31", "2027-02-02"), born: day("2013-05-05") }
  book_of([
    party_of([adult(1, "2027-01-29", "2027-02-04"), teenager]),
    party_of([Guest { ..adult(1, "2027-01-27", "2027-02-01"), name: "Someone else" }], id: 2),
  ])
}

test "a stay is divided at the end of the month, and its count goes on" {
  months = by_month(over_the_month_end())
  expect months.map((month, entries) => (month, entries.size, total(entries)))
    == [(january, 9, 8 * 280 + 140), (february, 4, 2 * 400 + 200)]
}

test "the same month of another year is another summary" {
  guests = [adult(1, "2027-02-01", "2027-02-02"), adult(2, "2028-02-01", "2028-02-02")]
  expect by_month(book_of([party_of(guests)])).size == 2
}

test "a month's nights are counted by reason and by guest" {
  months = by_month(over_the_month_end())
  kinds = categories(months.get(february) else [])
  expect kinds.map(it => (it.nightly, it.nights, it.tax))
    == [(400, 2, 800), (200, 1, 200), (0, 1, 0)]
  expect kinds[2].reason == :past_limit

  guests = visits(months.get(january) else [])
  expect guests.map(it => (Int(it.first.party), it.nights, it.tax))
    == [(2, 5, 1400), (1, 3, 840), (1, 1, 140)]
}
