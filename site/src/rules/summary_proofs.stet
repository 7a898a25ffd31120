// Proves that each night falls in exactly one month's summary, and that the months hand over just
// the tax that the bills collect. Here `returns` only supposes that a figure doesn't overflow.
import time { YearMonth }
import ./bills { statements_of }
import ./bills_proofs { tax_lines_add_up }
import ./book { Book }
import ./guest { Guest }
import ./party { Party }
import ./summary {
  Entry, by_month, entries_of, entries_of_guest, entries_of_party, entry_for, total,
}
import ./tariff { Tariff }
import ./tax { Night, nights_of, tax_of }

pub proof fn each_night_is_in_its_own_month_alone(
  book: Book,
  party: Party,
  guest: Guest,
  night: Night,
  month: YearMonth,
) {
  require book.parties.has(party) and party.guests.has(guest)
  require nights_of(book.tariff, guest).has(night)

  spec entry = entry_for(party, guest, night)
  spec is_listed = by_month(book).get(month) is some(entries) and entries.has(entry)
  claim is_listed == (month.year == night.date.year and month.month == night.date.month)

  prove entries_of_guest(book.tariff, party, guest).has(entry)
  prove entries_of_party(book.tariff, party).has(entry)
  prove entries_of(book).has(entry)
}

// A month hands over the tax on its own nights, and counts none of them twice.
pub proof fn a_month_has_its_own_tax(book: Book, month: YearMonth) {
  claim total(by_month(book).get(month) else []) == book.parties.sum(
    party => sum_of_nights(book.tariff, party.guests, it => tax_if_in(month, it))
  )

  parties_add_up(book.tariff, book.parties, it => tax_if_in(month, it))
  spec own = entries_of(book).filter(it => it.night.date.year_month() == month)
  sum_same(
    entries_of(book),
    it => if it.night.date.year_month() == month { it.night.tax } else { 0 },
    it => tax_if_in(month, it.night),
  )
  prove tax_in(own) == entries_of(book).sum(it => tax_if_in(month, it.night))
}

// Over all the months, the owner hands over just what her guests' nights were taxed.
pub proof fn months_add_up(book: Book) {
  claim by_month(book).values().sum(tax_in)
    == book.parties.sum(party => tax_of(book.tariff, party.guests))

  sum_by_groups(
    entries_of(book),
    it => it.night.date.year_month(),
    by_month(book),
    it => it.night.tax,
  )
  parties_add_up(book.tariff, book.parties, night => night.tax)
}

// The months' "To hand over" figures add up to the "Visitor tax" lines of all the bills.
pub proof fn what_is_billed_is_handed_over(book: Book) {
  spec months = by_month(book).values()

  require every entries in months { total(entries) returns _ }
  require every party in book.parties {
    statements_of(book.tariff, party) returns _
      and every it in statements_of(book.tariff, party) { it.tax() returns _ }
  }

  claim months.sum(entries => total(entries))
    == book.parties.sum(party => statements_of(book.tariff, party).sum(it => it.tax()))

  months_add_up(book)
  prove months.sum(entries => total(entries)) == months.sum(tax_in)
  prove every party in book.parties {
    statements_of(book.tariff, party).sum(it => it.tax()) == tax_of(book.tariff, party.guests)
  } by {
    tax_lines_add_up(book.tariff, party)
  }
}

spec fn tax_in(entries: [Entry]) -> Int { entries.sum(it => it.night.tax) }

spec fn tax_if_in(month: YearMonth, night: Night) -> Int {
  if night.date.year == month.year and night.date.month == month.month { night.tax } else { 0 }
}

spec fn sum_of_nights(tariff: Tariff, guests: [Guest], worth: fn(Night) -> Int) -> Int {
  guests.sum(guest => nights_of(tariff, guest).sum(worth))
}

proof fn parties_add_up(tariff: Tariff, parties: [Party], worth: fn(Night) -> Int) {
  require every party in parties { entries_of_party(tariff, party) returns _ }
  claim parties.flat_map(party => entries_of_party(tariff, party)).sum(it => worth(it.night))
    == parties.sum(party => sum_of_nights(tariff, party.guests, worth))

  if parties.last() is some(party) {
    parties_add_up(tariff, parties[..parties.size - 1], worth)
    guests_add_up(tariff, party, party.guests, worth)
  }
}

proof fn guests_add_up(tariff: Tariff, party: Party, guests: [Guest], worth: fn(Night) -> Int) {
  claim guests.flat_map(guest => entries_of_guest(tariff, party, guest)).sum(it => worth(it.night))
    == sum_of_nights(tariff, guests, worth)

  if guests.last() is some(guest) {
    guests_add_up(tariff, party, guests[..guests.size - 1], worth)

    // The last guest's entries are their nights.
    prove entries_of_guest(tariff, party, guest).sum(it => worth(it.night))
      == nights_of(tariff, guest).sum(worth)
  }
}
