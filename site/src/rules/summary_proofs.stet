// Proves that each night falls in exactly one month's summary.
import time { YearMonth }
import ./book { Book }
import ./guest { Guest }
import ./party { Party }
import ./summary { Entry, by_month, entries_of, entries_of_guest, entries_of_party, entry_for }
import ./tariff { Tariff }
import ./tax { Night, nights_of, tax_of }

pub proof fn each_night_is_in_its_own_month_alone(
  book: Book,
  party: Party,
  guest: Guest,
  night: Night,
  month: YearMonth,
) {
  require book.parties.has(party) and party.guests.has(guest)
  require nights_of(book.tariff, guest).has(night)

  spec entry = entry_for(party, guest, night)
  spec is_listed = by_month(book).get(month) is some(entries) and entries.has(entry)
  claim is_listed == (month.year == night.date.year and month.month == night.date.month)

  prove entries_of_guest(book.tariff, party, guest).has(entry)
  prove entries_of_party(book.tariff, party).has(entry)
  prove entries_of(book).has(entry)
}

// Over all the months, the owner hands over just what her guests' nights were taxed.
pub proof fn months_add_up(book: Book) {
  claim by_month(book).values().sum(tax_in)
    == book.parties.sum(party => tax_of(book.tariff, party.guests))

  sum_by_groups(
    entries_of(book),
    it => it.night.date.year_month(),
    by_month(book),
    it => it.night.tax,
  )
  parties_add_up(book.tariff, book.parties)
}

spec fn tax_in(entries: [Entry]) -> Int { entries.sum(it => it.night.tax) }

proof fn parties_add_up(tariff: Tariff, parties: [Party]) {
  require every party in parties { entries_of_party(tariff, party) returns _ }
  claim tax_in(parties.flat_map(party => entries_of_party(tariff, party)))
    == parties.sum(party => tax_of(tariff, party.guests))

  if parties.last() is some(party) {
    parties_add_up(tariff, parties[..parties.size - 1])
    guests_add_up(tariff, party, party.guests)
  }
}

proof fn guests_add_up(tariff: Tariff, party: Party, guests: [Guest]) {
  claim tax_in(guests.flat_map(guest => entries_of_guest(tariff, party, guest)))
    == tax_of(tariff, guests)

  if guests.size > 0 { guests_add_up(tariff, party, guests[..guests.size - 1]) }
}
