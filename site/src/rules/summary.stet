// Sorts the nights of every stay into months, for the tax that's handed over.
import time { YearMonth }
import ./book { Book }
import ./guest { Guest }
import ./ids { GuestId, PartyId }
import ./money { Cents }
import ./party { Party }
import ./tariff { Tariff }
import ./tax { Night, Reason }

// One night of one guest.
pub data Entry { party: PartyId, guest: GuestId, name: Text, night: Night }

// Nights that cost the same, and for the same reason.
pub data Category { reason: Reason, nightly: Cents, nights: Int }

// A guest's nights in one month.
pub data Visit { first: Entry, last: Entry, nights: Int, taxed_nights: Int, tax: Cents }

pub fn entry_for(party: Party, guest: Guest, night: Night) -> Entry {
  Entry { party: party.id, guest: guest.id, name: guest.name, night }
}

pub fn entries_of_guest(tariff: Tariff, party: Party, guest: Guest) -> List<Entry> {
  tax.nights_of(tariff, guest).map(night => entry_for(party, guest, night))
}

pub fn entries_of_party(tariff: Tariff, party: Party) -> List<Entry> {
  party.guests.flat_map(guest => entries_of_guest(tariff, party, guest))
}

pub fn entries_of(book: Book) -> List<Entry> {
  book.parties.flat_map(party => entries_of_party(book.tariff, party))
}

// A night belongs to the month of its evening, whenever its bill is paid.
pub fn by_month(book: Book) -> Map<YearMonth, List<Entry>> {
  entries_of(book).group_by(entry => entry.night.date.year_month())
}

pub fn total(entries: [Entry]) -> Cents { entries.sum(entry => entry.night.tax) }
pub fn taxed_nights(entries: [Entry]) -> Int { entries.count(entry => entry.night.tax > 0) }

// The dearest come first.
pub fn categories(entries: [Entry]) -> List<Category> {
  groups = entries.group_by(entry => (entry.night.reason, entry.night.tax))
  found =
    groups.map((kind, group) => Category { reason: kind.0, nightly: kind.1, nights: group.size })
  found.sorted_by(it => (-it.nightly, -it.nights))
}

pub fn visits(entries: [Entry]) -> List<Visit> {
  found = entries.group_by(entry => (entry.party, entry.guest)).map((_, own) => Visit {
    first: own[0],
    last: own[own.size - 1],
    nights: own.size,
    taxed_nights: taxed_nights(own),
    tax: total(own),
  })

  found.sorted_by(visit => visit.first.night.date)
}
