// Sorts the nights of every stay into months, for the tax that's handed over.
import time { YearMonth }
import ./book { Book }
import ./guest { Guest, Name }
import ./ids { GuestId, PartyId }
import ./money { Cents }
import ./party { Party }
import ./tariff { Tariff }
import ./tax { Night, Reason }

// One night of one guest.
pub data Entry { party: PartyId, guest: GuestId, name: Text, night: Night }

// Nights that cost the same, and for the same reason.
pub data Category { reason: Reason, nightly: Cents, nights: Int, tax: Cents }

// A guest's nights in one month.
pub data Visit { first: Entry, last: Entry, nights: Int, taxed_nights: Int, tax: Cents }

pub fn entry_for(party: Party, guest: Guest, night: Night) -> Entry {
  // The proofs about months rely on this to list a night under the right guest.
  claim (result.party, result.guest) == (party.id, guest.id)
  claim result.name == guest.name and identical(result.night, night)

  Entry { party: party.id, guest: guest.id, name: guest.name, night }
}

pub fn entries_of_guest(tariff: Tariff, party: Party, guest: Guest) -> List<Entry> {
  tax.nights_of(tariff, guest).map(night => entry_for(party, guest, night))
}

pub fn entries_of_party(tariff: Tariff, party: Party) -> List<Entry> {
  party.guests.flat_map(guest => entries_of_guest(tariff, party, guest))
}

pub fn entries_of(book: Book) -> List<Entry> {
  book.parties.flat_map(party => entries_of_party(book.tariff, party))
}

// A night belongs to the month of its evening, whenever its bill is paid.
pub fn by_month(book: Book) -> Map<YearMonth, List<Entry>> {
  entries_of(book).group_by(entry => entry.night.date.year_month())
}

pub fn total(entries: [Entry]) -> Cents { entries.sum(entry => entry.night.tax) }
pub fn taxed_nights(entries: [Entry]) -> Int { entries.count(entry => entry.night.tax > 0) }

// Picks out the nights of the guests whom `Book.remove_samples` would remove.
pub fn made_up_among(book: Book, entries: [Entry], made_up: [Name]) -> List<Entry> {
  entries.filter(entry => book.samples.has(entry.party) and made_up.any(it => it == entry.name))
}

// The dearest come first.
pub fn categories(entries: [Entry]) -> List<Category> {
  // The rows add up to the month's figures, and each counts all the nights of its own kind.
  claim result.sum(row => row.tax) == entries.sum(it => it.night.tax)
  claim result.sum(row => row.nights) == entries.size
  claim every row in result { is_category_in(entries, row) }

  by_kind = entries.group_by(entry => (entry.night.reason, entry.night.tax))
  groups = by_kind.values()
  var found = List<Category>()
  for at, group in groups {
    invariant found.sum(row => row.tax) == groups[..at].sum(done => done.sum(it => it.night.tax))
    invariant found.sum(row => row.nights) == groups[..at].sum(done => done.sum(_ => 1))
    invariant every row in found { is_category_in(entries, row) }

    found.push(category_of(group))
  }

  proof sum_by_groups(entries, it => (it.night.reason, it.night.tax), by_kind, it => it.night.tax)
  proof sum_by_groups(entries, it => (it.night.reason, it.night.tax), by_kind, _ => 1)
  proof sum_bounds(entries, _ => 1, 1, 1)

  found.sorted_by(it => (-it.nightly, -it.nights))
}

fn category_of(group: [Entry]) -> Category {
  proved require group.size > 0 and every it in group { it.night.tax == group[0].night.tax }
  claim result.tax == group.sum(it => it.night.tax) and result.nights == group.sum(_ => 1)

  night = group[0].night
  Category {
    reason: night.reason,
    nightly: night.tax,
    nights: group.size,
    tax: group.size * night.tax,
  }
}

spec fn is_category_in(entries: [Entry], row: Category) -> Bool {
  own = entries.filter(it => (it.night.reason, it.night.tax) == (row.reason, row.nightly))
  row.nights == own.size and row.tax == row.nights * row.nightly
}

pub fn visits(entries: [Entry]) -> List<Visit> {
  // The rows add up to the month's figures, and each has all the nights of its own guest.
  claim result.sum(row => row.tax) == entries.sum(it => it.night.tax)
  claim result.sum(row => row.nights) == entries.size
  claim result.sum(row => row.taxed_nights) == entries.count(it => it.night.tax > 0)
  claim every row in result { is_visit_in(entries, row) }

  by_guest = entries.group_by(entry => (entry.party, entry.guest))
  groups = by_guest.values()
  var found = List<Visit>()
  for at, own in groups {
    invariant found.sum(row => row.tax) == groups[..at].sum(done => done.sum(it => it.night.tax))
    invariant found.sum(row => row.nights) == groups[..at].sum(done => done.sum(_ => 1))
    invariant found.sum(row => row.taxed_nights) == groups[..at].sum(done => done.sum(one_if_taxed))
    invariant every row in found { is_visit_in(entries, row) }

    found.push(visit_of(own))
  }

  proof sum_by_groups(entries, it => (it.party, it.guest), by_guest, it => it.night.tax)
  proof sum_by_groups(entries, it => (it.party, it.guest), by_guest, _ => 1)
  proof sum_by_groups(entries, it => (it.party, it.guest), by_guest, one_if_taxed)
  proof sum_bounds(entries, _ => 1, 1, 1)

  found.sorted_by(visit => visit.first.night.date)
}

fn visit_of(own: [Entry]) -> Visit {
  claim result.tax == own.sum(it => it.night.tax) and result.nights == own.sum(_ => 1)
  claim result.taxed_nights == own.sum(one_if_taxed)

  Visit {
    first: own[0],
    last: own[own.size - 1],
    nights: own.size,
    taxed_nights: taxed_nights(own),
    tax: total(own),
  }
}

spec fn one_if_taxed(entry: Entry) -> Int {
  if entry.night.tax > 0 { 1 } else { 0 }
}

spec fn is_visit_in(entries: [Entry], row: Visit) -> Bool {
  own = entries.filter(it => (it.party, it.guest) == (row.first.party, row.first.guest))
  own.first() == row.first
    and own.last() == row.last
    and row.nights == own.size
    and row.taxed_nights == own.count(it => it.night.tax > 0)
    and row.tax == own.sum(it => it.night.tax)
}
