// Tells when one person has been entered with two stays that meet. Their nights would be counted
// from 1 twice, so they could be taxed for more nights than the limit.
import time { Date }
import ./guest { Guest, Name }
import ./ids { PartyId }
import ./names { is_same_name, letters_of }
import ./party { Party }
import ./prices { PriceList }
import ./shifts_proofs { can_shift, days_to, is_shifted }
import ./tariff { Tariff }
import ./tax { Night, nights_of }

// A guest, and the party that they're listed in.
pub data Listing { party: PartyId, party_name: Name, guest: Guest }

pub data DoubleStay { first: Listing, second: Listing }

// This person already has a stay that meets or overlaps the new one.
pub data AlreadyStaying { party: Name, guest: Guest }

// Adults are often entered with no date of birth, so a name is enough unless two such dates differ.
fn is_same_person(a: Guest, b: Guest) -> Bool {
  claim if a.name == b.name and (a.born == b.born or a.born is none or b.born is none) { result }
  claim if a.born is not none and b.born is not none and a.born != b.born { not result }

  may_be_same = a.born is none or b.born is none or a.born == b.born
  may_be_same and is_same_name(a.name, b.name)
}

pub fn is_double_stay(a: Guest, b: Guest) -> Bool { a.stay.meets(b.stay) and is_same_person(a, b) }

proof fn goes_both_ways(a: Guest, b: Guest) { claim is_double_stay(a, b) == is_double_stay(b, a) }

pub spec fn stays_are_apart(parties: [Party]) -> Bool {
  every one in parties {
    every other in parties {
      every a in one.guests {
        every b in other.guests {
          (one.id == other.id and a.id == b.id) or not is_double_stay(a, b)
        }
      }
    }
  }
}

pub proof fn fewer_guests_stay_apart(before: [Party], after: [Party]) {
  require every party in after {
    any was in before {
      was.id == party.id and every guest in party.guests { was.guests.has(guest) }
    }
  }

  claim if stays_are_apart(before) { stays_are_apart(after) }
}

// `guest` is being entered in the party with this id, and was `before` if they were there already.
pub spec fn meets_nobody_new(parties: [Party], id: PartyId, guest: Guest, before: Guest?) -> Bool {
  every party in parties {
    every other in party.guests {
      (party.id == id and other.id == guest.id)
        or (before is some(was) and is_double_stay(other, was))
        or not is_double_stay(other, guest)
    }
  }
}

// Finds a stay that the guest's would meet, and that didn't meet it before this edit.
pub fn first_met(parties: [Party], id: PartyId, guest: Guest, unedited: Guest?) -> AlreadyStaying? {
  claim (result is none) == meets_nobody_new(parties, id, guest, unedited)

  for party in parties {
    for other in party.guests {
      if party.id == id and other.id == guest.id { continue }
      if unedited is some(was) and is_double_stay(other, was) { continue }
      if is_double_stay(other, guest) { return AlreadyStaying { party: party.name, guest: other } }
    }
  }

  none
}

pub proof fn one_guest_stays_apart(
  before: [Party],
  after: [Party],
  at: Int,
  guest: Guest,
  unedited: Guest?,
) {
  require 0 <= at < before.size == after.size and before[at].id == after[at].id
  require every place, party in before { place == at or identical(after[place], party) }
  require every now in after[at].guests { now == guest or before[at].guests.has(now) }
  require if unedited is some(was) { was.id == guest.id and before[at].guests.has(was) }
  require meets_nobody_new(before, before[at].id, guest, unedited)
  claim if stays_are_apart(before) { stays_are_apart(after) }

  if stays_are_apart(before) {
    prove meets_nobody_new(before, before[at].id, guest, none)
    prove every party in before {
      every other in party.guests {
        (party.id == before[at].id and other.id == guest.id) or not is_double_stay(guest, other)
      }
    }
  }
}

// Guests who are shifted by the same number of days meet just if they did before.
proof fn shifting_together_changes_nothing(before: [Guest], after: [Guest], days: Int) {
  require before.size == after.size and every at, was in before { is_shifted(was, after[at], days) }
  claim every i, a in after {
    every j, b in after { is_double_stay(a, b) == is_double_stay(before[i], before[j]) }
  }
}

pub spec fn makes_no_double_stay(others: [Guest], before: [Guest], after: [Guest]) -> Bool {
  every other in others {
    every at, now in after {
      is_double_stay(other, before[at]) or not is_double_stay(other, now)
    }
  }
}

// Finds one of `others` whose stay meets a guest's after a shift, and didn't before it.
pub fn newly_met(others: [Guest], before: [Guest], after: [Guest]) -> Guest? {
  proved require before.size == after.size
  claim (result is none) == makes_no_double_stay(others, before, after)

  for other in others {
    for at, now in after {
      if is_double_stay(other, now) and not is_double_stay(other, before[at]) { return other }
    }
  }

  none
}

// The party at this place can be shifted, and that gives none of its guests a new double stay in
// another.
pub spec fn is_free_to_shift(parties: [Party], at: Int, arrival: Date, list: PriceList) -> Bool {
  days = days_to(parties[at], arrival)
  can_shift(parties[at], days, list) and every place, party in parties {
    every other in party.guests {
      every was in parties[at].guests {
        every now: Guest {
          place == at
            or not is_shifted(was, now, days)
            or is_double_stay(other, was)
            or not is_double_stay(other, now)
        }
      }
    }
  }
}

pub proof fn a_free_shift_meets_nobody(
  parties: [Party],
  at: Int,
  arrival: Date,
  list: PriceList,
  guests: [Guest],
  place: Int,
) {
  require 0 <= at < parties.size and 0 <= place < parties.size and place != at
  require guests.size == parties[at].guests.size
  require every i, was in parties[at].guests {
    is_shifted(was, guests[i], days_to(parties[at], arrival))
  }

  claim if is_free_to_shift(parties, at, arrival, list) {
    makes_no_double_stay(parties[place].guests, parties[at].guests, guests)
  }
}

pub proof fn one_shift_stays_apart(before: [Party], after: [Party], at: Int, days: Int) {
  require 0 <= at < before.size == after.size and before[at].id == after[at].id
  require before[at].guests.size == after[at].guests.size
  require every i, was in before[at].guests { is_shifted(was, after[at].guests[i], days) }
  require every place, party in before {
    place == at
      or (identical(after[place], party)
        and makes_no_double_stay(party.guests, before[at].guests, after[at].guests))
  }

  claim if stays_are_apart(before) { stays_are_apart(after) }

  shifting_together_changes_nothing(before[at].guests, after[at].guests, days)
  prove every p, one in after {
    every q, other in after {
      every i, a in one.guests {
        every j, b in other.guests {
          if is_double_stay(a, b) { is_double_stay(before[p].guests[i], before[q].guests[j]) }
        }
      }
    }
  } by {
    goes_both_ways(a, b)
    goes_both_ways(before[p].guests[i], before[q].guests[j])
  }
}

pub fn find_double_stay(parties: [Party]) -> DoubleStay? {
  claim (result is none) == stays_are_apart(parties)

  find_by_name(listings_in(parties))
}

fn listings_in(parties: [Party]) -> List<Listing> {
  claim every party in parties {
    every guest in party.guests {
      result.has(Listing { party: party.id, party_name: party.name, guest })
    }
  }

  claim every listing in result {
    any party in parties {
      party.id == listing.party and party.guests.has(listing.guest)
    }
  }

  var all = List<Listing>()
  for party in parties {
    for guest in party.guests {
      all.push(Listing { party: party.id, party_name: party.name, guest })
    }
  }

  all
}

// Only names with the same letters are compared, so this stays quick in a book of many years.
fn find_by_name(listings: [Listing]) -> DoubleStay? {
  claim is_answer(listings, result)

  groups = listings.group_by(listed_letters)
  for _, namesakes in groups {
    invariant every key, done in groups { _rest.has(key) or are_apart(done) }

    if find_among(namesakes) is some(found) { return found }
  }

  prove every a in listings {
    every b in listings { not clash(a, b) }
  } by {
    spec namesakes = groups[listed_letters(a)]
    prove namesakes.has(a)
    prove every it in listings {
      if clash(a, it) { namesakes.has(it) }
    }
  }

  none
}

fn listed_letters(listing: Listing) -> List<u8> { letters_of(listing.guest.name) }

fn find_among(listings: [Listing]) -> DoubleStay? {
  claim is_answer(listings, result)

  for first in listings {
    if listings.first_where(it => clash(first, it)) is some(second) {
      return DoubleStay { first, second }
    }
  }

  none
}

spec fn is_answer(listings: [Listing], answer: DoubleStay?) -> Bool {
  found = answer else return are_apart(listings)
  listings.has(found.first) and listings.has(found.second) and clash(found.first, found.second)
}

spec fn are_apart(listings: [Listing]) -> Bool {
  every a in listings {
    every b in listings { not clash(a, b) }
  }
}

fn clash(a: Listing, b: Listing) -> Bool {
  (a.party != b.party or a.guest.id != b.guest.id) and is_double_stay(a.guest, b.guest)
}

// Nobody has the same night twice, and while they sleep here night after night, their count goes
// on.
pub proof fn a_person_has_one_count(
  tariff: Tariff,
  parties: [Party],
  one: Party,
  other: Party,
  a: Guest,
  b: Guest,
  night: Night,
  next: Night,
) {
  require stays_are_apart(parties) and parties.all_distinct(party => party.id)
  require parties.has(one) and parties.has(other)
  require one.guests.has(a) and other.guests.has(b) and is_same_person(a, b)
  require nights_of(tariff, a).has(night) and nights_of(tariff, b).has(next)

  spec days = time.days_between(night.date, next.date)
  claim if 0 <= days <= 1 {
    one.id == other.id and a.id == b.id and next.number == night.number + days
  }
}
