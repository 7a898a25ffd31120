// Says who is in the house, and when.
import time { Date }
import ./charges
import ./ids { RoomId }
import ./party { Party }

// An unbroken run of nights for which a party has a room.
pub data Booking { arrival: Date, departure: Date }

// Another party has the same room on these nights.
pub data Clash { room: RoomId, other: Text, nights: List<Date> }

// These are in the order in which they need the owner's attention.
pub table Stage | label: Str {
  leaving       | "Leaving today"
  arriving      | "Arriving today"
  staying       | "In the house"
  expected      | "Expected"
  empty         | "No guests yet"
  gone          | "Left"
}

// A date at the very end of the calendar stays where it is.
pub fn shift(date: Date, days: Int) -> Date { date.plus_days(days) else date }

// Members come and go on different days, so a party is leaving if any one of them is.
pub fn stage_of(party: Party, today: Date) -> Stage {
  if party.guests.is_empty() { return :empty }
  if party.guests.any(it => it.stay.departure == today) { return :leaving }
  if party.guests.any(it => it.stay.arrival == today) { return :arriving }
  if party.guests.any(it => it.stay.has_night(today)) { return :staying }
  if party.guests.any(it => it.stay.arrival > today) { :expected } else { :gone }
}

pub fn bookings(party: Party, room: RoomId) -> List<Booking> {
  var found = List<Booking>()
  for night in charges.nights_in(party, room) {
    if edit found.last() is some(last) and last.departure == night {
      last.departure = shift(night, 1)
    } else {
      found.push(Booking { arrival: night, departure: shift(night, 1) })
    }
  }

  found
}

pub fn is_here_between(party: Party, first: Date, last: Date) -> Bool {
  party.guests.any(guest => guest.stay.arrival <= last and first <= guest.stay.departure)
}

// A double booking is allowed and pointed out, since swapping two parties' rooms has to pass
// through one.
pub fn clashes(parties: [Party], party: Party) -> List<Clash> {
  var found = List<Clash>()
  for letting in party.lettings {
    own = charges.nights_in(party, letting.room)
    if own.is_empty() { continue }
    for other in parties {
      if other.id == party.id or not is_here_between(other, own[0], own[own.size - 1]) { continue }
      nights = charges.nights_in(other, letting.room).filter(night => own.has(night))
      if not nights.is_empty() {
        found.push(Clash { room: letting.room, other: other.name, nights })
      }
    }
  }

  found
}
