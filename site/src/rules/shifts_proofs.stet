// Says what it is to shift a party to other dates, and proves that its guests keep their rooms.
import time { Date, days_between }
import ./guest { Guest, RoomChange }
import ./ids { are_distinct }
import ./letting { Letting, covers }
import ./new_nights { has_listed_rooms, keeps_prices }
import ./party { Party, has_prices }
import ./prices { PriceList }

// Each of the guest's dates is this many days later, and nothing else about them has changed.
pub spec fn is_shifted(was: Guest, now: Guest, days: Int) -> Bool {
  identical(now, Guest { ..was, stay: now.stay, changes: now.changes })
    and days_between(was.stay.arrival, now.stay.arrival) == days
    and days_between(was.stay.departure, now.stay.departure) == days
    and are_shifted(was.changes, now.changes, days)
}

pub spec fn are_shifted(before: [RoomChange], after: [RoomChange], days: Int) -> Bool {
  before.size == after.size and every at, was in before {
    after[at].room == was.room and days_between(was.first_night, after[at].first_night) == days
  }
}

pub spec fn stays_in_calendar(guest: Guest, days: Int) -> Bool {
  guest.stay.arrival.plus_days(days) is not none
    and guest.stay.departure.plus_days(days) is not none
    and every change in guest.changes { change.first_night.plus_days(days) is not none }
}

pub spec fn arrives_unborn(guest: Guest, days: Int) -> Bool {
  guest.born is some(born) and days < days_between(guest.stay.arrival, born)
}

// A party with no guests has no dates to shift.
pub spec fn days_to(party: Party, arrival: Date) -> Int {
  days_between(party.arrival() else arrival, arrival)
}

// There's no reason within the party to refuse the shift.
pub spec fn can_shift(party: Party, days: Int, list: PriceList) -> Bool {
  days == 0 or every guest in party.guests {
    stays_in_calendar(guest, days)
      and not arrives_unborn(guest, days)
      and has_listed_rooms(guest, list)
  }
}

pub proof fn shifted_guests_are_the_same(
  before: [Guest],
  after: [Guest],
  days: Int,
  list: PriceList,
) {
  require before.size == after.size and every at, was in before { is_shifted(was, after[at], days) }
  claim if are_distinct(before.map(it => Int(it.id))) { are_distinct(after.map(it => Int(it.id))) }
  claim if before.all(it => has_listed_rooms(it, list)) {
    after.all(it => has_listed_rooms(it, list))
  }
}

pub proof fn a_party_gets_the_dates_shown(before: Party, after: Party, arrival: Date) {
  spec days = days_to(before, arrival)
  spec are_all_shifted = before.guests.size == after.guests.size
    and every at, was in before.guests { is_shifted(was, after.guests[at], days) }
  claim if are_all_shifted and not before.guests.is_empty() {
    after.arrival() == arrival and after.departure() == before.departure_if_shifted_to(arrival)
  }

  if are_all_shifted and not before.guests.is_empty() {
    (had, has) = (before.guests, after.guests)
    the_ends_shift_too(had.map(it => it.stay.arrival), has.map(it => it.stay.arrival), days)
    the_ends_shift_too(had.map(it => it.stay.departure), has.map(it => it.stay.departure), days)
    prove is_later_by(before.arrival(), after.arrival(), days)
    prove is_later_by(before.departure(), after.departure(), days)
  }
}

pub spec fn is_later_by(was: Date?, now: Date?, days: Int) -> Bool {
  was is some(from) and now is some(to) and days_between(from, to) == days
}

proof fn the_ends_shift_too(before: [Date], after: [Date], days: Int) {
  require before.size == after.size
    and every at, was in before { days_between(was, after[at]) == days }
  claim if not before.is_empty() {
    is_later_by(before.min(), after.min(), days) and is_later_by(before.max(), after.max(), days)
  }
}

// Nobody gains or loses a night, or spends any night of their stay in another room than before.
pub proof fn a_guest_keeps_their_rooms(was: Guest, now: Guest, days: Int) {
  require is_shifted(was, now, days)
  claim now.stay.nights().size == was.stay.nights().size
  claim every at, night in was.stay.nights() {
    now.room_on(now.stay.nights()[at]) == was.room_on(night)
  }

  prove every at, night in was.stay.nights() {
    now.room_on(now.stay.nights()[at]) == was.room_on(night)
  } by {
    has_the_same_room(was, now, days, night, now.stay.nights()[at])
  }
}

pub proof fn a_shifted_guest_has_prices(
  before: [Letting],
  after: [Letting],
  was: Guest,
  now: Guest,
  days: Int,
) {
  require is_shifted(was, now, days) and has_prices(before, was) and keeps_prices(before, after)
  require every letting in after { covers(letting, now) }
  claim has_prices(after, now)

  a_guest_keeps_their_rooms(was, now, days)
  prove every night in was.stay.nights() { after.any(it => it.room == was.room_on(night)) }
  prove every night in now.stay.nights() { after.any(it => it.room == now.room_on(night)) }
}

proof fn has_the_same_room(was: Guest, now: Guest, days: Int, night: Date, later: Date) {
  require is_shifted(was, now, days) and days_between(night, later) == days
  claim now.room_on(later) == was.room_on(night)

  the_same_changes_are_made(was.changes, now.changes, days, night, later)
  the_same_change_is_latest(
    was.changes.filter(it => it.first_night <= night),
    now.changes.filter(it => it.first_night <= later),
    days,
  )
}

proof fn the_same_changes_are_made(
  before: [RoomChange],
  after: [RoomChange],
  days: Int,
  night: Date,
  later: Date,
) {
  require are_shifted(before, after, days) and days_between(night, later) == days
  claim are_shifted(
    before.filter(it => it.first_night <= night),
    after.filter(it => it.first_night <= later),
    days,
  )

  if before.size > 0 {
    the_same_changes_are_made(
      before[..before.size - 1],
      after[..after.size - 1],
      days,
      night,
      later,
    )
  }
}

proof fn the_same_change_is_latest(before: [RoomChange], after: [RoomChange], days: Int) {
  require are_shifted(before, after, days)
  claim before.max_by(it => it.first_night)?.room == after.max_by(it => it.first_night)?.room
}
