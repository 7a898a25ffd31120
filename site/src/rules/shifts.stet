// Shifts a whole party to other dates, which the screen calls "Move the dates…". This is a part of
// party.stet, since it changes fields that no other module may.
part of party

import ./charges_proofs { each_night_has_a_price }
import ./shifts_proofs {
  a_party_gets_the_dates_shown, a_shifted_guest_has_prices, arrives_unborn, can_shift, days_to,
  is_later_by, is_shifted, shifted_guests_are_the_same, stays_in_calendar,
}

// This guest would arrive before their date of birth.
pub data NotYetBorn { name: Name, born: Date }

// Returns none if there's no guest, or it would be outside the calendar.
pub fn Party.departure_if_shifted_to(self, arrival: Date) -> Date? {
  claim every last: Date {
    (result == last) == is_later_by(@departure(), last, days_to(self, arrival))
  }

  arrival.plus_days(time.days_between(try @arrival(), try @departure()))
}

// Takes the whole party to a new first arrival. As in `put_guest`, `list` prices only the nights on
// which it has never had that room.
pub fn Party.shift_to(edit self, arrival: Date, list: PriceList) {
  spec by = days_to(old self, arrival)
  claim if can_shift(old self, by, list) { succeeds }
  claim if fails or by == 0 { identical(self, old self) }
  claim if succeeds { is_party_shifted(old self, self, by, list) }

  // The party gets the dates that the form showed, and nobody is shifted to before their birth.
  claim if succeeds and not @guests.is_empty() {
    @arrival() == arrival and @departure() == (old self).departure_if_shifted_to(arrival)
  }

  claim if succeeds and by != 0 {
    every guest in @guests { not (guest.born is some(born) and guest.stay.arrival < born) }
  }

  days = time.days_between(@arrival() else return, arrival)
  proof each_night_has_a_price(self)
  if days == 0 {
    // The claim about the dates has to hold here too, where the party is the same before and after.
    proof a_party_gets_the_dates_shown(self, self, arrival)
    return
  }

  guests = all_shifted(@guests, days)
  proof shifted_guests_are_the_same(@guests, guests, days, list)
  lettings = with_nights_of_all(guests, @lettings, list)
  prove are_distinct(lettings.map(it => Int(it.room)))
  prove every was in @guests { are_let(lettings, was.rooms()) }
  prove every at, now in guests {
    now.rooms() == @guests[at].rooms() and are_let(lettings, now.rooms())
  }

  prove every at, now in guests { has_prices(lettings, now) } by {
    a_shifted_guest_has_prices(@lettings, lettings, @guests[at], now, days)
  }

  @lettings = lettings
  @guests = guests
  proof a_party_gets_the_dates_shown(old self, self, arrival)
}

// Only the guests' dates have changed, and the prices of nights that had none.
pub spec fn is_party_shifted(before: Party, after: Party, days: Int, list: PriceList) -> Bool {
  identical(after, Party { ..before, guests: after.guests, lettings: after.lettings })
    and after.guests.size == before.guests.size
    and (every at, was in before.guests { is_shifted(was, after.guests[at], days) })
    and (days == 0 or before.guests.all(was => not arrives_unborn(was, days)))
    and after.lettings.size == before.lettings.size
    and keeps_prices(before.lettings, after.lettings)
    and are_taken_as_listed(before.lettings, after.lettings, after.guests, list)
}

fn all_shifted(guests: [Guest], days: Int) -> List<Guest> {
  claim succeeds
    == every it in guests { stays_in_calendar(it, days) and not arrives_unborn(it, days) }
  claim if succeeds {
    result.size == guests.size and every at, was in guests {
      is_shifted(was, result[at], days) and result[at].rooms() == was.rooms()
    }
  }

  claim if succeeds {
    every guest in result { not (guest.born is some(born) and guest.stay.arrival < born) }
  }

  var all = List<Guest>()
  for at, was in guests {
    invariant all.size == at and every done, now in all {
      is_shifted(guests[done], now, days) and now.rooms() == guests[done].rooms()
    }

    invariant every it in guests[..at] {
      stays_in_calendar(it, days) and not arrives_unborn(it, days)
    }

    now = was.shifted(days) else fail Refusal.outside_calendar
    if now.born is some(born) and now.stay.arrival < born {
      fail NotYetBorn { name: now.name, born }
    }

    all.push(now)
  }

  all
}
