// Prices the nights that a party takes for the first time, as a guest is entered or edited or its
// dates are shifted.
import time { Date }
import ./guest { Guest }
import ./ids { RoomId, are_distinct }
import ./letting { Letting, covers }
import ./party { Refusal, are_let }
import ./prices { PriceList }

// Each night that had a price still has it, from the same source.
pub spec fn keeps_prices(before: [Letting], after: [Letting]) -> Bool {
  before.size <= after.size and every at, was in before {
    after[at].room == was.room and after[at].agreed == was.agreed and every night: Date {
      not was.has_price_on(night) or after[at].price_on(night) == was.price_on(night)
    }
  }
}

// A night that had no price gets the list's if one of these guests sleeps in the room, and
// otherwise still has none. A room that's new to the party isn't split, and has no agreed price.
pub spec fn are_taken_as_listed(
  before: [Letting],
  after: [Letting],
  guests: [Guest],
  list: PriceList,
) -> Bool {
  every at, now in after {
    was = before.get(at) else Letting { room: now.room }
    now.is_split == was.is_split and now.agreed == was.agreed and every night: Date {
      was.has_price_on(night)
        or now.price_on(night)
          == if guests.any(it => it.room_on(night) == now.room) {
            list.price_on(now.room, night)
          } else {
            none
          }
    }
  }
}

pub spec fn has_listed_rooms(guest: Guest, list: PriceList) -> Bool {
  list.rooms.any(it => it.id == guest.first_room)
    and every change in guest.changes { list.rooms.any(it => it.id == change.room) }
}

// Adds a letting with no nights for each of these rooms that the party has never had.
pub fn with_rooms(lettings: [Letting], rooms: [RoomId], list: PriceList) -> List<Letting> {
  proved require are_distinct(lettings.map(it => Int(it.room)))
  claim if succeeds {
    are_distinct(result.map(it => Int(it.room))) and are_let(result, rooms)
  }

  claim if rooms.all(room => list.rooms.any(it => it.id == room)) { succeeds }
  claim if succeeds {
    lettings.size <= result.size and every at, letting in result {
      if at < lettings.size {
        identical(letting, lettings[at])
      } else {
        rooms.has(letting.room) and identical(letting, Letting { room: letting.room })
      }
    }
  }

  var all = lettings.list()
  for room in rooms {
    if all.any(it => it.room == room) { continue }
    if list.rooms.all(it => it.id != room) { fail Refusal.no_such_room }
    all.push(Letting { room })
  }

  all
}

pub fn with_nights_of(guest: Guest, lettings: [Letting], list: PriceList) -> List<Letting> {
  claim if has_listed_rooms(guest, list) { succeeds }
  claim if succeeds {
    keeps_prices(lettings, result) and result.size == lettings.size
  }

  claim if succeeds { are_taken_as_listed(lettings, result, [guest], list) }
  claim if succeeds {
    every now in result { covers(now, guest) }
  }

  var all = List<Letting>()
  for at, letting in lettings {
    invariant all.size == at and keeps_prices(lettings[..at], all)
    invariant are_taken_as_listed(lettings, all, [guest], list)
    invariant every now in all { covers(now, guest) }

    all.push(letting.with_nights(guest.nights_in(letting.room), list))
  }

  all
}

pub fn with_nights_of_all(guests: [Guest], lettings: [Letting], list: PriceList) -> List<Letting> {
  claim if guests.all(guest => has_listed_rooms(guest, list)) { succeeds }
  claim if succeeds {
    keeps_prices(lettings, result) and result.size == lettings.size
  }

  claim if succeeds { are_taken_as_listed(lettings, result, guests, list) }
  claim if succeeds {
    every now in result {
      every guest in guests { covers(now, guest) }
    }
  }

  var all = lettings.list()
  for at, guest in guests {
    invariant keeps_prices(lettings, all) and all.size == lettings.size
    invariant are_taken_as_listed(lettings, all, guests[..at], list)
    invariant every now in all {
      every done in guests[..at] { covers(now, done) }
    }

    all = with_nights_of(guest, all, list)
  }

  all
}
