// The terms on which a party has a room. A night's price is copied when they first take that night,
// so that a new price list doesn't change old bills.
import json { Json }
import time { Date }
import ./guest { Guest }
import ./ids { RoomId }
import ./money { Cents, Price }
import ./party { Refusal }
import ./prices { NightPrice, PriceList }

pub data Letting {
  room: RoomId,
  // A night that's dropped stays here, so that it has the same price if it's taken again.
  nights: Map<Date, NightPrice> = Map(),
  // This is the price of every night that has none of its own.
  agreed: Price? = none,
  is_split: Bool = false,
}

pub Letting is Json {
  version = 2

  fn upgrade(take old: LettingV1) -> Letting {
    Letting { room: old.room, agreed: old.price, is_split: old.is_split }
  }
}

// A letting as it was saved when a party had one price for a room.
data LettingV1 { room: RoomId, price: Price, is_split: Bool = false }

pub LettingV1 is Json

// Both nights of a range are included.
pub type PriceChange = agree(Price) | set_between(first: Date, last: Date, Price) | return_to_list

// Returns none if the party has never taken this night, and no price is agreed.
pub fn Letting.price_on(self, night: Date) -> NightPrice? {
  if @nights.get(night) is some(own) { return own }
  :by_hand(try @agreed)
}

pub fn Letting.has_price_on(self, night: Date) -> Bool {
  claim result == (@price_on(night) is not none)

  @agreed is not none or @nights.has(night)
}

pub fn Letting.cents_on(self, night: Date) -> Cents {
  proved require @has_price_on(night)
  claim never panics
  claim result == cents_of(self, night) and result >= 0

  (@price_on(night) else panic("the party hasn't taken that night")).amount().units
}

// Each night that the guest spends in the room has a price.
pub spec fn covers(letting: Letting, guest: Guest) -> Bool {
  every night: Date {
    guest.room_on(night) != letting.room or letting.has_price_on(night)
  }
}

// A night that the party has never taken costs it nothing.
pub spec fn cents_of(letting: Letting, night: Date) -> Int {
  claim 0 <= result <= 100_000_000

  match letting.price_on(night) {
    some(price) => price.amount().units
    none => 0
  }
}

// Gives each of these nights its list price, unless it already has a price.
pub fn Letting.with_nights(self, taken: [Date], list: PriceList) -> Letting {
  claim succeeds
    == (list.rooms.any(it => it.id == @room) or taken.all(night => @has_price_on(night)))
  claim if succeeds { identical(result, Letting { ..self, nights: result.nights }) }
  claim if succeeds {
    every night in taken { result.has_price_on(night) }
  }

  claim if succeeds {
    every night: Date {
      if taken.has(night) and not @has_price_on(night) {
        result.price_on(night) == list.price_on(@room, night)
      } else {
        result.price_on(night) == @price_on(night)
      }
    }
  }

  var nights = copy @nights
  for at, night in taken {
    invariant every date: Date {
      if taken[..at].has(date) and not @has_price_on(date) {
        nights.has(date) and nights.get(date) == list.price_on(@room, date)
      } else {
        nights.get(date) == @nights.get(date)
      }
    }

    if @has_price_on(night) { continue }
    nights[night] = list.price_on(@room, night) else fail Refusal.no_such_room
  }

  Letting { ..self, nights }
}

// `slept` has the nights on which the party has the room now.
pub fn Letting.repriced(self, change: PriceChange, slept: [Date], list: PriceList) -> Letting {
  claim fails == is_refused(change, @room, slept, list)
  claim if succeeds { is_repriced(self, result, change, slept, list) }

  match change {
    :agree(price) => Letting { ..self, nights: Map(), agreed: price }
    :set_between(first, last, price) => {
      chosen = slept.filter(night => first <= night <= last)
      if chosen.is_empty() { fail Refusal.no_such_night }
      var nights = copy @nights
      for at, night in chosen {
        invariant every date: Date {
          nights.get(date)
            == if chosen[..at].has(date) {
              some(NightPrice.by_hand(price))
            } else {
              @nights.get(date)
            }
        }

        nights[night] = :by_hand(price)
      }

      Letting { ..self, nights }
    }
    :return_to_list => Letting { ..self, nights: Map(), agreed: none }.with_nights(slept, list)
  }
}

pub spec fn is_refused(change: PriceChange, room: RoomId, slept: [Date], list: PriceList) -> Bool {
  match change {
    :agree(_) => false
    :set_between(first, last, _) => slept.all(night => night < first or last < night)
    :return_to_list => not slept.is_empty() and list.rooms.all(it => it.id != room)
  }
}

// This speaks of every date, so it covers the nights that were dropped and those that are to come.
pub spec fn is_repriced(
  was: Letting,
  now: Letting,
  change: PriceChange,
  slept: [Date],
  list: PriceList,
) -> Bool {
  now.room == was.room and now.is_split == was.is_split and every night: Date {
    now.price_on(night) == match change {
      :agree(price) => some(NightPrice.by_hand(price))
      :set_between(first, last, price) if slept.has(night) and first <= night <= last => {
        some(NightPrice.by_hand(price))
      }
      :set_between(_, _, _) => was.price_on(night)
      :return_to_list => if slept.has(night) { list.price_on(was.room, night) } else { none }
    }
  }
}
