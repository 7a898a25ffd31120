// Values that the tests of several rules share.
import time { Date }
import ./book { Book, House }
import ./guest { Guest, Stay }
import ./ids { BillId, GuestId, PartyId, PeriodId, RoomId, SeasonId }
import ./money { Price }
import ./party { Bill, Party }
import ./prices { PriceList, Room, Season, SeasonPrice }
import ./tariff { Period, Reduction, Tariff }

pub fn day(text: Str) -> Date { Date.parse(text) else panic("that isn't a date") }

pub fn high_period() -> Period {
  Period {
    id: PeriodId(2),
    starts: day("2027-02-01"),
    name: "High season",
    rate: 4.00,
    night_limit: 5,
    reductions: [
      Reduction { youngest: 0, oldest: 9, percent_off: 100 },
      Reduction { youngest: 10, oldest: 16, percent_off: 50 },
    ],
  }
}

pub fn low_period() -> Period {
  Period {
    ..high_period(),
    id: PeriodId(1),
    starts: day("2027-01-01"),
    name: "Low season",
    rate: 2.80,
  }
}

pub fn tariff_of(periods: [Period]) -> Tariff {
  var made = Tariff()
  for period in periods {
    made.put(period) catch _ { panic("two periods start on one day") }
  }

  made
}

// The periods are out of order on purpose.
pub fn two_periods() -> Tariff { tariff_of([high_period(), low_period()]) }

pub const rialto = RoomId(1)
pub const altana = RoomId(2)

pub fn adult(id: Int, arrival: Str, departure: Str) -> Guest {
  Guest {
    id: GuestId(id),
    name: "Guest {id}",
    born: day("1980-06-15"),
    stay: Stay { arrival: day(arrival), departure: day(departure) },
    first_room: rialto,
    bill: BillId(1),
  }
}

pub fn price_list() -> PriceList {
  PriceList {
    rooms: [
      Room { id: rialto, name: "Rialto", price: 100.00 },
      Room { id: altana, name: "Altana", price: 80.00 },
    ],
  }
}

// It prices Rialto alone.
pub fn season(
  id: Int,
  first: Str,
  last: Str,
  price: Price,
  weekend_price: Price? = none,
) -> Season {
  Season {
    id: SeasonId(id),
    name: "Season {id}",
    first_night: day(first),
    last_night: day(last),
    prices: Map.of([rialto], room => (room, SeasonPrice { price, weekend_price })),
  }
}

// The party has two bills, whose ids are 1 and 2.
pub fn party_of(guests: [Guest], id: Int = 1) -> Party {
  var made = Party(PartyId(id), "Party {id}", Bill { id: BillId(1), payer: "First payer" })
  made.put_bill(Bill { id: BillId(2), payer: "Second payer" })
  for member in guests {
    made.put_guest(member, price_list()) catch _ { panic("that room isn't in the price list") }
  }

  made
}

pub fn book_of(parties: List<Party>) -> Book {
  Book(
    House { name: "Casa Prova", address: "Dorsoduro 1" },
    two_periods(),
    price_list().rooms,
    parties,
  )
}

pub fn anna(id: Int, arrival: Str, departure: Str) -> Guest {
  Guest { ..adult(id, arrival, departure), name: "Anna Weiß" }
}

pub fn with_anna() -> Book {
  book_of([party_of([anna(1, "2027-02-01", "2027-02-05")]), party_of([], id: 2)])
}
