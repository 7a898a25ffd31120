import ./fixtures { altana, day, rialto, season }

const rooms: List<Room> = [
  Room { id: rialto, name: "Rialto", price: 160.00, weekend_price: 200.00 },
  Room { id: altana, name: "Altana", price: 190.00 },
]

fn amounts(list: PriceList, room: RoomId, first: Str, last: Str) -> List<Int> {
  day(first)
    .through(day(last))
    .filter_map(night => list.price_on(room, night))
    .map(it => it.amount().units / 100)
}

test "a weekend price is for Friday and Saturday nights" {
  list = PriceList { rooms }

  // 1 April 2027 is a Thursday.
  expect amounts(list, rialto, "2027-04-01", "2027-04-07") == [160, 200, 200, 160, 160, 160, 160]
  expect list.price_on(altana, day("2027-04-02")) == :usual(190.00)
  expect list.price_on(RoomId(9), day("2027-04-02")) is none
}

test "the shortest season counts, and in a tie the later, in whatever order they were entered" {
  seasons: List<Season> = [
    season(1, "2027-04-05", "2027-04-16", 180.00, weekend_price: 220.00),
    season(2, "2027-04-08", "2027-04-09", 300.00),
    season(3, "2027-04-09", "2027-04-10", 250.00),
  ]
  list = PriceList { rooms, seasons: if each(true, false) { seasons } else { seasons.reversed() } }
  expect amounts(list, rialto, "2027-04-04", "2027-04-11")
    == [160, 180, 180, 180, 300, 250, 250, 180]
  expect list.price_on(rialto, day("2027-04-16")) == :season_weekend(220.00, "Season 1")
  expect list.price_on(rialto, day("2027-04-17")) == :weekend(200.00)
}

test "a season that doesn't price a room is passed over for it" {
  var long = season(1, "2027-04-01", "9999-12-31", 180.00)
  long.prices[altana] = SeasonPrice { price: 195.00 }
  list = PriceList { rooms, seasons: [long, season(2, "2027-04-09", "2027-04-09", 0.00)] }
  expect amounts(list, rialto, "2027-04-08", "2027-04-10") == [180, 0, 180]
  expect list.price_on(altana, day("2027-04-09")) == :season(195.00, "Season 1")
}
