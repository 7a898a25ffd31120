import ./fixtures { altana, day, rialto }

const rooms: List<Room> = [
  Room { id: rialto, name: "Rialto", price: 160.00, weekend_price: 200.00 },
  Room { id: altana, name: "Altana", price: 190.00 },
]

fn amounts(list: PriceList, room: RoomId, first: Str, last: Str) -> List<Int> {
  day(first)
    .through(day(last))
    .filter_map(night => list.price_on(room, night))
    .map(it => it.amount().units / 100)
}

test "a weekend price is for Friday and Saturday nights" {
  list = PriceList { rooms }

  // 1 April 2027 is a Thursday.
  expect amounts(list, rialto, "2027-04-01", "2027-04-07") == [160, 200, 200, 160, 160, 160, 160]
  expect list.price_on(altana, day("2027-04-02")) == :usual(190.00)
  expect list.price_on(RoomId(9), day("2027-04-02")) is none
}
