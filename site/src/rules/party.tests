import ./charges
import ./fixtures { adult, altana, day, party_of, price_list, rialto }
import ./prices { Room }

fn prices_of(party: Party, room: RoomId) -> List<Int> {
  letting = party.letting(room) else panic("they have that room")
  charges.nights_in(party, room).map(night => letting.cents_on(night))
}

test "a party's nights leave out those when nobody is staying" {
  party = party_of([
    adult(1, "2027-02-06", "2027-02-07"),
    adult(2, "2027-02-01", "2027-02-03"),
    adult(3, "2027-02-02", "2027-02-04"),
  ])
  expect party.nights().map(night => night.day) == [1, 2, 3, 6]
  expect party.arrival() == day("2027-02-01") and party.departure() == day("2027-02-07")
}

test "a party keeps the price at which it took each night, and takes others as they're listed" {
  var guest = adult(1, "2027-02-01", "2027-02-05")
  var party = party_of([guest])
  dearer = PriceList { rooms: price_list().rooms.map(room => Room { ..room, price: 500.00 }) }
  guest.change_room(day("2027-02-03"), altana)
  party.put_guest(guest, dearer)
  expect party.guests == [guest]
  expect prices_of(party, rialto) == [10_000, 10_000]
  expect prices_of(party, altana) == [50_000, 50_000]

  party.put_guest(adult(2, "2027-02-04", "2027-02-06"), dearer)
  expect prices_of(party, rialto) == [10_000, 10_000, 10_000, 50_000]
}

test "a shift starts from the first arrival, whoever is listed first, and takes changes of room" {
  var late = adult(1, "2027-02-03", "2027-02-06")
  late.change_room(day("2027-02-05"), altana)
  var party = party_of([late, adult(2, "2027-02-01", "2027-02-02")])

  // 2028 is a leap year.
  party.shift_to(day("2028-02-26"), price_list())
  var expected = adult(1, "2028-02-28", "2028-03-02")
  expected.change_room(day("2028-03-01"), altana)
  expect party.guests == [expected, adult(2, "2028-02-26", "2028-02-27")]
}

test "a shift prices new nights as they're listed, and leaves the others' prices on their dates" {
  var party = party_of([adult(1, "2027-02-01", "2027-02-05")])
  dearer = PriceList { rooms: price_list().rooms.map(room => Room { ..room, price: 500.00 }) }
  party.change_price(rialto, :set_between(day("2027-02-04"), day("2027-02-04"), 0.00), dearer)

  party.shift_to(day("2027-02-03"), dearer)
  expect prices_of(party, rialto) == [10_000, 0, 50_000, 50_000]
  party.shift_to(day("2027-03-01"), dearer)
  expect prices_of(party, rialto) == [50_000, 50_000, 50_000, 50_000]
  party.shift_to(day("2027-02-01"), dearer)
  expect prices_of(party, rialto) == [10_000, 10_000, 10_000, 0]
}

test "each guest's birth is compared with their own arrival, and may be on that day" {
  born = day("2027-01-10")
  baby = Guest { ..adult(2, "2027-02-03", "2027-02-05"), born }
  before = party_of([adult(1, "2027-02-01", "2027-02-05"), baby])
  var party = copy before
  expect party.shift_to(day("2027-01-07"), price_list()) fails NotYetBorn { name: "Guest 2", born }
  expect party == before
  party.shift_to(day("2027-01-08"), price_list())
  expect party.guests[1].stay.arrival == born
}

test "nobody is shifted if one guest would leave the calendar, or has a room that isn't listed" {
  in_altana = Guest { ..adult(2, "2027-02-01", "2027-02-05"), first_room: altana }
  before = party_of([adult(1, "2027-02-01", "2027-02-02"), in_altana])
  var party = copy before
  only_rialto = PriceList { rooms: price_list().rooms[..1] }
  expect party.shift_to(day("9999-12-28"), price_list()) fails Refusal.outside_calendar
  expect party.shift_to(day("2027-03-01"), only_rialto) fails Refusal.no_such_room
  expect party == before
  party.shift_to(day("9999-12-27"), price_list())
  expect party.departure() == day("9999-12-31")
}

test "a shift to the same date, or of a party with no guests, changes nothing" {
  before = party_of([adult(1, "2027-02-01", "2027-02-05")][..each(0, 1)])
  var party = copy before
  party.shift_to(day("2027-02-01"), PriceList { rooms: [] })
  expect party == before
}

test "a party isn't read if one of its nights has no price" {
  saved = json.encode(party_of([adult(1, "2027-02-01", "2027-02-05")]))
  expect json.try_decode<Party>(saved) is not none
  expect json.try_decode<Party>(saved.replace("2027-02-03", "2027-03-03")) is none
}

test "a guest can't have a room that the house doesn't" {
  var party = party_of([])
  expect party.put_guest(adult(1, "2027-02-01", "2027-02-05"), PriceList {
    rooms: [],
  }) fails Refusal.no_such_room
}

test "the last bill and a paid one can't be removed" {
  var party = party_of([])
  party.put_bill(Bill { id: BillId(2), payer: "Second payer", paid: 10.00 })
  expect party.remove_bill(BillId(2)) fails Refusal.has_payment
  party.remove_bill(BillId(1))
  expect party.remove_bill(BillId(2)) fails Refusal.last_bill
}
