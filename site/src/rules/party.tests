import ./charges
import ./fixtures { adult, altana, day, party_of, price_list, rialto }
import ./prices { Room }

fn prices_of(party: Party, room: RoomId) -> List<Int> {
  letting = party.letting(room) else panic("they have that room")
  charges.nights_in(party, room).map(night => letting.cents_on(night))
}

test "a party's nights leave out those when nobody is staying" {
  party = party_of([
    adult(1, "2027-02-06", "2027-02-07"),
    adult(2, "2027-02-01", "2027-02-03"),
    adult(3, "2027-02-02", "2027-02-04"),
  ])
  expect party.nights().map(night => night.day) == [1, 2, 3, 6]
  expect party.arrival() == day("2027-02-01") and party.departure() == day("2027-02-07")
}

test "a party keeps the price at which it took each night, and takes others as they're listed" {
  var guest = adult(1, "2027-02-01", "2027-02-05")
  var party = party_of([guest])
  dearer = PriceList { rooms: price_list().rooms.map(room => Room { ..room, price: 500.00 }) }
  guest.change_room(day("2027-02-03"), altana)
  party.put_guest(guest, dearer)
  expect party.guests == [guest]
  expect prices_of(party, rialto) == [10_000, 10_000]
  expect prices_of(party, altana) == [50_000, 50_000]

  party.put_guest(adult(2, "2027-02-04", "2027-02-06"), dearer)
  expect prices_of(party, rialto) == [10_000, 10_000, 10_000, 50_000]
}

test "a party isn't read if one of its nights has no price" {
  saved = json.encode(party_of([adult(1, "2027-02-01", "2027-02-05")]))
  expect json.try_decode<Party>(saved) is not none
  expect json.try_decode<Party>(saved.replace("2027-02-03", "2027-03-03")) is none
}

test "a guest can't have a room that the house doesn't" {
  var party = party_of([])
  expect party.put_guest(adult(1, "2027-02-01", "2027-02-05"), PriceList {
    rooms: [],
  }) fails Refusal.no_such_room
}

test "the last bill and a paid one can't be removed" {
  var party = party_of([])
  party.put_bill(Bill { id: BillId(2), payer: "Second payer", paid: 10.00 })
  expect party.remove_bill(BillId(2)) fails Refusal.has_payment
  party.remove_bill(BillId(1))
  expect party.remove_bill(BillId(2)) fails Refusal.last_bill
}
