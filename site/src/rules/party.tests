import ./fixtures { adult, altana, day, party_of, price_list, rialto }

test "a party's nights leave out those when nobody is staying" {
  party = party_of([
    adult(1, "2027-02-06", "2027-02-07"),
    adult(2, "2027-02-01", "2027-02-03"),
    adult(3, "2027-02-02", "2027-02-04"),
  ])
  expect party.nights().map(night => night.day) == [1, 2, 3, 6]
  expect party.arrival() == day("2027-02-01") and party.departure() == day("2027-02-07")
}

test "a party keeps the price at which it took a room" {
  var guest = adult(1, "2027-02-01", "2027-02-05")
  var party = party_of([guest])
  guest.change_room(day("2027-02-03"), altana)
  party.put_guest(guest, price_list().map(room => Room { ..room, price: 500.00 }))
  expect party.guests == [guest]
  expect party.letting(rialto) == Letting { room: rialto, price: 100.00 }
  expect party.letting(altana) == Letting { room: altana, price: 500.00 }
}

test "a guest can't have a room that the house doesn't" {
  var party = party_of([])
  expect party.put_guest(adult(1, "2027-02-01", "2027-02-05"), []) fails Refusal.no_such_room
}

test "the last bill and a paid one can't be removed" {
  var party = party_of([])
  party.put_bill(Bill { id: BillId(2), payer: "Second payer", paid: 10.00 })
  expect party.remove_bill(BillId(2)) fails Refusal.has_payment
  party.remove_bill(BillId(1))
  expect party.remove_bill(BillId(2)) fails Refusal.last_bill
}
