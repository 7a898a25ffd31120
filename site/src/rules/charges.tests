import ./fixtures { adult, altana, day, party_of, rialto, two_periods }
import ./ids { ExtraId }

// Rialto has one guest on the 1st, two on the 2nd, three on the 3rd and one on the 4th.
fn staggered_party() -> Party {
  var guest = adult(2, "2027-02-02", "2027-02-06")
  guest.change_room(day("2027-02-04"), altana)
  party_of([adult(1, "2027-02-01", "2027-02-04"), guest, adult(3, "2027-02-03", "2027-02-05")])
}

fn amounts(party: Party) -> List<(ChargeId, Cents)> {
  charges_of(two_periods(), party).map(charge => (charge.id, charge.amount))
}

test "a room is charged once a night, however many sleep in it" {
  var party = staggered_party()
  party.put_extra(Extra { id: ExtraId(1), name: "Spritz", quantity: 3, price: 4.50, guest: none })
  expect amounts(party) == [
    (:room(rialto, BillId(1)), 40_000),
    (:room(altana, BillId(1)), 16_000),
    (:extra(ExtraId(1)), 1350),
    (:tax(GuestId(1)), 1200),
    (:tax(GuestId(2)), 1600),
    (:tax(GuestId(3)), 800),
  ]
}

test "a split room is shared night by night among those who sleep in it" {
  var party = staggered_party()
  party.set_split(rialto, true)
  expect amounts(party)[..4] == [
    (:share(rialto, GuestId(1)), 10_000 + 5000 + 3334),
    (:share(rialto, GuestId(2)), 5000 + 3333),
    (:share(rialto, GuestId(3)), 3333 + 10_000),
    (:room(altana, BillId(1)), 16_000),
  ]
}

test "a room isn't charged for nights when it's empty" {
  party = party_of([adult(1, "2027-02-01", "2027-02-02"), adult(2, "2027-02-05", "2027-02-07")])
  expect amounts(party)[0] == (:room(rialto, BillId(1)), 30_000)
}

test "a room has no charge once its only guest is removed" {
  var party = staggered_party()
  party.remove_guest(GuestId(2))
  expect amounts(party).map(it => it.0)
    == [:room(rialto, BillId(1)), :tax(GuestId(1)), :tax(GuestId(3))]
}
