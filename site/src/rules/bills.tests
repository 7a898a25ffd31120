import ./fixtures { adult, party_of, rialto, two_periods }
import ./guest { Guest }
import ./ids { ChargeId, ExtraId, GuestId }
import ./party { Extra }

const room = ChargeId.room(rialto, BillId(1))
const taxi = ChargeId.extra(ExtraId(1))
const first_tax = ChargeId.tax(GuestId(1))
const second_tax = ChargeId.tax(GuestId(2))

fn two_payers() -> Party {
  second = Guest { ..adult(2, "2027-02-02", "2027-02-04"), bill: BillId(2) }
  var party = party_of([adult(1, "2027-02-01", "2027-02-04"), second])
  party.put_extra(Extra {
    id: ExtraId(1),
    name: "Taxi",
    quantity: 1,
    price: 70.00,
    guest: second.id,
  })

  party
}

fn placed(party: Party) -> List<List<ChargeId>> {
  statements_of(two_periods(), party).map(it => it.charges.map(charge => charge.id))
}

test "charges start on their guest's bill" {
  expect placed(two_payers()) == [[room, first_tax], [taxi, second_tax]]
  figures = statements_of(two_periods(), two_payers()).map(it => (it.total(), it.tax()))
  expect figures == [(31_200, 1200), (7800, 800)]
}

test "a charge that's moved leaves its old bill" {
  var party = two_payers()
  party.move_charge(room, BillId(2))
  party.order = [second_tax, room]
  expect placed(party) == [[first_tax], [second_tax, room, taxi]]
}

test "the charges of a removed bill go to one that's left" {
  var party = two_payers()
  party.move_charge(room, BillId(2))
  party.remove_bill(BillId(2))
  expect placed(party) == [[room, taxi, first_tax, second_tax]]
}

test "a removed guest's tax goes, and their extras are still billed" {
  var party = two_payers()
  party.remove_guest(GuestId(2))
  expect placed(party) == [[room, taxi, first_tax], []]
}
