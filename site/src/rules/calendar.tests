import ./fixtures { adult, day, party_of, rialto }

fn with_a_gap() -> Party {
  party_of([adult(1, "2027-02-02", "2027-02-04"), adult(2, "2027-02-06", "2027-02-07")])
}

test "a party's stage follows its members" {
  stages = day("2027-02-01").through(day("2027-02-08")).map(date => stage_of(with_a_gap(), date))
  expect stages == [:expected, :arriving, :staying, :leaving, :expected, :arriving, :leaving, :gone]
}

test "another party can have a room between two bookings, but not during one" {
  expect bookings(with_a_gap(), rialto).map(it => (it.arrival.day, it.departure.day))
    == [(2, 4), (6, 7)]
  between = party_of([adult(1, "2027-02-04", "2027-02-06")], id: 2)
  during = party_of([adult(1, "2027-02-03", "2027-02-05")], id: 3)
  expect clashes([with_a_gap(), between, during], with_a_gap())
    == [Clash { room: rialto, other: "Party 3", nights: [day("2027-02-03")] }]
}
