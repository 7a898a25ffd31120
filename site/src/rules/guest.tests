import ./fixtures { adult, altana, day, rialto }

test "a guest is a year older on the night of their birthday" {
  expect age_on(day("2017-02-25"), day("2027-02-24")) == 9
  expect age_on(day("2017-02-25"), day("2027-02-25")) == 10
  expect age_on(day("2016-02-29"), day("2026-02-28")) == 9
  expect age_on(day("2016-02-29"), day("2026-03-01")) == 10
}

test "ages agree with the calendar library" (born: Date, night: Date) {
  if born <= night { expect age_on(born, night) == born.months_until(night) / 12 }
}

test "a change of room lasts to the end of the stay, and replaces later ones" {
  var guest = adult(1, "2027-02-01", "2027-02-04")
  days = day("2027-01-31").through(day("2027-02-04"))

  guest.change_room(day("2027-02-03"), altana)
  expect days.map(it => guest.room_on(it)) == [none, rialto, rialto, altana, none]
  guest.change_room(day("2027-02-02"), rialto)
  expect guest.changes.is_empty()
  guest.change_room(day("2027-02-01"), altana)
  expect days.map(it => guest.room_on(it)) == [none, altana, altana, altana, none]
}

test "a guest is in the room of their latest change, in whatever order those are listed" {
  in_order: List<RoomChange> = [
    RoomChange { first_night: day("2027-02-02"), room: altana },
    RoomChange { first_night: day("2027-02-04"), room: rialto },
  ]
  changes = if each(true, false) { in_order } else { in_order.reversed() }
  var guest = Guest { ..adult(1, "2027-02-01", "2027-02-06"), changes }
  nights = guest.stay.nights()

  expect nights.map(it => guest.room_on(it)) == [rialto, altana, altana, rialto, rialto]
  guest.change_room(day("2027-02-05"), altana)
  expect nights.map(it => guest.room_on(it)) == [rialto, altana, altana, rialto, altana]
}
