import ./fixtures { adult, altana, day, high_period, low_period, tariff_of, two_periods }

fn taxes(guest: Guest) -> List<Cents> { nights_of(two_periods(), guest).map(night => night.tax) }

test "only the first five nights are taxed, even after a change of room" {
  var guest = adult(1, "2027-02-10", "2027-02-17")
  expect taxes(guest) == [400, 400, 400, 400, 400, 0, 0]
  guest.change_room(day("2027-02-14"), altana)
  expect taxes(guest) == [400, 400, 400, 400, 400, 0, 0]
  expect nights_of(two_periods(), guest)[5].reason == :past_limit
}

test "a birthday changes the reduction from that night on" {
  guest = adult(1, "2027-02-10", "2027-02-14")
  expect taxes(Guest { ..guest, born: day("2017-02-12") }) == [0, 0, 200, 200]
  expect taxes(Guest { ..guest, born: day("2010-02-13") }) == [200, 200, 200, 400]
}

test "a child's free nights count toward the limit" {
  child = Guest { ..adult(1, "2027-02-10", "2027-02-17"), born: day("2017-02-14") }
  expect taxes(child) == [0, 0, 0, 0, 200, 0, 0]
}

test "a new period changes the rate, and the count goes on" {
  expect taxes(adult(1, "2027-01-29", "2027-02-04")) == [280, 280, 280, 400, 400, 0]
}

test "each night goes by the limit of its own period" {
  stricter = tariff_of([Period { ..low_period(), night_limit: 2 }, high_period()])
  nights = nights_of(stricter, adult(1, "2027-01-29", "2027-02-04"))
  expect nights.map(night => night.tax) == [280, 280, 0, 400, 400, 0]
}

test "nights before the table begins have no rate, but still count" {
  guest = adult(1, "2026-12-30", "2027-01-05")
  expect taxes(guest) == [0, 0, 280, 280, 280, 0]
  expect nights_of(two_periods(), guest)[0].reason == :no_rate
}

test "an exempt guest pays nothing, and one of unknown age pays in full" {
  guest = adult(1, "2027-02-10", "2027-02-12")
  expect taxes(Guest { ..guest, exemption: "Coach driver" }) == [0, 0]
  expect taxes(Guest { ..guest, born: none }) == [400, 400]
}

test "a night gives its own age and period, and the first reason that fits" {
  child = Guest { ..adult(1, "2027-01-28", "2027-02-03"), born: day("2017-02-01") }
  nights = nights_of(two_periods(), child)
  expect nights[3..].map(night => (night.age, night.period, night.reason)) == [
    (9, low_period(), :by_age(Reduction { youngest: 0, oldest: 9, percent_off: 100 })),
    (10, high_period(), :by_age(Reduction { youngest: 10, oldest: 16, percent_off: 50 })),
    (10, high_period(), :past_limit),
  ]

  resident = nights_of(tariff_of([high_period()]), Guest { ..child, exemption: "Resident" })
  expect resident[3..].map(night => (night.age, night.reason))
    == [(9, :no_rate), (10, :exempt("Resident")), (10, :exempt("Resident"))]
}
