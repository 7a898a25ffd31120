import ./fixtures { day, high_period, low_period, two_periods }

test "a period lasts from its first day until the next one starts" {
  expect two_periods().period_on(day("2026-12-31")) is none
  expect two_periods().period_on(day("2027-01-01")) == low_period()
  expect two_periods().period_on(day("2027-01-31")) == low_period()
  expect two_periods().period_on(day("2027-02-01")) == high_period()
  expect two_periods().period_on(day("9999-12-31")) == high_period()
}

test "a reduction includes both of its ages" {
  percents = [0, 9, 10, 16, 17].map(age => high_period().reduction_at(age)?.percent_off else 0)
  expect percents == [100, 100, 50, 50, 0]
}

test "where reductions overlap, the largest applies" {
  var period = high_period()
  period.reductions.insert(0, Reduction { youngest: 5, oldest: 25, percent_off: 70 })
  percents = [5, 12, 25].map(age => period.reduction_at(age)?.percent_off else 0)
  expect percents == [100, 70, 70]
}

test "two periods can't start on the same day" {
  var tariff = two_periods()
  dearer = Period { ..high_period(), rate: 5.00 }
  expect tariff.put(Period { ..dearer, id: PeriodId(3) }) fails DateTaken {}
  expect tariff.put(Period { ..dearer, id: low_period().id }) fails DateTaken {}
  tariff.put(dearer)
  expect tariff.periods == [low_period(), dearer]
}
