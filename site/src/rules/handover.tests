import ./fixtures { day }

test "a handover that was saved with no instalments is one payment" {
  saved = json.decode<Handover>(`{"date":"2027-03-01","amount":"98.00"}`)
  expect saved.instalments() == [Instalment { date: day("2027-03-01"), amount: 9800 }]
}
