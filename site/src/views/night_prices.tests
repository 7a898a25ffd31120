// Room prices that go by the night.
import test_tabs { BrowserTab, css }
import ./pricing { house_in_spring }
import ./reading { bill_totals, rows_of }

with test_tabs

fn enter_anna(tab: BrowserTab, arrival: Str, departure: Str) {
  tab.click("Front desk")
  tab.click("New party")
  tab.type("Name", "Anna")
  tab.type("Arrival", arrival)
  tab.type("Departure", departure)
  tab.type("Room", "Rialto")
  tab.click("Save")
  tab.click("Bills")
}

// Returns the rows of a room's details, and then its amount.
fn line_for(tab: BrowserTab, room: Str) -> List<Text> {
  tab.texts(css(".charge:has([aria-label='Options for Room {room}']) :is(small div, .number)"))
}

test "a weekend is billed at its own price, on screen and on paper, and old bills stay" {
  set_time_limit(2m)
  tab = house_in_spring()
  enter_anna(tab, "2027-04-01", "2027-04-04")
  expect line_for(tab, "Rialto")
    == ["1 night × €160.00, from 1 Apr", "2 nights × €200.00, from 2 Apr", "€560.00"]
  expect bill_totals(tab) == ["€572.00"]

  tab.click("Print bills")
  expect rows_of(tab, "Charges")[0]
    == "Room Rialto | 1 night × €160.00, from 1 Apr 2 nights × €200.00, from 2 Apr | €560.00"
  expect bill_totals(tab) == ["€572.00"]

  for at, total in ["€1,196.80", "€267.00", "€2,578.00", "€1,098.00", "€664.00"] {
    tab.visit("/parties/{at + 1}")
    expect tab.texts(css(".figures dd"))[3] == total
  }
}
