import test_tabs { BrowserTab, css, open_tab }

with test_tabs

fn noon_of(tab: BrowserTab, date: Str) -> F64 {
  box = tab.bounding_box(css(".dates div", text: date))
  box.x + box.width / 2.0
}

test "a bar runs from the day of arrival to the day of departure" {
  tab = open_tab("/")
  expect tab.texts(css("[aria-label=Rialto] .booking")) == ["Moreau reunion", "Okafor family"]
  bar = tab.bounding_box(css("[aria-label=Altana] .booking"))
  expect (bar.x - noon_of(tab, "Fri 26")).abs() < 2.0
  expect (bar.x + bar.width - noon_of(tab, "Mon 1")).abs() < 2.0

  tab.click("A week later")
  expect tab.texts(css("[aria-label=Rialto] .booking")) == ["Okafor family"]
}

test "a free night starts a party there, and a double booking is pointed out" {
  tab = open_tab("/")
  tab.click("New party in Laguna on 25 Feb")
  tab.type("Name", "Eva Berg")
  tab.type("Departure", "2027-03-01")
  tab.click("Save")
  expect tab.is_visible("25 Feb 2027 to 1 Mar 2027")
  expect tab.texts(css(".alert")) == [
    "The tax rates began as examples, and need checking. Open the tax table",
    "Laguna is also let to “Friends from Porto” for 2 nights, from 27 Feb.",
  ]

  tab.click("Front desk")
  bars = tab.bounding_boxes(css("[aria-label=Laguna] .booking"))
  expect bars.size == 2 and not bars[0].overlaps(bars[1])
}

test "each free night shows its list price, and no other night does" {
  tab = open_tab("/house")
  tab.click("Edit Rialto")
  tab.type("Weekend price (€)", "200.05")
  tab.click("Save")
  tab.click("Front desk")

  // The chart starts on Monday 22 February. The Moreaus leave on the 26th, and the Okafors stay
  // from 3 to 7 March.
  expect tab.texts(css("[aria-label=Rialto] button")) == [
    "", "", "", "", "€200.05", "€200.05", "€160", "€160", "€160", "", "", "", "", "€160", "€160",
  ]
}
