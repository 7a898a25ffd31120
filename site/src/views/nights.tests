import test_tabs { css, open_tab }
import ./party_helpers { begin_party }
import ./screen_helpers { bill_totals, guest_taxes, month_figures, rooms_on, windows_on }

with test_tabs

test "each window has its night's number, tax and reason" {
  tab = open_tab("/parties/3")
  expect windows_on(tab, 2) == [
    "1 – Age 9", "2 – Age 9", "3 €2.00 Age 10", "4 €2.00 Age 10", "5 €2.00 Age 10",
    "6 – Past limit", "7 – Past limit",
  ]
  expect windows_on(tab, 4)
    == ["1 €2.00 Age 16", "2 €2.00 Age 16", "3 €4.00 Full rate", "4 €4.00 Full rate"]
  expect windows_on(tab, 5) == ["1 – Exempt", "2 – Exempt"]
  expect guest_taxes(tab) == ["€20.00", "€6.00", "€20.00", "€12.00", "€0.00"]

  lights = ["lit", "half_lit", "shuttered", "unlit"].map(it => tab.count(css(".window.light-{it}")))
  expect lights == [12, 5, 4, 5] and tab.count(css(".birthday")) == 2
}

test "windows stand under their dates and over their rooms" {
  tab = open_tab("/parties/3")
  date = tab.bounding_box(css(".facade thead th", text: "Fri 26 Feb"))
  for name in ["Claire Moreau", "Nils Lindqvist"] {
    expect date.x <= tab.bounding_box("{name}, 26 Feb").x < date.x + date.width
  }

  expect tab.bounding_box(css("tbody:nth-of-type(1) .room", text: "Altana")).x == date.x
}

test "a birthday night is explained" {
  tab = open_tab("/parties/3")
  tab.click("Léa Moreau, 24 Feb")
  expect tab.texts(css(".verdict")) == ["€2.00 Ages 10–16: 50% off"]
  expect tab.texts(css("aside dd")) == [
    "Night 3 of the stay. Tax stops after night 5.",
    "Turns 10 on this day.",
    "€4.00 a night (High season, from 1 Feb 2027).",
    "February 2027",
    "€160.00 for Rialto. Usual price.",
  ]
}

test "a child who was born on 29 February is older from 1 March in a common year" {
  set_time_limit(2m)
  tab = open_tab("/")
  begin_party(tab, "Lia", "2030-02-27", "2030-03-03", room: "Rialto")
  tab.type("Date of birth", "2020-02-29")
  tab.click("Save")
  expect windows_on(tab, 1) == ["1 – Age 9", "2 – Age 9", "3 €2.00 Age 10", "4 €2.00 Age 10"]
  tab.click("Lia, 1 Mar")
  expect tab.texts(css("aside dd"))[1] == "Turns 10 on this day."

  tab.click("Bills")
  expect bill_totals(tab) == ["€644.00"]
  expect month_figures(tab, "2030-02") == ["1", "2", "0", "€0.00"]
  expect month_figures(tab, "2030-03") == ["1", "2", "2", "€4.00"]
}

test "a night after a change of room is explained" {
  tab = open_tab("/parties/3")
  tab.click("Claire Moreau, 27 Feb")
  expect tab.texts(css(".verdict")) == ["€0.00 Past the limit of taxable nights"]
  expect tab.texts(css("aside dd"))[0]
    == "Night 6 of the stay. Tax stops after night 5. Changing rooms didn’t restart the count."
}

test "an address with no party says so" {
  expect open_tab("/parties/99").is_visible("This party isn’t in the book")
}

test "putting a guest in another room leaves their count and their tax alone" {
  tab = open_tab("/parties/3")
  before = windows_on(tab, 3)
  tab.click("Astrid Lindqvist, 28 Feb")
  tab.type("Room from this night on", "Rialto")
  expect rooms_on(tab, 3) == ["Giardino", "Rialto"]
  expect windows_on(tab, 3) == before and before[5] == "6 – Past limit"
}

test "windows stand under their dates when a party stays over the end of a month" {
  tab = open_tab("/parties/4")
  date = tab.bounding_box(css(".facade thead th", text: "Tue 2 Mar"))
  for name in ["Inês Duarte", "Marta Reis", "Rui Costa"] {
    expect date.x <= tab.bounding_box("{name}, 2 Mar").x < date.x + date.width
  }
}
