import test_tabs { BrowserTab, css, open_tab }
import ./party_helpers { begin_party }
import ./screen_helpers { guest_taxes, rooms_on, windows_on }

with test_tabs

fn with_eva_typed_in() -> BrowserTab {
  tab = open_tab("/")
  begin_party(tab, " Eva Berg ", "2027-04-10", "2027-04-17")
  tab
}

test "a party is entered a guest at a time, each with their own dates" {
  tab = with_eva_typed_in()
  tab.click("Add a change of room")
  tab.type("Changes room on", "2027-04-15")
  tab.type("New room", "Laguna")
  tab.double_click("Save")
  expect tab.address() == "/parties/6" and tab.texts(css("h1")) == ["Eva Berg"]

  tab.click("Add guest")
  tab.type("Name", "Olle Berg")
  tab.type("Date of birth", "2017-04-16")
  tab.type("Arrival", "2027-04-14")
  tab.click("Save")
  expect rooms_on(tab, 1) == ["Rialto", "Laguna"] and rooms_on(tab, 2) == ["Rialto", "Laguna"]
  expect windows_on(tab, 2) == ["1 – Age 9", "2 – Age 9", "3 €2.00 Age 10"]
  expect guest_taxes(tab) == ["€20.00", "€2.00"]
}

test "a mistake is explained, and nothing is saved" {
  (field, typed, message) = each(
    ("Name", "  ", "Enter a name."),
    ("Arrival", "", "Enter the day of arrival."),
    ("Departure", "2027-04-10", "The departure has to be after the arrival."),
    ("Departure", "2072-04-17", "That’s over a year. Check the dates."),
    ("Date of birth", "2027-04-11", "The date of birth can’t be after the arrival."),
    ("Date of birth", "1017-04-11", "Check the year of birth."),
  )
  tab = with_eva_typed_in()
  tab.type(field, typed)
  tab.click("Save")
  expect tab.is_visible(message) and tab.stored(:unsent, "guesthouse") is none
}

test "a change of room has to fall inside the stay" {
  tab = with_eva_typed_in()
  tab.click("Add a change of room")
  tab.type("Changes room on", each("2027-04-10", "2027-04-17"))
  tab.click("Save")
  expect tab.is_visible("A change of room has to be after the arrival and before the departure.")
  tab.click("Remove change 1")
  tab.click("Save")
  expect rooms_on(tab, 1) == ["Rialto"]
}

test "an edit that's abandoned changes nothing, and one that's saved does" {
  tab = open_tab("/parties/3")
  tab.click("Edit Astrid Lindqvist")
  tab.type("Exempt from tax because", "Tour guide")
  tab.press("escape")
  tab.click("Edit Astrid Lindqvist")
  expect tab.value("Exempt from tax because") == ""
  tab.type("Departure", "2027-02-26")
  tab.click("Save")
  expect guest_taxes(tab) == ["€20.00", "€6.00", "€12.00", "€12.00", "€0.00"]
}

test "a removed guest can be put back, until something else changes" {
  tab = open_tab("/parties/2")
  tab.click("Edit Maja Novak")
  tab.click("Remove guest")
  expect tab.is_visible("This party has no guests yet.")
  tab.click("Put back")
  expect guest_taxes(tab) == ["€12.00"]

  tab.click("Edit Maja Novak")
  tab.click("Remove guest")
  tab.click("Add guest")
  tab.type("Name", "Jan Novak")
  tab.type("Departure", "2027-03-02")
  tab.click("Save")
  expect guest_taxes(tab) == ["€4.00"] and not tab.is_visible("Put back")
}
