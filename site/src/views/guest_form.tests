import test_tabs { BrowserTab, css, open_tab }
import ./party_helpers { begin_party }
import ./screen_helpers {
  bill_totals, charges_for, guest_taxes, month_figures, rooms_on, windows_on,
}

with test_tabs

fn with_eva_typed_in() -> BrowserTab {
  tab = open_tab("/")
  begin_party(tab, " Eva Berg ", "2027-04-10", "2027-04-17")
  tab
}

test "a party is entered a guest at a time, each with their own dates" {
  tab = with_eva_typed_in()
  tab.click("Add a change of room")
  tab.type("Changes room on", "2027-04-15")
  tab.type("New room", "Laguna")
  tab.double_click("Save")
  expect tab.address() == "/parties/6" and tab.texts(css("h1")) == ["Eva Berg"]

  tab.click("Add guest")
  tab.type("Name", "Olle Berg")
  tab.type("Date of birth", "2017-04-16")
  tab.type("Arrival", "2027-04-14")
  tab.click("Save")
  expect rooms_on(tab, 1) == ["Rialto", "Laguna"] and rooms_on(tab, 2) == ["Rialto", "Laguna"]
  expect windows_on(tab, 2) == ["1 – Age 9", "2 – Age 9", "3 €2.00 Age 10"]
  expect guest_taxes(tab) == ["€20.00", "€2.00"]
}

test "a mistake is explained, and nothing is saved" {
  (field, typed, message) = each(
    ("Name", "  ", "Enter a name."),
    ("Arrival", "", "Enter the day of arrival."),
    ("Departure", "2027-04-10", "The departure has to be after the arrival."),
    ("Departure", "2072-04-17", "That’s over a year. Check the dates."),
    ("Date of birth", "2027-04-11", "The date of birth can’t be after the arrival."),
    ("Date of birth", "1017-04-11", "Check the year of birth."),
  )
  tab = with_eva_typed_in()
  tab.type(field, typed)
  tab.click("Save")
  expect tab.is_visible(message) and tab.stored(:unsent, "guesthouse") is none
}

test "a change of room has to fall inside the stay" {
  tab = with_eva_typed_in()
  tab.click("Add a change of room")
  tab.type("Changes room on", each("2027-04-10", "2027-04-17"))
  tab.click("Save")
  expect tab.is_visible("A change of room has to be after the arrival and before the departure.")
  tab.click("Remove change 1")
  tab.click("Save")
  expect rooms_on(tab, 1) == ["Rialto"]
}

// Returns the target for one of the fields that each change of room has. The first is number 1.
fn change_field(number: Int, tag: Str) -> Text {
  css(".fields:has([aria-label='Remove change {number}']) {tag}")
}

test "each change of room needs a day of its own, and they're put in order" {
  set_time_limit(2m)
  tab = open_tab("/")
  begin_party(tab, "Anna", "2027-04-01", "2027-04-08", room: "Rialto")
  tab.click("Add a change of room")
  tab.click("Save")
  expect tab.is_visible("Enter a date for each change of room.")

  tab.click("Add a change of room")
  for (number, room) in [(1, "Laguna"), (2, "Altana")] {
    tab.type(change_field(number, "input"), "2027-04-05")
    tab.type(change_field(number, "select"), room)
  }

  tab.click("Save")
  expect tab.is_visible("Two changes of room are on the same day.")

  tab.type(change_field(2, "input"), "2027-04-03")
  tab.click("Save")
  expect rooms_on(tab, 1) == ["Rialto", "Altana", "Laguna"]
  tab.click("Bills")
  expect charges_for(tab, "Anna") == ["Room Rialto", "Room Altana", "Room Laguna", "Tax: Anna"]
  expect tab.texts(css(".charge .number")) == ["€320.00", "€380.00", "€525.00", "€20.00"]
  expect bill_totals(tab) == ["€1,245.00"]
}

test "a stay can last 366 nights, and no longer" {
  set_time_limit(2m)
  tab = open_tab("/")
  begin_party(tab, "Anna", "2027-04-01", "2028-04-02", room: "Rialto")
  tab.click("Save")
  expect tab.is_visible("That’s over a year. Check the dates.")

  tab.type("Departure", "2028-04-01")
  tab.click("Save")
  tab.click("Bills")
  expect bill_totals(tab) == ["€58,580.00"]
  expect month_figures(tab, "2027-04") == ["1", "30", "5", "€20.00"]
  expect month_figures(tab, "2028-03") == ["1", "31", "0", "€0.00"]
}

test "an edit that's abandoned changes nothing, and one that's saved does" {
  tab = open_tab("/parties/3")
  tab.click("Edit Astrid Lindqvist")
  tab.type("Exempt from tax because", "Tour guide")
  tab.press("escape")
  tab.click("Edit Astrid Lindqvist")
  expect tab.value("Exempt from tax because") == ""
  tab.type("Departure", "2027-02-26")
  tab.click("Save")
  expect guest_taxes(tab) == ["€20.00", "€6.00", "€12.00", "€12.00", "€0.00"]
}

test "a removed guest can be put back, until something else changes" {
  tab = open_tab("/parties/2")
  tab.click("Edit Maja Novak")
  tab.click("Remove guest")
  expect tab.is_visible("This party has no guests yet.")
  tab.click("Put back")
  expect guest_taxes(tab) == ["€12.00"]

  tab.click("Edit Maja Novak")
  tab.click("Remove guest")
  tab.click("Add guest")
  tab.type("Name", "Jan Novak")
  tab.type("Departure", "2027-03-02")
  tab.click("Save")
  expect guest_taxes(tab) == ["€4.00"] and not tab.is_visible("Put back")
}
