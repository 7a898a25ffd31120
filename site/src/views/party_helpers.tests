// Helpers with which the page tests enter a party, and change its guests, bills and dates.
import test_tabs { BrowserTab, css }
import ./screen_helpers { bill_for }

// This is a choice under "Paid by".
pub const own_bill = "A new bill of their own"

// With no room, the one that the form offers stands. That's Rialto for a new party, and the last
// guest's room for another guest.
fn type_stay(tab: BrowserTab, name: Str, arrival: Str, departure: Str, room: Str?) {
  tab.type("Name", name)
  tab.type("Arrival", arrival)
  tab.type("Departure", departure)
  if room is some(chosen) { tab.type("Room", chosen) }
}

// Fills in the form for a new party, and leaves it open.
pub fn begin_party(tab: BrowserTab, name: Str, arrival: Str, departure: Str, room: Str? = none) {
  tab.click("Front desk")
  tab.click("New party")
  type_stay(tab, name, arrival, departure, room)
}

// This and the three after it end on the party's bills.
pub fn enter_party(tab: BrowserTab, name: Str, arrival: Str, departure: Str, room: Str? = none) {
  begin_party(tab, name, arrival, departure, room: room)
  tab.click("Save")
  tab.click("Bills")
}

pub fn add_guest(
  tab: BrowserTab,
  name: Str,
  arrival: Str,
  departure: Str,
  payer: Str,
  room: Str? = none,
) {
  tab.click("Guests and visitor tax")
  tab.click("Add guest")
  type_stay(tab, name, arrival, departure, room)
  tab.type("Paid by", payer)
  tab.click("Save")
  tab.click("Bills")
}

// Each of `fields` is a field's label, and what's typed in it.
pub fn edit_guest(tab: BrowserTab, name: Str, fields: [(Str, Str)]) {
  tab.click("Guests and visitor tax")
  tab.click("Edit {name}")
  for (field, typed) in fields { tab.type(field, typed) }
  tab.click("Save")
  tab.click("Bills")
}

pub fn remove_guest(tab: BrowserTab, name: Str) {
  tab.click("Guests and visitor tax")
  tab.click("Edit {name}")
  tab.click("Remove guest")
  tab.click("Bills")
}

pub fn add_bill(tab: BrowserTab, payer: Str) {
  tab.click("Add bill")
  tab.type("Payer", payer)
  tab.click("Save")
}

// Picks from the menu of the line that Rialto has on this payer's bill.
pub fn choose_for_rialto(tab: BrowserTab, payer: Str, choice: Str) {
  tab.click(css("{bill_for(payer)} [aria-label='Options for Room Rialto']"))
  tab.click(choice)
}

// Adds a bill for Acme, and moves this payer's line to it.
pub fn move_rialto_to_acme(tab: BrowserTab, payer: Str) {
  add_bill(tab, "Acme")
  choose_for_rialto(tab, payer, "Move to Acme")
}

// Fills in "Move the dates…", and leaves it open.
pub fn begin_shift(tab: BrowserTab, arrival: Str) {
  tab.click("Move the dates…")
  tab.type("New first arrival", arrival)
}

pub fn shift_dates(tab: BrowserTab, arrival: Str) {
  begin_shift(tab, arrival)
  tab.click("Save")
}
