// Helpers with which the page tests enter a price list, and change a party's prices.
import test_tabs { BrowserTab, open_tab }

// Each of `prices` is a field's label, and what's typed in it.
pub fn add_season(tab: BrowserTab, name: Str, first: Str, last: Str, prices: [(Str, Str)]) {
  tab.click("Add season")
  tab.type("Name", name)
  tab.type("First night", first)
  tab.type("Last night", last)
  for (label, typed) in prices { tab.type(label, typed) }
  tab.click("Save")
}

pub fn price_rialto(tab: BrowserTab, usual: Str, weekend: Str) {
  tab.click("House")
  tab.click("Edit Rialto")
  tab.type("Price (€)", usual)
  tab.type("Weekend price (€)", weekend)
  tab.click("Save")
}

pub fn enter_spring_prices(tab: BrowserTab) {
  price_rialto(tab, "160", "200")
  add_season(tab, "Spring", "2027-04-05", "2027-05-31", [
    ("Rialto (€)", "180"),
    ("Rialto at weekends (€)", "220"),
    ("Laguna (€)", "195"),
  ])
  add_season(tab, "Festival", "2027-04-08", "2027-04-09", [("Rialto (€)", "300")])
}

pub fn house_in_spring() -> BrowserTab {
  tab = open_tab("/house")
  enter_spring_prices(tab)
  tab
}

// Opens "Change the price…" from a line on the board.
pub fn open_prices(tab: BrowserTab, line: Str = "Room Rialto") {
  tab.click("Options for {line}")
  tab.click("Change the price…")
}

pub fn set_nights(tab: BrowserTab, first: Str, last: Str, price: Str, line: Str = "Room Rialto") {
  open_prices(tab, line)
  tab.click("Set one price for some of its nights")
  tab.type("First night", first)
  tab.type("Last night", last)
  tab.type("Price a night (€)", price)
  tab.click("Save")
}
