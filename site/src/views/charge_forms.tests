import test_tabs { css, open_tab }
import ./price_helpers { open_prices }
import ./screen_helpers { bill_totals, charges_for }

with test_tabs

test "an extra from the price list goes on its guest's bill, and can be edited and removed" {
  tab = open_tab("/parties/3?show=bills")
  tab.click("Add extra")
  tab.click("Laundry")
  tab.type("Quantity", "2")
  tab.type("For", "Nils Lindqvist")
  tab.double_click("Save")
  expect bill_totals(tab) == ["€1,476.00", "€962.00", "€170.00"]

  tab.click("Options for Laundry")
  tab.click("Edit…")
  tab.type("Each (€)", "7.25")
  tab.click("Save")
  expect bill_totals(tab) == ["€1,476.00", "€946.50", "€170.00"]

  tab.click("Options for Laundry")
  tab.click("Remove")
  expect bill_totals(tab) == ["€1,476.00", "€932.00", "€170.00"]
}

test "an extra with a wrong price or quantity isn't saved" {
  tab = open_tab("/parties/3?show=bills")
  tab.click("Add extra")
  tab.click("Laundry")
  tab.type(each("Each (€)", "Quantity"), each("", "-5", "lots"))
  tab.click("Save")
  expect tab.is_visible(css("dialog")) and tab.stored(:unsent, "guesthouse") is none
}

test "a room can be split, given another price and joined again" {
  tab = open_tab("/parties/5?show=bills")
  tab.click("Options for Room Rialto")
  tab.click("Split among its guests")
  open_prices(tab, line: "Share of Rialto: Chidi Okafor")
  tab.type("Price a night (€)", "100.01")
  tab.click("Save")
  expect tab.texts(css(".charge .number")) == ["€200.04", "€200.00", "€16.00", "€8.00"]

  tab.click("Options for Share of Rialto: Ngozi Okafor")
  tab.click("Join the shares into one charge")
  expect charges_for(tab, "Ngozi Okafor")[0] == "Room Rialto" and bill_totals(tab) == ["€424.04"]

  // Another party has the same room, at the old price.
  tab.visit("/parties/3?show=bills")
  expect bill_totals(tab)[0] == "€1,476.00"
}
