import test_tabs { css, open_tab }
import ./screen_helpers { bill_totals }

with test_tabs

test "an extra from the price list goes on its guest's bill, and can be edited and removed" {
  tab = open_tab("/parties/3?show=bills")
  tab.click("Add extra")
  tab.click("Laundry")
  tab.type("Quantity", "2")
  tab.type("For", "Nils Lindqvist")
  tab.double_click("Save")
  expect bill_totals(tab) == ["€1,476.00", "€962.00", "€170.00"]

  tab.click("Options for Laundry")
  tab.click("Edit…")
  tab.type("Each (€)", "7.25")
  tab.click("Save")
  expect bill_totals(tab) == ["€1,476.00", "€946.50", "€170.00"]

  tab.click("Options for Laundry")
  tab.click("Remove")
  expect bill_totals(tab) == ["€1,476.00", "€932.00", "€170.00"]
}

test "an extra with a wrong price or quantity isn't saved" {
  tab = open_tab("/parties/3?show=bills")
  tab.click("Add extra")
  tab.click("Laundry")
  tab.type(each("Each (€)", "Quantity"), each("", "-5", "lots"))
  tab.click("Save")
  expect tab.is_visible(css("dialog")) and tab.stored(:unsent, "guesthouse") is none
}
