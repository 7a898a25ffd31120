import test_tabs { css, open_tab }
import ./party_helpers { add_bill }
import ./screen_helpers { bill_totals, rows_of }

with test_tabs

test "a printout has every bill that isn't blank, and none of the controls" {
  tab = open_tab("/parties/3?show=bills")
  add_bill(tab, "Nobody")
  tab.click("Print bills")
  expect tab.is_visible("Print") and tab.is_visible("Undo")
  tab.set_printing(true)
  expect not tab.is_visible("Print") and not tab.is_visible("Undo")
  expect tab.texts(css(".payer")) == ["Claire Moreau", "Astrid Lindqvist", "Paolo Bassi"]
  expect bill_totals(tab) == ["€1,476.00", "€932.00", "€170.00"]
}

test "one payer's bill explains just the tax that's on it" {
  tab = open_tab("/parties/3?show=bills")
  tab.click("Options for Tax: Léa Moreau")
  tab.click("Move to Paolo Bassi")
  tab.click("Print bills")
  tab.type("Bills to print", "Paolo Bassi")
  expect rows_of(tab, "Charges") == [
    "Room Campiello | 2 nights × €85.00, from 27 Feb | €170.00",
    "Tax: Léa Moreau | Visitor tax for 3 of 7 nights | €6.00",
    "Tax: Paolo Bassi | Visitor tax for 0 of 2 nights | €0.00",
  ]
  expect rows_of(tab, "Visitor tax") == [
    "Léa Moreau | 22 Feb – 23 Feb | Ages 0–9: exempt | 2 × €0.00 | €0.00",
    "24 Feb – 26 Feb | Ages 10–16: 50% off | 3 × €2.00 | €6.00",
    "27 Feb – 28 Feb | Past the limit of taxable nights | 2 × €0.00 | €0.00",
    "Paolo Bassi | 27 Feb – 28 Feb | Exempt: Lives in Venice | 2 × €0.00 | €0.00",
  ]
  expect tab.texts(css(".totals dd")) == ["€170.00", "€6.00", "€176.00"]
}
