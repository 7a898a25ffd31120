import test_tabs { css, open_tab, wait }
import ./party_helpers { add_bill }
import ./screen_helpers { bill_totals }

with test_tabs

test "a new bill takes a dragged charge, and gives it back when it's removed" {
  tab = open_tab("/parties/5?show=bills")
  add_bill(tab, "Biennale Press Office")
  tab.drag(css(".title", text: "Room Rialto"), css(".bill:last-child ul"))
  wait(1s)
  expect bill_totals(tab) == ["€24.00", "€640.00"]

  tab.click("Edit the bill for Biennale Press Office")
  tab.click("Remove bill")
  expect bill_totals(tab) == ["€664.00"]
  tab.click("Edit the bill for Ngozi Okafor")
  expect not tab.is_visible("Remove bill")
}

test "moving a charge between paid bills shows who owes and who is owed" {
  tab = open_tab("/parties/3?show=bills")
  for payer in ["Claire Moreau", "Astrid Lindqvist", "Paolo Bassi"] {
    tab.click("Mark as paid: {payer}")
  }

  expect tab.count(css(".stamp")) == 3
  tab.click("Options for Prosecco")
  tab.click("Move to Paolo Bassi")
  expect tab.texts(css(".balance"))
    == ["To refund €72.00", "Left to pay €0.00", "Left to pay €72.00"]

  tab.click("Front desk")
  expect tab.texts(css("[aria-label=Parties] tr:first-of-type td:last-child"))
    == ["€72.00 Refund €72.00"]
  tab.back()
  tab.click("Mark as refunded: Claire Moreau")
  expect tab.count(css(".stamp")) == 2
}

test "a deposit is taken off, and keeps its bill from being removed" {
  tab = open_tab("/parties/3?show=bills")
  tab.click("Edit the bill for Paolo Bassi")
  tab.type("Paid so far (€)", "50")
  tab.click("Save")
  expect tab.texts(css(".balance")) == ["Left to pay €120.00"]
  tab.click("Edit the bill for Paolo Bassi")
  expect tab.is_visible("A bill with a payment can’t be removed.")
    and not tab.is_visible("Remove bill")
}

test "a form that was left open doesn't erase a payment that another tab has taken" {
  first = open_tab("/parties/3?show=bills")
  second = open_tab("/parties/3?show=bills")
  first.click("Edit the bill for Paolo Bassi")
  second.click("Mark as paid: Paolo Bassi")
  first.type("Address or tax code to print", "Castello 1")
  first.press_in("Payer", "enter")
  expect second.texts(css(".balance")) == ["Left to pay €0.00"]
}
