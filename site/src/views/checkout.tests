// The first checkout in README.md, step by step. Change the two together.
import test_tabs { css, open_tab, wait }
import ./party_helpers { add_bill, begin_party }
import ./screen_helpers { bill_totals, guest_taxes, month_figures, windows_on }

with test_tabs

test "the checkout in README.md runs as it's shown, even some years from now" {
  set_time_limit(2m)
  wait(24h * each(0, 1000))
  tab = open_tab("/")
  tab.click("Remove the sample parties")

  tab.click("Tax table")
  tab.click("Add period")
  tab.type("Name", "Spring")
  tab.type("First night", "2027-04-01")
  tab.type("Rate a night (€)", "3")
  tab.click("Save")
  tab.click("Confirm the rates")

  begin_party(tab, "Anna Berg", "2027-04-27", "2027-05-04", room: "Rialto")
  tab.click("Save")
  tab.click("Add guest")
  tab.type("Name", "Olle Berg")
  tab.type("Date of birth", "2017-04-30")
  tab.type("Arrival", "2027-04-28")
  tab.click("Save")
  expect windows_on(tab, 1) == [
    "1 €3.00 Full rate", "2 €3.00 Full rate", "3 €3.00 Full rate", "4 €3.00 Full rate",
    "5 €3.00 Full rate", "6 – Past limit", "7 – Past limit",
  ]
  expect windows_on(tab, 2) == [
    "1 – Age 9", "2 – Age 9", "3 €1.50 Age 10", "4 €1.50 Age 10", "5 €1.50 Age 10",
    "6 – Past limit",
  ]
  expect guest_taxes(tab) == ["€15.00", "€4.50"]

  tab.click("Bills")
  tab.click("Add extra")
  tab.click("Breakfast")
  tab.type("Quantity", "4")
  tab.click("Save")
  add_bill(tab, "Acme")
  tab.drag(css(".title", text: "Room Rialto"), css("[aria-label='Charges for Acme']"))
  wait(1s)
  expect tab.texts(css(".bill:first-child .totals dd")) == ["€48.00", "€19.50", "€67.50"]

  tab.click("Mark as paid: Anna Berg")
  tab.click("Print bills")
  expect tab.texts(css(".payer")) == ["Anna Berg", "Acme"]
  expect bill_totals(tab) == ["€67.50", "€1,120.00"]

  expect month_figures(tab, "2027-05").last() == "€6.00"
  expect month_figures(tab, "2027-04").last() == "€13.50"
  tab.click("Mark as handed over")
  expect tab.has_text(css(".handover p"), "You handed over €13.50")
}
