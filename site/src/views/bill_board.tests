import test_tabs { css, open_tab, wait }
import ./party_helpers { edit_guest, own_bill }
import ./screen_helpers { bill_totals, charges_for }

with test_tabs

const first_totals: List<Text> = ["€1,476.00", "€932.00", "€170.00"]

fn paolos_list() -> Text { css("[aria-label='Charges for Paolo Bassi']") }

test "charges start on their guest's bill, and the bills add up to the party's total" {
  tab = open_tab("/parties/3")
  tab.click("Bills")
  expect tab.texts(css("[aria-label='Bill for Astrid Lindqvist'] .charge")) == [
    "Room Giardino 6 nights × €130.00, from 23 Feb €780.00",
    "Water taxi 1 × €120.00, for Astrid Lindqvist €120.00",
    "Tax: Astrid Lindqvist Visitor tax for 5 of 6 nights €20.00",
    "Tax: Nils Lindqvist Visitor tax for 4 of 4 nights €12.00",
  ]
  expect tab.texts(css(".bill:first-child .totals dd")) == ["€1,450.00", "€26.00", "€1,476.00"]
  expect bill_totals(tab) == first_totals
  expect tab.texts(css(".figures dd")) == ["€2,160.00", "€360.00", "€58.00", "€2,578.00"]
}

test "a charge that's dragged to another bill stays there" {
  tab = open_tab("/parties/3?show=bills")
  tab.drag(css(".title", text: "Prosecco"), paolos_list())
  wait(1s)
  tab.reload()
  expect charges_for(tab, "Paolo Bassi") == ["Room Campiello", "Tax: Paolo Bassi", "Prosecco"]
  expect bill_totals(tab) == ["€1,404.00", "€932.00", "€242.00"]
}

test "a drag that's broken off moves nothing" {
  tab = open_tab("/parties/3?show=bills")
  tab.point_at(css(".title", text: "Prosecco"), 5.0, 5.0)
  tab.pointer_down()
  tab.point_at(paolos_list(), 50.0, 20.0)
  wait(1s)
  expect tab.count(css(".bill:last-child li")) == 3  // A gap has opened for it.
  tab.press("escape")
  tab.pointer_up()
  wait(1s)
  expect not charges_for(tab, "Paolo Bassi").has("Prosecco")
  expect bill_totals(tab) == first_totals and tab.is_disabled("Undo")
}

test "a tax that's moved by its menu stays on that bill when the stay changes" {
  tab = open_tab("/parties/3?show=bills")
  tab.click("Options for Tax: Nils Lindqvist")
  tab.click("Move to Paolo Bassi")
  edit_guest(tab, "Nils Lindqvist", [("Arrival", "2027-02-24")])
  expect bill_totals(tab) == ["€1,476.00", "€920.00", "€184.00"]
}

test "a guest can be given a bill of their own" {
  tab = open_tab("/parties/5")
  edit_guest(tab, "Chidi Okafor", [("Paid by", own_bill)])
  expect charges_for(tab, "Chidi Okafor") == ["Tax: Chidi Okafor"]
  expect bill_totals(tab) == ["€656.00", "€8.00"]
}

test "friends who share a room pay for the nights that they slept in it" {
  tab = open_tab("/parties/4?show=bills")
  expect tab.texts(css(".charge", showing: "Share of")) == [
    "Share of Laguna: Inês Duarte 1 night × €175.00 + 3 nights × €87.50 + 2 nights × €58.34 €554.18",
    "Share of Laguna: Marta Reis 3 nights × €87.50 + 2 nights × €58.33 €379.16",
    "Share of Laguna: Rui Costa 2 nights × €58.33 €116.66",
  ]
}
