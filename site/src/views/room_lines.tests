// A room that passes from one payer to another.
import test_tabs { BrowserTab, css, open_tab }
import ./reading { bill_totals }

with test_tabs

fn bill_of(payer: Str) -> Text { "[aria-label='Bill for {payer}']" }

fn rialto_on(tab: BrowserTab, payer: Str) -> List<Text> {
  tab.texts(css("{bill_of(payer)} .charge", showing: "Room Rialto"))
}

fn put_paolo_in_rialto() -> BrowserTab {
  tab = open_tab("/parties/3")
  tab.click("Edit Paolo Bassi")
  tab.type("Room", "Rialto")
  tab.click("Save")
  tab.click("Bills")
  tab
}

test "a guest who takes over another payer's room is billed for his own nights" {
  tab = put_paolo_in_rialto()
  expect bill_totals(tab) == ["€1,476.00", "€932.00", "€320.00"]
  expect rialto_on(tab, "Claire Moreau") == ["Room Rialto 4 nights × €160.00, from 22 Feb €640.00"]
  expect rialto_on(tab, "Paolo Bassi") == ["Room Rialto 2 nights × €160.00, from 27 Feb €320.00"]

  tab.click("Print bills")
  expect bill_totals(tab) == ["€1,476.00", "€932.00", "€320.00"]
  expect tab.texts(css("tr", showing: "Room Rialto")) == [
    "Room Rialto 4 nights × €160.00, from 22 Feb €640.00",
    "Room Rialto 2 nights × €160.00, from 27 Feb €320.00",
  ]
}
