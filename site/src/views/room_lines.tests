// A room's lines, as it passes from one payer to another, is split or is joined. What becomes of a
// line that was moved by hand is in moved_rooms.tests.
import test_tabs { BrowserTab, css, open_tab, wait }
import ./backup_helpers { restore_backup, restored_elsewhere }
import ./party_helpers { add_guest, choose_for_rialto, edit_guest, enter_party, own_bill }
import ./price_helpers { open_prices }
import ./screen_helpers { bill_for, bill_totals, charges_for, rialto_on }

with test_tabs

fn put_paolo_in_rialto() -> BrowserTab {
  tab = open_tab("/parties/3")
  edit_guest(tab, "Paolo Bassi", [("Room", "Rialto")])
  tab
}

test "a guest who takes over another payer's room is billed for his own nights" {
  tab = put_paolo_in_rialto()
  expect bill_totals(tab) == ["€1,476.00", "€932.00", "€320.00"]
  expect rialto_on(tab, "Claire Moreau") == ["Room Rialto 4 nights × €160.00, from 22 Feb €640.00"]
  expect rialto_on(tab, "Paolo Bassi") == ["Room Rialto 2 nights × €160.00, from 27 Feb €320.00"]

  tab.click("Print bills")
  expect bill_totals(tab) == ["€1,476.00", "€932.00", "€320.00"]
  expect tab.texts(css("tr", showing: "Room Rialto")) == [
    "Room Rialto 4 nights × €160.00, from 22 Feb €640.00",
    "Room Rialto 2 nights × €160.00, from 27 Feb €320.00",
  ]
}

test "one payer's nights are moved by themselves, by their menu or by dragging" {
  set_time_limit(2m)
  tab = put_paolo_in_rialto()
  if each(true, false) {
    choose_for_rialto(tab, "Paolo Bassi", "Move to Astrid Lindqvist")
  } else {
    line = css("{bill_for("Paolo Bassi")} .title", text: "Room Rialto")
    tab.drag(line, css("[aria-label='Charges for Astrid Lindqvist']"))
    wait(1s)
  }

  tab.reload()
  expect bill_totals(tab) == ["€1,476.00", "€1,252.00", "€0.00"]
}

test "a room can be split, given another price and joined again" {
  tab = open_tab("/parties/5?show=bills")
  tab.click("Options for Room Rialto")
  tab.click("Split among its guests")
  open_prices(tab, line: "Share of Rialto: Chidi Okafor")
  tab.type("Price a night (€)", "100.01")
  tab.click("Save")
  expect tab.texts(css(".charge .number")) == ["€200.04", "€200.00", "€16.00", "€8.00"]

  tab.click("Options for Share of Rialto: Ngozi Okafor")
  tab.click("Join the shares into one charge")
  expect charges_for(tab, "Ngozi Okafor")[0] == "Room Rialto" and bill_totals(tab) == ["€424.04"]

  // Another party has the same room, at the old price.
  tab.visit("/parties/3?show=bills")
  expect bill_totals(tab)[0] == "€1,476.00"
}

test "a shared night goes to its first guest, and either line splits or prices the whole room" {
  set_time_limit(2m)
  tab = open_tab("/")
  enter_party(tab, "Anna", "2027-04-01", "2027-04-05")
  add_guest(tab, "Bea", "2027-04-03", "2027-04-08", own_bill)
  expect rialto_on(tab, "Anna") == ["Room Rialto 4 nights × €160.00, from 1 Apr €640.00"]
  expect rialto_on(tab, "Bea") == ["Room Rialto 3 nights × €160.00, from 5 Apr €480.00"]
  expect bill_totals(tab) == ["€656.00", "€500.00"]

  payer = each("Anna", "Bea")
  choose_for_rialto(tab, payer, "Split among its guests")
  expect bill_totals(tab) == ["€496.00", "€660.00"]
  tab.click("Options for Share of Rialto: {payer}")
  tab.click("Join the shares into one charge")
  expect bill_totals(tab) == ["€656.00", "€500.00"]

  choose_for_rialto(tab, payer, "Change the price…")
  tab.type("Price a night (€)", "100")
  tab.click("Save")
  expect bill_totals(tab) == ["€416.00", "€320.00"]
}

test "the nights of two guests with one payer make one line" {
  tab = open_tab("/")
  enter_party(tab, "Anna", "2027-04-01", "2027-04-05")
  add_guest(tab, "Bea", "2027-04-03", "2027-04-08", "Anna")
  expect rialto_on(tab, "Anna") == ["Room Rialto 7 nights × €160.00, from 1 Apr €1,120.00"]
  expect bill_totals(tab) == ["€1,156.00"]
}

// The page wrote this when a room that wasn't split was one charge.
const old_backup: [u8] = embed "old_backups/paolo_in_rialto.json"

test "an old book or backup keeps its totals, through a reload and a new backup" {
  totals: List<Text> = ["€1,796.00", "€932.00", "€0.00"]
  tab = open_tab("/house")
  if each(true, false) {
    restore_backup(tab, old_backup)
  } else {
    tab.store(:unsent, "guesthouse", old_backup.utf8_lossy())
  }

  tab.visit("/parties/3?show=bills")
  expect bill_totals(tab) == totals
  tab.reload()
  expect bill_totals(tab) == totals

  other = restored_elsewhere(tab)
  other.visit("/parties/3?show=bills")
  expect bill_totals(other) == totals
}

test "a new book isn't taken for an old one, after a reload or from its backup" {
  totals: List<Text> = ["€1,476.00", "€932.00", "€320.00"]
  tab = put_paolo_in_rialto()
  tab.reload()
  expect bill_totals(tab) == totals

  other = restored_elsewhere(tab)
  other.visit("/parties/3?show=bills")
  expect bill_totals(other) == totals
}
