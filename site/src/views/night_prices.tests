// Room prices that go by the night.
import test_tabs { BrowserTab, css, open_tab }
import ./backup_helpers { restore_backup, restored_elsewhere }
import ./party_helpers {
  add_guest, choose_for_rialto, edit_guest, enter_party, move_rialto_to_acme, own_bill,
}
import ./price_helpers {
  add_season, enter_spring_prices, house_in_spring, open_prices, price_rialto, set_nights,
}
import ./screen_helpers { bill_totals, line_for, rows_of }

with test_tabs

fn rialtos_amount(tab: BrowserTab) -> Text {
  line_for(tab, "Rialto").last() else panic("it has a line")
}

fn return_to_list(tab: BrowserTab) {
  open_prices(tab)
  tab.click("Return to the price list")
  tab.click("Save")
}

// Picks one of Anna's nights, and returns what's said of its room.
fn explained(tab: BrowserTab, night: Str) -> Text {
  tab.click("Guests and visitor tax")
  tab.click("Anna, {night}")
  said = tab.texts(css("aside dd"))[4]
  tab.click("Bills")
  said
}

const annas_bills = "/parties/6?show=bills"

test "a weekend is billed at its own price, on screen and on paper, and old bills stay" {
  set_time_limit(2m)
  tab = house_in_spring()
  enter_party(tab, "Anna", "2027-04-01", "2027-04-04")
  expect line_for(tab, "Rialto")
    == ["1 night × €160.00, from 1 Apr", "2 nights × €200.00, from 2 Apr", "€560.00"]
  expect bill_totals(tab) == ["€572.00"]
  expect explained(tab, "2 Apr") == "€200.00 for Rialto. Weekend price."

  tab.click("Print bills")
  expect rows_of(tab, "Charges")[0]
    == "Room Rialto | 1 night × €160.00, from 1 Apr 2 nights × €200.00, from 2 Apr | €560.00"
  expect bill_totals(tab) == ["€572.00"]

  for at, total in ["€1,196.80", "€267.00", "€2,578.00", "€1,098.00", "€664.00"] {
    tab.visit("/parties/{at + 1}")
    expect tab.texts(css(".figures dd"))[3] == total
  }
}

test "a stay runs through two seasons, and gets a new one only by a return to the list" {
  set_time_limit(2m)
  tab = house_in_spring()
  enter_party(tab, "Anna", "2027-04-04", "2027-04-12")
  runs: List<Text> = [
    "1 night × €160.00, from 4 Apr",
    "3 nights × €180.00, from 5 Apr",
    "2 nights × €300.00, from 8 Apr",
    "1 night × €220.00, from 10 Apr",
    "1 night × €180.00, from 11 Apr",
    "€1,700.00",
  ]
  expect line_for(tab, "Rialto") == runs
  expect explained(tab, "10 Apr") == "€220.00 for Rialto. Season: Spring, weekend price."

  tab.click("House")
  add_season(tab, "Regatta", "2027-04-09", "2027-04-10", [("Rialto (€)", "250")])
  tab.visit(annas_bills)
  expect line_for(tab, "Rialto") == runs
  return_to_list(tab)
  expect line_for(tab, "Rialto")[2..] == [
    "1 night × €300.00, from 8 Apr",
    "2 nights × €250.00, from 9 Apr",
    "1 night × €180.00, from 11 Apr",
    "€1,680.00",
  ]
}

test "a night keeps its price and its season's name, whatever becomes of the list" {
  set_time_limit(3m)
  tab = house_in_spring()
  enter_party(tab, "Anna", "2027-04-01", "2027-04-04")
  price_rialto(tab, "170", "210")
  tab.visit(annas_bills)
  expect rialtos_amount(tab) == "€560.00"

  edit_guest(tab, "Anna", [("Departure", "2027-04-06")])
  line: List<Text> = [
    "1 night × €160.00, from 1 Apr",
    "2 nights × €200.00, from 2 Apr",
    "1 night × €170.00, from 4 Apr",
    "1 night × €180.00, from 5 Apr",
    "€910.00",
  ]
  expect line_for(tab, "Rialto") == line
  edit_guest(tab, "Anna", [("Departure", "2027-04-02")])
  expect rialtos_amount(tab) == "€160.00"
  edit_guest(tab, "Anna", [("Departure", "2027-04-06")])
  expect line_for(tab, "Rialto") == line
  return_to_list(tab)
  expect rialtos_amount(tab) == "€940.00"
  tab.click("Undo")
  expect line_for(tab, "Rialto") == line

  tab.click("House")
  tab.click("Edit the season Spring")
  tab.click("Remove season")
  for shown in [tab, restored_elsewhere(tab)] {
    shown.visit(annas_bills)
    shown.reload()
    expect line_for(shown, "Rialto") == line
    expect explained(shown, "5 Apr") == "€180.00 for Rialto. Season: Spring."
    shown.click("House")
    expect rows_of(shown, "Seasons") == ["Festival | 8 Apr 2027 | 9 Apr 2027 | Rialto €300.00"]
    expect shown.is_visible("€210.00 at weekends")
  }
}

test "a split room shares each night's own price, and any share sets the whole room's" {
  set_time_limit(2m)
  tab = house_in_spring()
  enter_party(tab, "Anna", "2027-04-01", "2027-04-05")
  add_guest(tab, "Bea", "2027-04-03", "2027-04-08", own_bill)
  expect bill_totals(tab) == ["€736.00", "€560.00"]

  choose_for_rialto(tab, "Anna", "Split among its guests")
  expect bill_totals(tab) == ["€556.00", "€740.00"]
  set_nights(tab, "2027-04-03", "2027-04-05", "100.01", line: "Share of Rialto: Bea")
  expect bill_totals(tab) == ["€476.02", "€580.01"]
  expect tab.is_visible("2 nights × €50.00 + 1 night × €100.01 + 2 nights × €180.00")

  open_prices(tab, "Share of Rialto: Bea")
  expect rows_of(tab, "Prices") == [
    "Thu 1 Apr | Usual price | €160.00",
    "Fri 2 Apr | Weekend price | €200.00",
    "Sat 3 Apr | Set by hand | €100.01",
    "Sun 4 Apr | Set by hand | €100.01",
    "Mon 5 Apr | Set by hand | €100.01",
    "Tue 6 Apr | Season: Spring | €180.00",
    "Wed 7 Apr | Season: Spring | €180.00",
  ]
  expect tab.is_visible("7 nights, €1,020.03 in all.")
  tab.click("Cancel")

  tab.click("Options for Share of Rialto: Bea")
  tab.click("Join the shares into one charge")
  expect bill_totals(tab) == ["€576.02", "€480.01"]
}

test "an agreed price holds for later nights, until the room returns to the list" {
  set_time_limit(2m)
  tab = house_in_spring()
  enter_party(tab, "Anna", "2027-04-01", "2027-04-04")
  open_prices(tab)
  tab.type("Price a night (€)", "150")
  tab.click("Save")
  expect line_for(tab, "Rialto") == ["3 nights × €150.00, from 1 Apr", "€450.00"]
  set_nights(tab, "2027-04-02", "2027-04-02", "0")
  expect tab.texts(css(".totals dd")) == ["€300.00", "€12.00", "€312.00"]
  expect explained(tab, "2 Apr") == "€0.00 for Rialto. Set by hand."
  edit_guest(tab, "Anna", [("Departure", "2027-04-06")])
  expect rialtos_amount(tab) == "€600.00"

  set_nights(tab, "2027-04-20", "2027-04-21", "90")
  expect tab.is_visible("This party has none of those nights in Rialto.")
  expect tab.is_visible("A night that’s added costs the agreed €150.00.")
  tab.type("Last night", "2027-04-02")
  tab.click("Save")
  expect tab.is_visible("The last night can’t be before the first.")
  tab.click("Cancel")
  expect rialtos_amount(tab) == "€600.00"

  return_to_list(tab)
  expect rialtos_amount(tab) == "€900.00"
  edit_guest(tab, "Anna", [("Departure", "2027-04-07")])
  expect rialtos_amount(tab) == "€1,080.00"
}

test "nights in another room break a run, and a moved line stays put at a new price" {
  set_time_limit(2m)
  tab = house_in_spring()
  enter_party(tab, "Anna", "2027-04-28", "2027-05-06")
  tab.click("Guests and visitor tax")
  for (night, room) in [("30 Apr", "Laguna"), ("3 May", "Rialto")] {
    tab.click("Anna, {night}")
    tab.type("Room from this night on", room)
  }

  tab.click("Bills")
  expect line_for(tab, "Rialto")
    == ["2 nights × €180.00, from 28 Apr", "3 nights × €180.00, from 3 May", "€900.00"]
  expect line_for(tab, "Laguna") == ["3 nights × €195.00, from 30 Apr", "€585.00"]
  expect tab.texts(css(".totals dd")) == ["€1,485.00", "€20.00", "€1,505.00"]

  move_rialto_to_acme(tab, "Anna")
  set_nights(tab, "2027-05-04", "2027-05-04", "100")
  expect bill_totals(tab) == ["€605.00", "€820.00"]

  for (month, due) in [("2027-04", "€12.00"), ("2027-05", "€8.00")] {
    tab.visit("/summary?month={month}")
    expect tab.texts(css(".figures dd"))[3] == due
  }
}

test "an open form takes its prices from the list that another tab has just saved" {
  set_time_limit(2m)
  tab = open_tab("/parties/5?show=bills")
  other = open_tab("/house")
  open_prices(tab)
  tab.click("Return to the price list")
  price_rialto(other, "170", "210")
  tab.click("Save")
  expect rialtos_amount(tab) == "€760.00"

  tab.click("Guests and visitor tax")
  tab.click("Edit Ngozi Okafor")
  tab.type("Departure", "2027-03-08")
  price_rialto(other, "100", "")
  tab.click("Save")
  tab.click("Bills")
  expect rialtos_amount(tab) == "€860.00"
}

fn are_on_one_line_each(tab: BrowserTab, rows: Str) -> Bool {
  boxes = tab.bounding_boxes(css(rows))
  boxes.size == 12 and boxes.all(it => it.height < 24.0)
}

test "a month's stay fits a phone, with a line for each run" {
  set_time_limit(2m)
  tab = house_in_spring()
  enter_party(tab, "Anna", "2027-04-01", "2027-05-02")
  tab.resize(360, 740)
  expect rialtos_amount(tab) == "€6,100.00"
  expect are_on_one_line_each(tab, ".charge:has(.for-room) small div")
  expect not tab.overflows_horizontally(css("html"))

  open_prices(tab)
  expect rows_of(tab, "Prices").size == 31
  expect not tab.overflows_horizontally(css(".night-prices"))
  tab.click("Cancel")

  tab.click("Print bills")
  expect are_on_one_line_each(tab, ".lines tbody tr:first-child div")
  expect not tab.overflows_horizontally(css("html"))
}

// The page wrote this when a party had one price for a room.
const old_backup: [u8] = embed "old_backups/sample_one_price.json"

test "in an old book or backup, each room's price counts as agreed" {
  set_time_limit(2m)
  tab = open_tab("/house")
  if each(true, false) {
    restore_backup(tab, old_backup)
  } else {
    tab.store(:unsent, "guesthouse", old_backup.utf8_lossy())
  }

  enter_spring_prices(tab)
  tab.visit("/parties/3?show=bills")
  expect bill_totals(tab) == ["€1,476.00", "€932.00", "€170.00"]
  tab.visit("/parties/5?show=bills")
  expect bill_totals(tab) == ["€664.00"]
  edit_guest(tab, "Ngozi Okafor", [("Departure", "2027-03-13")])
  expect line_for(tab, "Rialto") == ["10 nights × €160.00, from 3 Mar", "€1,600.00"]
  return_to_list(tab)
  expect rialtos_amount(tab) == "€1,720.00"
}
