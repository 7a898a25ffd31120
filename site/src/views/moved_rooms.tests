// A room that the owner has moved to another bill, while its guests come and go.
import test_tabs { BrowserTab, css, open_tab }
import ./party_helpers {
  add_bill, add_guest, choose_for_rialto, edit_guest, enter_party, move_rialto_to_acme, own_bill,
  remove_guest, shift_dates,
}
import ./screen_helpers { bill_totals, rialto_on }

with test_tabs

test "a line stays where it was moved when dates change, and takes no other payer's nights" {
  set_time_limit(2m)
  tab = open_tab("/")
  enter_party(tab, "Anna", "2027-04-01", "2027-04-05")
  move_rialto_to_acme(tab, "Anna")
  add_guest(tab, "Bea", "2027-04-03", "2027-04-08", own_bill)
  expect bill_totals(tab) == ["€16.00", "€640.00", "€500.00"]
  edit_guest(tab, "Anna", [("Departure", "2027-04-06")])
  expect bill_totals(tab) == ["€20.00", "€800.00", "€340.00"]
}

test "a line stays where it was moved when its guest gets another bill, or loses hers" {
  set_time_limit(2m)
  tab = open_tab("/")
  enter_party(tab, "Anna", "2027-04-01", "2027-04-05")
  add_bill(tab, "Anna’s aunt")
  move_rialto_to_acme(tab, "Anna")
  if each(true, false) {
    edit_guest(tab, "Anna", [("Paid by", each("Anna’s aunt", own_bill))])
  } else {
    tab.click("Edit the bill for Anna")
    tab.click("Remove bill")
  }

  edit_guest(tab, "Anna", [("Departure", "2027-04-06")])
  expect rialto_on(tab, "Acme") == ["Room Rialto 5 nights × €160.00, from 1 Apr €800.00"]
}

test "a guest who leaves a moved line for a bill of her own takes her nights with her" {
  tab = open_tab("/")
  enter_party(tab, "Anna", "2027-04-01", "2027-04-05")
  add_guest(tab, "Bea", "2027-04-03", "2027-04-08", "Anna")
  move_rialto_to_acme(tab, "Anna")
  edit_guest(tab, "Bea", [("Paid by", own_bill)])
  expect bill_totals(tab) == ["€16.00", "€640.00", "€500.00"]
}

test "a moved line isn't lost to another payer's, as its guest gets a new bill" {
  tab = open_tab("/")
  enter_party(tab, "Anna", "2027-04-01", "2027-04-05")
  add_guest(tab, "Bea", "2027-04-03", "2027-04-08", own_bill)
  choose_for_rialto(tab, "Bea", "Move to Anna")
  edit_guest(tab, "Bea", [("Paid by", own_bill)])
  expect bill_totals(tab) == ["€1,136.00", "€0.00", "€20.00"]
}

// Anna has Rialto from 1 to 5 April, and Bea has it on these dates. The bills are Anna's, Bea's and
// Acme's, and Acme's has the line that started on `payer`'s.
fn anna_and_bea(arrival: Str, departure: Str, payer: Str) -> BrowserTab {
  tab = open_tab("/")
  enter_party(tab, "Anna", "2027-04-01", "2027-04-05")
  add_guest(tab, "Bea", arrival, departure, own_bill)
  move_rialto_to_acme(tab, payer)
  tab
}

fn shared_and_paid_by_acme() -> BrowserTab {
  tab = anna_and_bea("2027-04-01", "2027-04-05", "Anna")
  tab.click("Mark as paid: Acme")
  expect bill_totals(tab) == ["€16.00", "€16.00", "€640.00"]
  tab
}

test "a moved room stays put when its first guest is removed, on paper and after a reload" {
  set_time_limit(2m)
  totals: List<Text> = ["€0.00", "€16.00", "€640.00"]
  tab = shared_and_paid_by_acme()
  remove_guest(tab, "Anna")
  expect bill_totals(tab) == totals
  tab.reload()
  expect bill_totals(tab) == totals
  expect tab.texts(css("[aria-label='Bill for Acme'] .stamp")) == ["Paid"]

  // Anna's bill is empty, so it isn't printed.
  tab.click("Print bills")
  expect bill_totals(tab) == totals[1..]
}

test "a moved room stays put when its first guest changes rooms or leaves early" {
  set_time_limit(2m)
  tab = shared_and_paid_by_acme()
  edit_guest(tab, "Anna", [("Room", "Campiello")])
  expect bill_totals(tab) == ["€356.00", "€16.00", "€640.00"]
  edit_guest(tab, "Anna", [("Room", "Rialto")])
  expect bill_totals(tab) == ["€16.00", "€16.00", "€640.00"]
  edit_guest(tab, "Anna", [("Departure", "2027-04-02")])
  expect bill_totals(tab) == ["€4.00", "€16.00", "€640.00"]
  expect tab.texts(css("[aria-label='Bill for Acme'] .charge")) == [
    "Room Rialto 1 night × €160.00, from 1 Apr €160.00",
    "Room Rialto 3 nights × €160.00, from 2 Apr €480.00",
  ]

  shift_dates(tab, "2027-04-08")
  expect tab.has_text(css("[aria-label='Bill for Acme']"), "from 9 Apr")
  expect bill_totals(tab) == ["€4.00", "€16.00", "€640.00"]
}

test "a moved room stays put when its first guest gets another room and another bill at once" {
  set_time_limit(2m)
  tab = shared_and_paid_by_acme()
  edit_guest(tab, "Anna", [("Room", "Campiello"), ("Paid by", own_bill)])
  expect bill_totals(tab) == ["€0.00", "€16.00", "€640.00", "€356.00"]
}

test "a moved room is two lines once its first guest leaves it midway, and one when she's removed" {
  set_time_limit(2m)
  tab = anna_and_bea("2027-04-01", "2027-04-05", "Anna")
  tab.click("Guests and visitor tax")
  tab.click("Anna, 3 Apr")
  tab.type("Room from this night on", "Campiello")
  tab.click("Bills")
  expect bill_totals(tab) == ["€186.00", "€16.00", "€640.00"]
  expect rialto_on(tab, "Acme") == [
    "Room Rialto 2 nights × €160.00, from 1 Apr €320.00",
    "Room Rialto 2 nights × €160.00, from 3 Apr €320.00",
  ]

  remove_guest(tab, "Anna")
  expect bill_totals(tab) == ["€0.00", "€16.00", "€640.00"]
  expect rialto_on(tab, "Acme") == ["Room Rialto 4 nights × €160.00, from 1 Apr €640.00"]
}

test "moved nights join the line of a roommate who has other nights" {
  set_time_limit(2m)
  tab = anna_and_bea("2027-04-03", "2027-04-08", "Anna")
  expect bill_totals(tab) == ["€16.00", "€500.00", "€640.00"]
  remove_guest(tab, "Anna")
  expect bill_totals(tab) == ["€0.00", "€820.00", "€0.00"]
}

test "a roommate who had the moved nights for a while still pays for staying on" {
  set_time_limit(2m)
  tab = shared_and_paid_by_acme()
  edit_guest(tab, "Anna", [("Room", "Campiello")])
  edit_guest(tab, "Anna", [("Room", "Rialto")])
  edit_guest(tab, "Bea", [("Departure", "2027-04-06")])
  expect bill_totals(tab) == ["€16.00", "€180.00", "€640.00"]
}

test "a moved room stays put when its made-up guests are removed with the samples" {
  set_time_limit(2m)
  tab = open_tab("/parties/5?show=bills")
  add_guest(tab, "Bea", "2027-03-03", "2027-03-07", own_bill)
  move_rialto_to_acme(tab, "Ngozi Okafor")
  tab.click("Front desk")
  tab.click("Remove the sample parties")
  tab.visit("/parties/5?show=bills")
  expect bill_totals(tab) == ["€0.00", "€16.00", "€640.00"]
}

fn bea_follows_and_acme_pays() -> BrowserTab {
  tab = anna_and_bea("2027-04-05", "2027-04-08", "Bea")
  expect bill_totals(tab) == ["€656.00", "€12.00", "€480.00"]
  tab
}

test "a removed guest's move doesn't catch a line that comes by “Paid by” or a bill's removal" {
  set_time_limit(2m)
  tab = bea_follows_and_acme_pays()
  remove_guest(tab, "Bea")
  if each(true, false) {
    edit_guest(tab, "Anna", [("Paid by", "Bea")])
    expect bill_totals(tab) == ["€0.00", "€656.00", "€0.00"]
  } else {
    tab.click("Edit the bill for Anna")
    tab.click("Remove bill")
    expect bill_totals(tab) == ["€656.00", "€0.00"]
  }
}

test "a removed guest's move doesn't catch a new guest, even one who is first in another room" {
  set_time_limit(2m)
  tab = bea_follows_and_acme_pays()
  remove_guest(tab, "Bea")
  if each(true, false) {
    add_guest(tab, "Carla", "2027-04-10", "2027-04-12", "Bea")
  } else {
    add_guest(tab, "Carla", "2027-04-10", "2027-04-12", "Bea", room: "Altana")
    edit_guest(tab, "Carla", [("Room", "Rialto")])
  }

  expect bill_totals(tab) == ["€656.00", "€328.00", "€0.00"]
}

test "a guest who's put back in a room finds it where it was moved, and nobody else does" {
  set_time_limit(2m)
  tab = bea_follows_and_acme_pays()
  edit_guest(tab, "Bea", [("Room", "Altana")])
  expect bill_totals(tab) == ["€656.00", "€582.00", "€0.00"]
  edit_guest(tab, "Bea", [("Room", "Rialto")])
  expect bill_totals(tab) == ["€656.00", "€12.00", "€480.00"]
  edit_guest(tab, "Bea", [("Room", "Altana")])
  edit_guest(tab, "Anna", [("Paid by", "Bea")])
  expect bill_totals(tab) == ["€0.00", "€1,238.00", "€0.00"]
}

test "a room that passes to another guest while it's split is back where it was moved once joined" {
  set_time_limit(2m)
  tab = shared_and_paid_by_acme()
  tab.click("Options for Room Rialto")
  tab.click("Split among its guests")
  expect bill_totals(tab) == ["€336.00", "€336.00", "€0.00"]
  remove_guest(tab, "Anna")
  tab.click("Options for Share of Rialto: Bea")
  tab.click("Join the shares into one charge")
  expect bill_totals(tab) == ["€0.00", "€16.00", "€640.00"]
}
