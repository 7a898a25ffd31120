// Shifting a whole party to other dates, which the screen and these titles call moving it.
import test_tabs { BrowserTab, css, open_blank_tab, open_tab }
import ./party_helpers { add_bill, begin_shift, shift_dates }
import ./price_helpers { add_season, open_prices, price_rialto, set_nights }
import ./screen_helpers { bill_totals, guest_taxes, line_for, rooms_on }

with test_tabs

fn preview(tab: BrowserTab) -> List<Text> { tab.texts(css(".form-dialog [role=status]")) }
fn stays(tab: BrowserTab) -> List<Text> { tab.texts(css(".facade .named small")) }

// These are the party's rooms, extras, tax and total.
fn figures(tab: BrowserTab) -> List<Text> { tab.texts(css(".figures dd")) }

// Goes to Monthly tax, and returns January to April.
fn months(tab: BrowserTab) -> List<Text> {
  tab.click("Monthly tax")
  tab.texts(css(".month"))[..4]
}

test "a move shows the last departure first, frees the room and takes the tax to its months" {
  set_time_limit(2m)
  tab = open_tab("/parties/5")
  tab.click("Move the dates…")
  expect tab.value("New first arrival") == "2027-03-03"
  expect preview(tab) == ["New last departure: 7 Mar 2027"]
  tab.type("New first arrival", "2027-03-29")
  expect preview(tab) == ["New last departure: 2 Apr 2027"]
  expect stays(tab) == ["3 Mar – 7 Mar", "3 Mar – 7 Mar"]
  tab.click("Save")

  if each(true, false) { tab.reload() }
  expect stays(tab) == ["29 Mar – 2 Apr", "29 Mar – 2 Apr"]
  tab.click("Bills")
  expect bill_totals(tab) == ["€664.00"]
  expect months(tab) == ["Jan €16.80", "Feb €98.00", "Mar €54.00", "Apr €6.00"]
  tab.click("Front desk")
  expect tab.texts(css("[aria-label=Rialto] .booking")) == ["Moreau reunion"]
  expect tab.texts(css("[aria-label^='New party in Rialto on 4 Mar']")) == ["€160"]
}

test "each guest keeps their nights and rooms, and one Undo takes it all back" {
  set_time_limit(2m)
  tab = open_tab("/parties/3")
  before = stays(tab)
  shift_dates(tab, "2027-04-12")
  expect stays(tab) == [
    "12 Apr – 19 Apr", "12 Apr – 19 Apr", "13 Apr – 19 Apr", "15 Apr – 19 Apr", "17 Apr – 19 Apr",
  ]
  expect guest_taxes(tab) == ["€20.00", "€10.00", "€20.00", "€16.00", "€0.00"]
  for at, name in ["Claire Moreau", "Léa Moreau"] {
    expect rooms_on(tab, at + 1) == ["Rialto", "Altana"]
    tab.click("Edit {name}")
    expect tab.value("Changes room on") == "2027-04-16"
    tab.click("Cancel")
  }

  tab.click("Bills")
  expect bill_totals(tab) == ["€1,480.00", "€936.00", "€170.00"]
  tab.click("Print bills")
  expect bill_totals(tab) == ["€1,480.00", "€936.00", "€170.00"]
  expect tab.count(css("dt", text: "Stay no. 3")) == 3
  expect months(tab) == ["Jan €16.80", "Feb €40.00", "Mar €60.00", "Apr €66.00"]

  tab.click("Undo")
  expect tab.is_disabled("Undo")
  expect months(tab) == ["Jan €16.80", "Feb €98.00", "Mar €60.00", "Apr –"]
  tab.visit("/parties/3")
  expect stays(tab) == before
  tab.click("Bills")
  expect bill_totals(tab) == ["€1,476.00", "€932.00", "€170.00"]
}

test "the new nights are priced from the list, or as agreed, and a night's own price stays behind" {
  set_time_limit(2m)
  tab = open_tab("/")
  price_rialto(tab, "160", "200")
  add_season(tab, "Spring", "2027-04-05", "2027-05-31", [
    ("Rialto (€)", "180"),
    ("Rialto at weekends (€)", "220"),
  ])
  tab.visit("/parties/5?show=bills")
  set_nights(tab, "2027-03-04", "2027-03-04", "0")
  expect bill_totals(tab) == ["€504.00"]

  shift_dates(tab, "2027-04-08")
  expect line_for(tab, "Rialto") == [
    "1 night × €180.00, from 8 Apr",
    "2 nights × €220.00, from 9 Apr",
    "1 night × €180.00, from 11 Apr",
    "€800.00",
  ]
  expect bill_totals(tab) == ["€824.00"]

  tab.click("Undo")
  open_prices(tab)
  tab.type("Price a night (€)", "150")
  tab.click("Save")
  shift_dates(tab, "2027-04-08")
  expect line_for(tab, "Rialto") == ["4 nights × €150.00, from 8 Apr", "€600.00"]
  expect bill_totals(tab) == ["€624.00"]
}

test "a move by one day leaves the prices of the nights that the party still has" {
  set_time_limit(2m)
  tab = open_tab("/")
  price_rialto(tab, "170", "200")
  tab.visit("/parties/5?show=bills")
  set_nights(tab, "2027-03-04", "2027-03-04", "0")
  shift_dates(tab, "2027-03-04")
  expect line_for(tab, "Rialto") == [
    "1 night × €0.00, from 4 Mar",
    "2 nights × €160.00, from 5 Mar",
    "1 night × €170.00, from 7 Mar",
    "€490.00",
  ]
}

test "a split room, a moved share and a payment go with the party" {
  set_time_limit(2m)
  tab = open_tab("/parties/4?show=bills")
  add_bill(tab, "Acme")
  tab.click("Options for Share of Laguna: Inês Duarte")
  tab.click("Move to Acme")
  tab.click("Edit the bill for Marta Reis")
  tab.type("Paid so far (€)", "100")
  tab.click("Save")

  shift_dates(tab, "2027-05-06")
  expect bill_totals(tab) == ["€20.00", "€399.16", "€124.66", "€554.18"]
  expect tab.texts(css(".balance")) == ["Left to pay €299.16"]
  tab.click("Options for Share of Laguna: Inês Duarte")
  expect tab.is_visible("Join the shares into one charge")
  tab.visit("/parties/4")
  expect stays(tab) == ["6 May – 12 May", "7 May – 12 May", "9 May – 11 May"]
}

test "a party that has paid, in a month that's handed over, moves and shows the differences" {
  set_time_limit(2m)
  tab = open_tab("/summary?month=2027-01")
  tab.click("Mark as handed over")
  tab.visit("/parties/1?show=bills")
  shift_dates(tab, "2027-02-08")
  expect figures(tab) == ["€1,140.00", "€24.00", "€40.00", "€1,204.00"]
  expect tab.texts(css(".balance")) == ["Left to pay €7.20"]

  tab.visit("/summary?month=2027-01")
  expect tab.texts(css(".handover p"))
    == ["You handed over €16.80 on 1 Mar 2027. The tax is now €16.80 less."]
  expect months(tab) == ["Jan –", "Feb €122.00", "Mar €60.00", "Apr –"]
}

test "a move onto another party's room is allowed and pointed out" {
  tab = open_tab("/parties/2?show=bills")
  shift_dates(tab, "2027-02-26")
  expect tab.texts(css(".alert"))[1..]
    == ["Campiello is also let to “Moreau reunion” for 2 nights, from 27 Feb."]
  expect bill_totals(tab) == ["€267.00"] and tab.count(css(".stamp")) == 1
  tab.visit("/parties/3?show=bills")
  expect bill_totals(tab) == ["€1,476.00", "€932.00", "€170.00"]
}

test "a date is refused if it's before a guest's birth, empty or past the calendar's end" {
  set_time_limit(2m)
  tab = open_tab("/parties/5")
  tab.click("Move the dates…")
  for (typed, why) in [
    ("2013-11-30", "Chidi Okafor would arrive before their date of birth, 1 Dec 2013."),
    ("", "Enter the new first arrival."),
    ("9999-12-28", "That runs off the end of the calendar. Check the year."),
  ] {
    tab.type("New first arrival", typed)
    tab.click("Save")
    expect tab.is_visible(why)
    expect stays(tab) == ["3 Mar – 7 Mar", "3 Mar – 7 Mar"]
    expect tab.is_visible("3 Mar 2027 to 7 Mar 2027")
  }

  expect preview(tab) == ["New last departure: –"]
  tab.type("New first arrival", "2027-01-30")
  tab.click("Save")
  expect figures(tab) == ["€640.00", "€0.00", "€20.40", "€660.40"]
  expect months(tab) == ["Jan €25.20", "Feb €110.00", "Mar €36.00", "Apr –"]
}

test "saving the same date leaves nothing to undo, and a party with no guests can't be moved" {
  tab = open_tab("/parties/2")
  tab.click("Move the dates…")
  tab.click("Save")
  expect stays(tab) == ["23 Feb – 26 Feb"] and tab.is_disabled("Undo")
  expect preview(tab).is_empty() and tab.is_visible("Move the dates…")

  tab.click("Edit Maja Novak")
  tab.click("Remove guest")
  expect not tab.is_visible("Move the dates…")
}

test "a move that would run on from a guest's other stay is refused, and names it" {
  set_time_limit(2m)
  tab = open_tab("/parties/5")
  tab.click("Edit Ngozi Okafor")
  tab.type("Name", "Maja Novak")
  tab.click("Save")
  shift_dates(tab, "2027-02-26")
  expect tab.has_text(css(".field-error"), "Maja Novak is already in “Dr Novak”, 23 Feb – 26 Feb.")
  expect stays(tab) == ["3 Mar – 7 Mar", "3 Mar – 7 Mar"]

  tab.type("New first arrival", "2027-02-27")
  tab.click("Save")
  expect stays(tab) == ["27 Feb – 3 Mar", "27 Feb – 3 Mar"]
}

test "if two tabs move one party, the second has to agree, and then gets the date that it shows" {
  set_time_limit(2m)
  (first, second) = (open_tab("/parties/5"), open_tab("/parties/5"))
  begin_shift(first, "2027-03-29")
  shift_dates(second, "2027-05-01")
  first.press_in("New first arrival", "enter")
  expect stays(first) == ["1 May – 5 May", "1 May – 5 May"]

  first.click("Use mine instead")
  first.click("Save")
  expect stays(second) == ["29 Mar – 2 Apr", "29 Mar – 2 Apr"]
}

test "a move keeps a payment that another tab took while its form was open" {
  set_time_limit(2m)
  (first, second) = (open_tab("/parties/5"), open_tab("/parties/5?show=bills"))
  begin_shift(first, "2027-01-30")
  second.click("Mark as paid: Ngozi Okafor")
  first.click("Save")
  expect second.texts(css(".balance")) == ["To refund €3.60"]
}

test "on a phone, a party is moved without scrolling" {
  set_time_limit(2m)
  tab = open_blank_tab()
  tab.add_touch_screen()
  tab.resize(360, 740)
  tab.visit("/parties/3")
  expect tab.bounding_box("Move the dates…").height >= 40.0
  tab.tap("Move the dates…")
  tab.type("New first arrival", "2027-04-12")
  box = tab.bounding_box(css(".form-dialog"))
  save = tab.bounding_box("Save")
  expect box.x >= 0.0 and box.x + box.width <= 360.0 and save.y + save.height <= 740.0
  tab.tap("Save")
  expect tab.is_visible("12 Apr 2027 to 19 Apr 2027")
}
