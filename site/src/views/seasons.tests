import test_tabs { BrowserTab, css, open_tab }
import ./price_helpers { add_season, house_in_spring }
import ./screen_helpers { rows_of }

with test_tabs

const spring =
  "Spring | 5 Apr 2027 | 31 May 2027 | " + "Rialto €180.00, €220.00 at weekends Laguna €195.00"

const festival = "Festival | 8 Apr 2027 | 9 Apr 2027 | Rialto €300.00"

test "a season can be added, edited, removed and put back" {
  set_time_limit(2m)
  tab = house_in_spring()
  tab.reload()
  expect rows_of(tab, "Seasons") == [spring, festival]

  tab.click("Edit the season Spring")
  tab.type("Name", "April")
  tab.type("Last night", "2027-04-30")
  tab.type("Laguna (€)", "")
  tab.click("Save")
  april = "April | 5 Apr 2027 | 30 Apr 2027 | Rialto €180.00, €220.00 at weekends"
  expect rows_of(tab, "Seasons") == [april, festival]

  tab.click("Edit the season Festival")
  tab.click("Remove season")
  expect rows_of(tab, "Seasons") == [april] and tab.is_visible("Festival was removed.")
  tab.click("Put back")
  expect rows_of(tab, "Seasons") == [april, festival]
}

fn expect_refusal(tab: BrowserTab, why: Str) {
  expect tab.is_visible(why)
  tab.click("Cancel")
  expect rows_of(tab, "Seasons") == [spring, festival]
}

test "a season is refused for another's dates, for ending first, or for only a weekend price" {
  set_time_limit(2m)
  tab = house_in_spring()
  add_season(tab, "Twin", "2027-04-08", "2027-04-09", [("Laguna (€)", "250")])
  expect_refusal(tab, "“Festival” already has exactly these dates.")
  add_season(tab, "Backward", "2027-04-20", "2027-04-19", [("Laguna (€)", "250")])
  expect_refusal(tab, "A season can’t end before it starts.")
  add_season(tab, "Weekends", "2027-04-19", "2027-04-20", [("Laguna at weekends (€)", "250")])
  expect_refusal(tab, "Laguna has only a weekend price. Give it one for the other nights too.")
}

test "the chart quotes each room by its own season" {
  set_time_limit(2m)
  tab = house_in_spring()
  tab.click("Front desk")
  for _ in 0..5 { tab.click("A week later") }
  expect tab.texts(css(".track button[aria-label$=' on 9 Apr']"))
    == ["€300", "€190", "€130", "€195", "€85"]
}

test "the sample house has no seasons" {
  expect open_tab("/house")
    .is_visible("There are no seasons, so each room has its own prices all year.")
}

test "two tabs can't give two seasons the same dates, or overwrite each other's season" {
  set_time_limit(2m)
  first = house_in_spring()
  second = open_tab("/house")
  first.click("Edit the season Festival")
  first.type("Last night", "2027-04-10")
  add_season(second, "Regatta", "2027-04-08", "2027-04-10", [])
  first.click("Save")
  expect first.is_visible("“Regatta” already has exactly these dates.")

  second.click("Edit the season Festival")
  second.type("Rialto (€)", "310")
  second.click("Save")
  expect first.is_visible("Use mine instead") and first.is_disabled("Save")
}
