import test_tabs { BrowserTab, css, open_tab }
import ./screen_helpers { guest_taxes, rows_of }

with test_tabs

fn type_reduction(tab: BrowserTab, number: Int, texts: [Str]) {
  for at, text in texts {
    tab.type(css("[aria-label='Reduction {number}'] label:nth-of-type({at + 1}) input"), text)
  }
}

test "the periods are listed with the latest first" {
  expect rows_of(open_tab("/rates"), "Periods")[..2] == [
    "High season In force | 1 Feb 2027 | Ages 0–9: exempt Ages 10–16: 50% off (€2.00) | 5 | €4.00",
    "Low season | 1 Jan 2027 | Ages 0–9: exempt Ages 10–16: 50% off (€1.40) | 5 | €2.80",
  ]
}

test "her own rate, limit and reductions decide the tax" {
  tab = open_tab("/rates")
  tab.click("Edit the period from 1 Feb 2027")
  tab.type("Rate a night (€)", "5")
  tab.type("Most nights taxed in a stay", "3")
  tab.click("Remove reduction 1")
  tab.click("Add a reduction")
  type_reduction(tab, 2, ["40", "120", "30"])
  tab.click("Save")
  tab.visit("/parties/3")
  expect guest_taxes(tab) == ["€10.50", "€12.50", "€15.00", "€10.00", "€0.00"]
}

test "a new period leaves the nights before it alone" {
  tab = open_tab("/rates")
  tab.click("Add period")
  tab.type("Name", "Carnival")
  tab.type("Rate a night (€)", "6")
  tab.type("First night", "2027-02-01")
  tab.click("Save")
  expect tab.is_visible("Another period starts on that day.")
  tab.type("First night", "2027-02-26")
  tab.click("Save")
  tab.visit("/parties/3")
  expect guest_taxes(tab) == ["€22.00", "€7.00", "€24.00", "€17.00", "€0.00"]
}

test "a reduction that's half filled or backward isn't saved" {
  tab = open_tab("/rates")
  tab.click("Edit the period from 1 Feb 2027")
  type_reduction(tab, 1, ["9", ""])
  tab.click("Save")
  expect tab.is_visible("Fill in each reduction, or remove it.")
  type_reduction(tab, 1, ["9", "8"])
  tab.click("Save")
  expect tab.is_visible("A reduction’s first age can’t be above its last.")
}

test "nights that have no rate are pointed out" {
  tab = open_tab("/rates")
  for starts in ["1 Jan 2027", "1 Feb 2026"] {
    tab.click("Edit the period from {starts}")
    tab.click("Remove period")
  }

  for address in ["/parties/1", "/summary?month=2027-01"] {
    tab.visit(address)
    expect tab.has_text(css(".alert.danger"), "There’s no rate for 6 nights here")
  }
}

// The page wrote this before periods had ids.
const old_book: [u8] = embed "old_backups/sample_one_price.json"

// Returns a tab that's changing the latest period's rate to €5, after another has changed that
// period's first night.
fn edit_a_period_in_two_tabs() -> BrowserTab {
  (first, second) = (open_tab("/rates"), open_tab("/rates"))
  if each(false, true) { first.store(:unsent, "guesthouse", old_book.utf8_lossy()) }
  first.click("Edit the period from 1 Feb 2027")
  first.type("Rate a night (€)", "5")
  second.click("Edit the period from 1 Feb 2027")
  second.type("First night", "2027-03-01")
  second.click("Save")
  first
}

fn okafors_tax(tab: BrowserTab) -> List<Text> {
  tab.visit("/parties/5")
  guest_taxes(tab)
}

test "her version of a period replaces another tab's, though that has another first night" {
  set_time_limit(2m)
  tab = edit_a_period_in_two_tabs()
  tab.click("Use mine instead")
  tab.click("Save")
  rows = rows_of(tab, "Periods")
  expect rows.size == 3
  expect rows[0]
    == "High season In force | 1 Feb 2027 | Ages 0–9: exempt Ages 10–16: 50% off (€2.50) | 5 | €5.00"
  expect okafors_tax(tab) == ["€20.00", "€10.00"]
}

test "a period is removed, though another tab has changed its first night" {
  set_time_limit(2m)
  tab = edit_a_period_in_two_tabs()
  tab.click("Remove period")
  expect tab.is_visible("High season was removed.")
  rows = rows_of(tab, "Periods")
  expect rows.size == 2 and rows[0].starts_with("Low season In force")
  expect okafors_tax(tab) == ["€11.20", "€5.60"]
}

test "a period is still itself after another has taken its old first night" {
  set_time_limit(2m)
  tab = open_tab("/rates")
  tab.click("Edit the period from 1 Feb 2027")
  tab.type("First night", "2027-03-05")
  tab.click("Save")
  tab.click("Add period")
  tab.type("Name", "Carnival")
  tab.type("First night", "2027-02-01")
  tab.type("Rate a night (€)", "5")
  tab.click("Save")

  tab.click("Edit the period from 5 Mar 2027")
  expect tab.value("Name") == "High season"
  tab.type("Rate a night (€)", "6")
  tab.click("Save")
  rows = rows_of(tab, "Periods")
  expect rows.size == 4
  expect rows[..2] == [
    "High season | 5 Mar 2027 | Ages 0–9: exempt Ages 10–16: 50% off (€3.00) | 5 | €6.00",
    "Carnival In force | 1 Feb 2027 | Ages 0–9: exempt Ages 10–16: 50% off (€2.50) | 5 | €5.00",
  ]
  expect okafors_tax(tab) == ["€22.00", "€11.00"]
}
