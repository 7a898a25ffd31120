// One person with two stays that meet, however their name is typed.
import test_tabs { BrowserTab, css, open_tab }
import ./backup_helpers { begin_restoring, download_backup, restore_backup }
import ./party_helpers { begin_party, enter_party, shift_dates }
import ./screen_helpers { bill_totals, month_figures }

with test_tabs

test "a guest can't be entered again in another room, which would restart their count" {
  tab = open_tab("/")
  tab.click("New party")
  tab.type("Name", "léa moreau")
  tab.type("Date of birth", "2017-02-24")
  tab.type("Departure", "2027-03-03")
  tab.click("Save")
  expect tab.has_text(
    css(".form-error"),
    "Léa Moreau is already in “Moreau reunion”, 22 Feb – 1 Mar.",
  )
  tab.click("Cancel")
  expect tab.count(css(".row-link")) == 5
}

test "a guest can't be entered again with their name typed another way" {
  tab = open_tab("/parties/3")
  tab.click("Add guest")
  tab.type("Name", each("Léa  Moreau", "Lea Moreau", "MOREAU Léa"))
  tab.type("Date of birth", "2017-02-24")
  tab.type("Arrival", "2027-03-01")
  tab.type("Departure", "2027-03-03")
  tab.click("Save")
  expect tab.count(css(".form-error"), showing: "Léa Moreau is already in") == 1
}

test "a guest needs a night away between two stays, and each form says what to do about it" {
  set_time_limit(2m)
  first_stay = "Maja Novak is already in “Dr Novak”, 23 Feb – 26 Feb. "
  ending = ", so that the count of nights goes on. "
    + "If this is someone else, give them both a date of birth."
  tab = open_tab("/")
  expect month_figures(tab, "2027-02") == ["10", "38", "27", "€98.00"]

  begin_party(tab, "Maja Novak", "2027-02-26", "2027-02-28", room: "Giardino")
  tab.click("Save")
  expect tab.texts(css(".form-error"))
    == ["{first_stay}Edit that stay to change its rooms or dates{ending}"]

  tab.type("Arrival", "2027-02-27")
  tab.type("Departure", "2027-03-01")
  tab.click("Save")
  shift_dates(tab, "2027-02-26")
  expect tab.texts(css(".field-error"))
    == ["{first_stay}Leave a night between the two stays, or make them one{ending}"]
  expect month_figures(tab, "2027-02") == ["11", "40", "29", "€106.00"]
}

fn one_after_another(first: Str, second: Str) -> BrowserTab {
  tab = open_tab("/")
  enter_party(tab, first, "2027-04-01", "2027-04-06")
  begin_party(tab, second, "2027-04-06", "2027-04-09", room: "Altana")
  tab.click("Save")
  tab
}

test "punctuation and spaces in a name don't restart the count" {
  set_time_limit(4m)
  (first, second) = each(
    ("Luca D'Amico", "Luca D´Amico"),
    ("Luca D'Amico", "Luca D`Amico"),
    ("Luca D'Amico", "Luca D' Amico"),
    ("Sean O'Brien", "O BRIEN SEAN"),
    ("Eva Berg", "BERG/EVA"),
    ("Kim Min-jun", "KIM MINJUN"),
    ("Min-jun Kim", "KIM MINJUN"),
  )
  tab = one_after_another(first, second)
  expect tab.count(css(".form-error"), showing: "{first} is already in") == 1
  expect month_figures(tab, "2027-04").last() == "€20.00"
}

test "a name with other letters or digits, or with its letters in another order, is another's" {
  set_time_limit(4m)
  (first, second) = each(
    ("Amy Lee", "May Lee"),
    ("Guest 1", "Guest 2"),
    ("Eva Berg", "Eva Burg"),
    ("Jörg Müller", "MUELLER JOERG"),
  )
  expect month_figures(one_after_another(first, second), "2027-04").last() == "€32.00"
}

test "a book or backup that has both spellings opens with its totals, and warns of a double stay" {
  set_time_limit(2m)
  tab = one_after_another("Luca D'Amico", "Someone else")
  text = tab.stored(:unsent, "guesthouse") else panic("they were saved")
  both = text.replace("Someone else", "Luca D´Amico")
  if each(true, false) {
    restore_backup(tab, both.bytes)
  } else {
    tab.store(:unsent, "guesthouse", both)
  }

  for (number, total) in [(6, "€820.00"), (7, "€582.00")] {
    tab.visit("/parties/{number}?show=bills")
    expect bill_totals(tab) == [total]
    expect tab.has_text(css(".alert.danger"), "Luca D'Amico has two stays that meet")
  }
}

const claires_stays = "Claire Moreau has two stays that meet: "
  + "23 Feb – 26 Feb in “Dr Novak” and 22 Feb – 1 Mar in “Moreau reunion”."

fn backup_with_claire_twice(tab: BrowserTab) -> Text {
  download_backup(tab).replace("Maja Novak", "Claire Moreau")
}

test "a book that was already saved with a double stay opens, and says so until it's mended" {
  tab = open_tab("/house")
  tab.store(:unsent, "guesthouse", backup_with_claire_twice(tab))
  tab.visit("/parties/2")
  tab.reload()
  expect tab.has_text(css(".alert.danger"), claires_stays)
  tab.click("Edit Claire Moreau")
  tab.click("Remove guest")
  expect tab.count(css(".alert.danger")) == 0
}

test "namesakes who were taken for one person can still change rooms, and be told apart" {
  tab = open_tab("/house")
  saved = download_backup(tab).replace("Maja Novak", "Astrid Lindqvist")
  tab.store(:unsent, "guesthouse", saved)
  for (address, born) in [("/parties/2", "1950-01-01"), ("/parties/3", "1980-01-01")] {
    tab.visit(address)
    expect tab.has_text(css(".alert.danger"), "Astrid Lindqvist has two stays that meet")
    tab.click("Edit Astrid Lindqvist")
    tab.type("Date of birth", born)
    tab.type("Room", "Laguna")
    tab.click("Save")
    expect tab.texts(css(".form-error")) == []
  }

  expect tab.count(css(".alert.danger")) == 0
}

test "a book with a double stay can be restored from its own backup, after a warning" {
  tab = open_tab("/house")
  tab.store(:unsent, "guesthouse", backup_with_claire_twice(tab))
  backup = download_backup(tab)

  other = open_tab("/house", browser: "laptop")
  begin_restoring(other, backup)
  expect other.is_visible("Replace") and other.has_text(css("dialog"), claires_stays)
  other.click("Cancel")
  expect other.stored(:unsent, "guesthouse") is none

  restore_backup(other, backup)
  other.visit("/summary")
  expect other.has_text(css(".alert.danger"), claires_stays)
}
