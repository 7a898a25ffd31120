// One person, whose name is typed in two ways.
import test_tabs { BrowserTab, css, open_tab }
import ./backup_helpers { restore_backup }
import ./party_helpers { begin_party, enter_party }
import ./screen_helpers { bill_totals }

with test_tabs

fn one_after_another(first: Str, second: Str) -> BrowserTab {
  tab = open_tab("/")
  enter_party(tab, first, "2027-04-01", "2027-04-06")
  begin_party(tab, second, "2027-04-06", "2027-04-09", room: "Altana")
  tab.click("Save")
  tab
}

fn tax_in_april(tab: BrowserTab) -> Text? {
  tab.visit("/summary?month=2027-04")
  tab.texts(css(".figures dd")).last()
}

test "punctuation and spaces in a name don't restart the count" {
  set_time_limit(4m)
  (first, second) = each(
    ("Luca D'Amico", "Luca D´Amico"),
    ("Luca D'Amico", "Luca D`Amico"),
    ("Luca D'Amico", "Luca D' Amico"),
    ("Sean O'Brien", "O BRIEN SEAN"),
    ("Eva Berg", "BERG/EVA"),
    ("Kim Min-jun", "KIM MINJUN"),
    ("Min-jun Kim", "KIM MINJUN"),
  )
  tab = one_after_another(first, second)
  expect tab.count(css(".form-error"), showing: "{first} is already in") == 1
  expect tax_in_april(tab) == "€20.00"
}

test "a name with other letters or digits, or with its letters in another order, is another's" {
  set_time_limit(4m)
  (first, second) = each(
    ("Amy Lee", "May Lee"),
    ("Guest 1", "Guest 2"),
    ("Eva Berg", "Eva Burg"),
    ("Jörg Müller", "MUELLER JOERG"),
  )
  expect tax_in_april(one_after_another(first, second)) == "€32.00"
}

test "a book or backup that has both spellings opens with its totals, and warns of a double stay" {
  set_time_limit(2m)
  tab = one_after_another("Luca D'Amico", "Someone else")
  text = tab.stored(:unsent, "guesthouse") else panic("they were saved")
  both = text.replace("Someone else", "Luca D´Amico")
  if each(true, false) {
    restore_backup(tab, both.bytes)
  } else {
    tab.store(:unsent, "guesthouse", both)
  }

  for (number, total) in [(6, "€820.00"), (7, "€582.00")] {
    tab.visit("/parties/{number}?show=bills")
    expect bill_totals(tab) == [total]
    expect tab.has_text(css(".alert.danger"), "Luca D'Amico has two stays that meet")
  }
}
