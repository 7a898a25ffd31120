import test_tabs { BrowserTab, css, open_tab }
import ./backup_helpers { begin_restoring, download_backup, restore_backup }

with test_tabs

test "a backup carries the book to another browser, once the owner agrees" {
  tab = open_tab("/parties/3?show=bills")
  tab.click("Options for Prosecco")
  tab.click("Move to Paolo Bassi")
  backup = download_backup(tab)

  other = open_tab("/house", browser: "laptop")
  begin_restoring(other, backup)
  other.click("Cancel")
  expect other.stored(:unsent, "guesthouse") is none
  restore_backup(other, backup)
  other.visit("/parties/3?show=bills")
  expect other.texts(css(".total dd")) == ["€1,404.00", "€932.00", "€242.00"]
}

test "a file that isn't a backup changes nothing" {
  tab = open_tab("/house")
  begin_restoring(tab, "[1, 2]")
  expect tab.is_visible("That file isn’t a backup from this page, so nothing was changed.")
  expect tab.stored(:unsent, "guesthouse") is none
}

test "the page says if the saved book can't be read" {
  tab = open_tab("/")
  tab.store(:unsent, "guesthouse", "damaged")
  tab.reload()
  expect tab.has_text(css(".alert.danger"), "Your saved book couldn’t be read")
}

const claires_stays = "Claire Moreau has two stays that meet: "
  + "23 Feb – 26 Feb in “Dr Novak” and 22 Feb – 1 Mar in “Moreau reunion”."

fn backup_with_claire_twice(tab: BrowserTab) -> Text {
  download_backup(tab).replace("Maja Novak", "Claire Moreau")
}

test "a book that was already saved with a double stay opens, and says so until it's mended" {
  tab = open_tab("/house")
  tab.store(:unsent, "guesthouse", backup_with_claire_twice(tab))
  tab.visit("/parties/2")
  tab.reload()
  expect tab.has_text(css(".alert.danger"), claires_stays)
  tab.click("Edit Claire Moreau")
  tab.click("Remove guest")
  expect tab.count(css(".alert.danger")) == 0
}

test "namesakes who were taken for one person can still change rooms, and be told apart" {
  tab = open_tab("/house")
  saved = download_backup(tab).replace("Maja Novak", "Astrid Lindqvist")
  tab.store(:unsent, "guesthouse", saved)
  for (address, born) in [("/parties/2", "1950-01-01"), ("/parties/3", "1980-01-01")] {
    tab.visit(address)
    expect tab.has_text(css(".alert.danger"), "Astrid Lindqvist has two stays that meet")
    tab.click("Edit Astrid Lindqvist")
    tab.type("Date of birth", born)
    tab.type("Room", "Laguna")
    tab.click("Save")
    expect tab.texts(css(".form-error")) == []
  }

  expect tab.count(css(".alert.danger")) == 0
}

test "a book with a double stay can be restored from its own backup, after a warning" {
  tab = open_tab("/house")
  tab.store(:unsent, "guesthouse", backup_with_claire_twice(tab))
  backup = download_backup(tab)

  other = open_tab("/house", browser: "laptop")
  begin_restoring(other, backup)
  expect other.is_visible("Replace") and other.has_text(css("dialog"), claires_stays)
  other.click("Cancel")
  expect other.stored(:unsent, "guesthouse") is none

  restore_backup(other, backup)
  other.visit("/summary")
  expect other.has_text(css(".alert.danger"), claires_stays)
}

test "a saved book that can't be read can be downloaded, whatever has been saved since" {
  set_time_limit(2m)
  tab = open_tab("/house")
  backup = download_backup(tab)
  damaged = each(backup.first_bytes(900), backup.replace("2027-02-23", "2027-02-32"))
  tab.store(:unsent, "guesthouse", damaged)
  tab.reload()

  if each(false, true) {
    tab.visit("/parties/3?show=bills")
    tab.click("Mark as paid: Paolo Bassi")
    tab.click("House")
  }

  if each(false, true) { restore_backup(tab, backup) }
  tab.click("Download the unreadable book")
  expect tab.downloads()[1].text() == damaged
}
